// The reasons why a call is refused.

import ./units { max_area, max_evaporation, max_volume }

// Why a call was refused. A case's number is an index into the array that's at fault, and is
// 0 if the call takes just one.
pub type Refusal =
  // The record has no months.
  | empty_record
  // This entry's month isn't from 1 to 12.
  | bad_month(Int)
  // This entry isn't for the month after the one before it.
  | missing_month(Int)
  // This entry's inflow is above max_volume, or is negative, as markers for "no reading" are.
  | bad_inflow(Int)
  // This month's demand share isn't from 0 to max_volume.
  | bad_share(Int)
  // Every demand share is 0.
  | no_demand
  // The area table is empty, or its first row isn't for a volume of 0.
  | no_empty_row
  // This row of the area table has a volume or an area that's out of range.
  | bad_area_row(Int)
  // This row has no more volume than the row before it, or has less area.
  | area_out_of_order(Int)
  // This month's evaporation isn't from 0 to max_evaporation.
  | bad_evaporation(Int)
  // This storage's capacity is negative, or is beyond the area table's last row.
  | bad_capacity(Int)
  // This storage's initial volume isn't from 0 to its capacity.
  | bad_initial(Int)
  // This reliability target doesn't have 0 < met <= out_of, or has a limit that isn't from 0 to
  // max_volume, or a step that isn't from 1 to max_volume.
  | bad_target(Int)
  // This entry of the yield table has no largest draw, since even max_volume meets its target.
  | unbounded_yield(Int)
  // The draw isn't from 0 to max_volume.
  | bad_draw
  // The array to fill doesn't have exactly one entry for each result.
  | wrong_size
  // The record repeats, but its length isn't a multiple of twelve months.
  | partial_year
  // The month that's named to begin a water year isn't from 1 to 12.
  | bad_water_year

// Describes a refusal in English.
export fn Refusal.message(self) -> Text {
  match self {
    :empty_record => "the record has no months"
    :bad_month(at) => "record[{at}] has a month that isn't from 1 to 12"
    :missing_month(at) => "record[{at}] isn't the month after the entry before it"
    :bad_inflow(at) => "record[{at}] has an inflow that's missing or isn't from 0 to {max_volume}"
    :bad_share(at) => "shares[{at}] isn't from 0 to {max_volume}"
    :no_demand => "every demand share is 0"
    :no_empty_row => "the area table doesn't begin at a volume of 0"
    :bad_area_row(at) =>
      "areas[{at}] needs a volume from 0 to {max_volume} and an area from 0 to {max_area}"
    :area_out_of_order(at) =>
      "areas[{at}] needs more volume than the row before it, and no less area"
    :bad_evaporation(at) => "evaporation[{at}] isn't from 0 to {max_evaporation}"
    :bad_capacity(at) => "storages[{at}] has a capacity that the area table doesn't cover"
    :bad_initial(at) => "storages[{at}] has an initial volume that isn't from 0 to its capacity"
    :bad_target(at) =>
      "targets[{at}] doesn't have 0 < met <= out_of, or its limit isn't from 0 to {max_volume}"
        + ", or its step isn't from 1 to {max_volume}"
    :unbounded_yield(at) => "table[{at}] has a target that even a draw of {max_volume} meets"
    :bad_draw => "the draw isn't from 0 to {max_volume}"
    :wrong_size => "the array to fill doesn't have exactly one entry for each result"
    :partial_year =>
      "a record that repeats needs a multiple of 12 months, so give whole years or ask for one run"
    :bad_water_year => "the month that begins a water year isn't from 1 to 12"
  }
}
