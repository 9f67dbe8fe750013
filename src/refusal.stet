// The reasons why a call is refused.

import ./units { max_volume }

// Why a call was refused. A case's number is an index into the array that's at fault.
pub type Refusal =
  // The record has no months.
  | empty_record
  // This entry's month isn't from 1 to 12.
  | bad_month(Int)
  // This entry isn't for the month after the one before it.
  | missing_month(Int)
  // This entry's inflow is above max_volume, or is negative, as markers for "no reading" are.
  | bad_inflow(Int)
  // This month's demand share isn't from 0 to max_volume.
  | bad_share(Int)
  // Every demand share is 0.
  | no_demand

// Describes a refusal in English.
export fn Refusal.message(self) -> Text {
  match self {
    :empty_record => "the record has no months"
    :bad_month(at) => "record[{at}] has a month that isn't from 1 to 12"
    :missing_month(at) => "record[{at}] isn't the month after the entry before it"
    :bad_inflow(at) => "record[{at}] has an inflow that's missing or isn't from 0 to {max_volume}"
    :bad_share(at) => "shares[{at}] isn't from 0 to {max_volume}"
    :no_demand => "every demand share is 0"
  }
}
