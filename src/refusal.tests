test "a refusal with an index names the caller's array, and the entry in it" {
  expect Refusal.bad_month(3).message() == "record[3] has a month that isn't from 1 to 12"
  expect Refusal.missing_month(7).message() == "record[7] isn't the month after the entry before it"
  expect Refusal.bad_inflow(1200).message()
    == "record[1200] has an inflow that's missing or isn't from 0 to 1000000000000000"
  expect Refusal.bad_share(11).message() == "shares[11] isn't from 0 to 1000000000000000"
  expect Refusal.bad_area_row(2).message()
    == "areas[2] needs a volume from 0 to 1000000000000000 and an area from 0 to 1000000000000"
  expect Refusal.area_out_of_order(4).message()
    == "areas[4] needs more volume than the row before it, and no less area"
  expect Refusal.bad_evaporation(5).message() == "evaporation[5] isn't from 0 to 1000000"
  expect Refusal.bad_capacity(6).message()
    == "storages[6] has a capacity that the area table doesn't cover"
  expect Refusal.bad_initial(8).message()
    == "storages[8] has an initial volume that isn't from 0 to its capacity"
  expect Refusal.bad_target(9).message()
    == "targets[9] doesn't have 0 < met <= out_of, or its limit isn't from 0 to 1000000000000000"
      + ", or its step isn't from 1 to 1000000000000000"
  expect Refusal.unbounded_yield(10).message()
    == "table[10] has a target that even a draw of 1000000000000000 meets"
}

test "a refusal with no index says what's wrong" {
  expect Refusal.empty_record.message() == "the record has no months"
  expect Refusal.no_demand.message() == "every demand share is 0"
  expect Refusal.no_empty_row.message() == "the area table doesn't begin at a volume of 0"
  expect Refusal.bad_draw.message() == "the draw isn't from 0 to 1000000000000000"
  expect Refusal.wrong_size.message()
    == "the array to fill doesn't have exactly one entry for each result"
  expect Refusal.partial_year.message()
    == "a record that repeats needs a multiple of 12 months, so give whole years or ask for one run"
  expect Refusal.bad_water_year.message() == "the month that begins a water year isn't from 1 to 12"
}
