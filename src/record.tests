fn entry(year: Int, month: Int, volume: Int = 5) -> Inflow { Inflow { year, month, volume } }

test "a record may begin in any month, and run over a new year" {
  months = read_record([entry(2016, 12, 7), entry(2017, 1, 0)])
  expect months == [Month { calendar: 11, inflow: 7 }, Month { calendar: 0, inflow: 0 }]
}

test "a record with any inner month left out is refused there" {
  var record = List.filled_by(30, at => entry(2015 + at / 12, at % 12 + 1))
  gap = each(1..29)
  _ = record.remove(gap)
  expect read_record(record) fails :missing_month(gap)
}

test "a missing year, a repeated month and months out of order are refused" {
  next = each(entry(2018, 4), entry(2017, 3), entry(2017, 2), entry(2018, 1))
  expect read_record([entry(2017, 3), next]) fails :missing_month(1)
  expect read_record([entry(2016, 12), entry(2018, 1)]) fails :missing_month(1)
}

test "years don't wrap around" {
  record = [entry(Int.max_value(), 12), entry(Int.min_value(), 1)]
  expect read_record(record) fails :missing_month(1)
}

test "a marker for no reading isn't taken for an inflow" {
  volume = each(-1, -9999, max_volume + 1)
  expect read_record([entry(2017, 1), entry(2017, 2, volume)]) fails :bad_inflow(1)
}

expect read_record([]) fails :empty_record
expect read_record([entry(2017, 0)]) fails :bad_month(0)
expect read_record([entry(2017, 12), entry(2017, 13)]) fails :bad_month(1)
