// Returns each year's first month, and the number of whole years.
fn divide(months: Size, lead: CalendarMonth, is_run_once: Bool) -> (List<Int>, Int) {
  years = Years(months, lead, is_run_once)
  (List.filled_by(years.count, year => Int(years.first_month(year))), years.whole_count)
}

test "a record that repeats has only whole years" {
  expect divide(24, 0, false) == ([0, 12], 2)
  expect divide(24, 9, false) == ([9, 21], 2)
  expect divide(12, 11, false) == ([11], 1)
}

test "a record that's run once has a part-year wherever an end cuts one" {
  expect divide(24, 0, true) == ([0, 12], 2)
  expect divide(25, 0, true) == ([0, 12, 24], 2)
  expect divide(21, 9, true) == ([0, 9], 1)
  expect divide(24, 9, true) == ([0, 9, 21], 1)
}

test "a short record may have no whole year" {
  expect divide(each(1, 8, 9), 9, true) == ([0], 0)
  expect divide(each(10, 12, 20), 9, true) == ([0, 9], 0)
}
