import /tests/helpers { surface_of }

test "a table may have upright walls, and a pool below its outlet" {
  expect surface_of([(0, 50), (100, 50), (300, 80)]).top() == 300
}

test "a table has to begin at empty" {
  expect surface_of([]) fails :no_empty_row
  expect surface_of([(10, 50), (100, 60)]) fails :no_empty_row
}

test "volumes have to rise, and areas may not fall" {
  expect surface_of([
    (0, 0),
    (100, 50),
    each((100, 60), (99, 60), (200, 49)),
  ]) fails :area_out_of_order(2)
}

test "a number that's out of range is refused" {
  row = each((-1, 5), (max_volume + 1, 5), (5, -1), (5, max_area + 1))
  expect surface_of([(0, 0), row]) fails :bad_area_row(1)
}
