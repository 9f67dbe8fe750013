// Returns the supply, evaporation, spill and ending storage of a reservoir that holds 100.
fn outcome(start: Volume, inflow: Volume, loss: Volume, demand: Volume) -> [Int; 4] {
  month = balance(100, start, inflow, loss, demand)
  [month.supply, month.evaporation, month.spill, month.end]
}

test outcome {
  50, 10, 5, 20  => [20, 5, 0, 35]
  90, 60, 5, 20  => [20, 5, 25, 100]
  15, 10, 5, 20  => [20, 5, 0, 0]
  14, 10, 5, 20  => [19, 5, 0, 0]
  1, 2, 5, 20    => [0, 3, 0, 0]
  0, 500, 0, 300 => [300, 0, 100, 100]
}

test "a month that ends empty is short only if some demand went unmet" {
  expect not balance(100, 20, 0, 0, 20).is_short()
  expect balance(100, 20, 0, 0, 21).is_short()
}
