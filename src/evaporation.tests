import /tests/helpers { surface_of }

test "the loss is the depth times the area, which lies on a line between rows" {
  bowl = Evaporation(surface_of([(0, 0), (1000, 500), (5000, 900)]), 200)
  expect [0, 500, 1000, 3000, 5000].map(storage => bowl.loss(storage)) == [0, 50, 100, 140, 180]
}

test "a part of a cubic metre rounds up" {
  expect Evaporation(surface_of([(0, 1), (10, 1)]), 1).loss(5) == 1
  expect Evaporation(surface_of([(0, 1), (10, 1)]), 0).loss(5) == 0
}

test "a shallow shelf dries up, and takes no more of the pool under it" {
  shelf = Evaporation(surface_of([(0, 100), (1000, 100), (1010, 5000), (9000, 5000)]), 100)
  expect [1000, 1010, 1400, 1490, 2000].map(storage => storage - shelf.loss(storage))
    == [990, 990, 990, 990, 1500]
}

test "the largest table doesn't overflow" {
  sea = Evaporation(surface_of([(0, 0), (max_volume, max_area)]), max_evaporation / 2)
  expect sea.loss(max_volume - 2) == max_volume / 2 - 1
}

test "a depth that's out of range is refused" {
  var depths = [100; 12]
  depths[11] = each(-1, max_evaporation + 1)
  expect read_evaporation(surface_of([(0, 0)]), depths) fails :bad_evaporation(11)
}
