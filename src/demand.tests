fn year_of(shares: [Int; 12], draw: Volume) -> List<Int> {
  season = read_season(shares)
  List.filled_by(12, month => season.demand(draw, month))
}

const summer_peak = [12, 11, 10, 8, 7, 6, 6, 6, 7, 8, 9, 10]

test "shares may be on any scale" {
  scale = each(1, 10, 1_000_000_000_000)
  var shares = summer_peak
  for edit share in shares { share *= scale }
  expect year_of(shares, 100) == summer_peak
}

test "each month rounds up, and a month with no share asks for nothing" {
  expect year_of([1, 1, 1, 0, 0, 0, 0, 0, 0, 0, 0, 0], 10) == [4, 4, 4, 0, 0, 0, 0, 0, 0, 0, 0, 0]
}

test "the largest draw and shares don't overflow" {
  expect year_of([max_volume; 12], max_volume) == [83_333_333_333_334; 12]
}

test "a share that's out of range is refused" {
  var shares = summer_peak
  shares[4] = each(-1, max_volume + 1)
  expect read_season(shares) fails :bad_share(4)
}

expect read_season([0; 12]) fails :no_demand
