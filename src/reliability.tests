fn allowed(met: Int, out_of: Int, months: Size) -> Size {
  Reliability { met, out_of }.allowed_short_periods(months)
}

test allowed {
  1, 1, 1200               => 0
  98, 100, 1200            => 24
  98, 100, 1199            => 23
  98, 100, 49              => 0
  2, 3, 3                  => 1
  1, Int.max_value(), 1200 => 1199
}
