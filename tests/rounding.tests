// Steps and rounded yields, with answers that were worked out by hand.

import /reservoir
import /src/reliability { Reliability }
import /src/units { max_volume }
import /src/yields { Yield }
import ./helpers { Site, blank_yield, from_october, full, once, percent, vast_lake }

// With no storage, from_october yields 1080 at this target.
fn one_in_two(step: Int?) -> Reliability {
  Reliability { met: 1, out_of: 2, counts_years: true, step }
}

fn rounded(step: Int) -> Int {
  from_october.yields([full(0)], [one_in_two(step)])[0].rounded_draw
}

test "each target has its own step or none, which changes only its rounded yield" {
  targets = [one_in_two(none), one_in_two(40), one_in_two(500), one_in_two(720)]
  table = from_october.yields([full(0)], targets)
  expect table.map(entry => entry.draw) == [1080, 1080, 1080, 1080]
  expect table.map(entry => entry.rounded_draw) == [1080, 1080, 1000, 720]
  expect table.all(entry => Yield { ..entry, rounded_draw: 1080 } == table[0])
}

test "a step of 1, or of the yield itself, leaves the yield as it is" {
  expect rounded(each(1, 1080)) == 1080
}

test "a rounded yield may be 0" { expect rounded(each(10_000, max_volume)) == 0 }

test "a yield is rounded down even if the multiple above is nearer, since that misses the target" {
  (step, below, nearest) = each((100, 1000, 1100), (1081, 0, 1081), (2000, 0, 2000))
  expect rounded(step) == below
  expect from_october.years(full(0), below).count(year => year.short_months > 0) <= 1
  expect from_october.years(full(0), nearest).count(year => year.short_months > 0) == 2
}

test "a record that's run once, with a limit, has a rounded yield too" {
  target = Reliability { met: 21, out_of: 24, limit: 45, step: 100 }
  entry = once(from_october).yields([full(0)], [target])[0]
  expect (entry.draw, entry.rounded_draw) == (1020, 1000)
}

test "the smallest and largest yields are rounded" {
  site = Site { inflows: List.filled(12, 0), areas: vast_lake }
  targets = [1, 1000, max_volume].map(step => Reliability { ..percent(100), step })
  expect site.yields([full(0), full(max_volume)], targets).map(entry => entry.rounded_draw)
    == [0, 0, 0, max_volume - 4, max_volume - 1000, 0]
}

test "a record in which no month has a demand has no yield to round" {
  site = Site { inflows: [1], shares: [0, 1, 1, 1, 1, 1, 1, 1, 1, 1, 1, 1] }
  expect site.yields([full(0)], [one_in_two(10)]) fails :unbounded_yield(0)
}

test "the first bad step is refused as a bad target, and the table is left alone" {
  step = each(0, -1, max_volume + 1, Int.min_value(), Int.max_value())
  (study, targets) = (from_october.study(), [one_in_two(10), one_in_two(step), one_in_two(-1)])
  var table = [blank_yield; 3]
  expect reservoir.fill_yield_table(study, [full(0)], targets, edit table) fails :bad_target(1)
  expect table == [blank_yield; 3]
}
