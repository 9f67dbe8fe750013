import /src/drought { Drought }
import /src/study { Storage }
import ./helpers { Site, area_table, full, percent }

// Returns the critical drought's first, dry and last months, and whether it refilled.
fn critical(inflows: [Int], storage: Storage, met: Int = 100) -> (Int, Int, Int, Bool) {
  drought = Site { inflows }.yields([storage], [percent(met)])[0].drought
  (drought.first_month, drought.dry_month, drought.last_month, drought.has_refilled)
}

// One month with no rain, and later five with little.
const sharp_then_long = [500, 0, 500, 20, 20, 20, 20, 20, 40, 500]

test "a small reservoir is limited by a sharp drought, and a large one by a long drought" {
  expect critical(sharp_then_long, full(10)) == (1, 1, 2, true)
  expect critical(sharp_then_long, full(50)) == (3, 7, 9, true)
}

test "when shortages are allowed, the drought with the greatest shortfall is critical" {
  // The yield is 22 a month. The first drought would be 13 short, and the second only 5.
  expect critical(sharp_then_long, full(10), 90) == (1, 1, 2, true)

  // At 25 a month, the first would be 16 short, and the second 20.
  expect critical(sharp_then_long, full(10), 60) == (3, 4, 8, true)
}

test "the earlier of two equal droughts is critical" {
  expect critical([500, 0, 500, 0, 500], full(10)) == (1, 1, 2, true)
}

test "a drought that the record ends in is reported as unfinished" {
  expect critical([500, 0, 0], full(10)) == (1, 2, 2, false)
}

test "a drought may begin with the record, before the reservoir has ever filled" {
  expect critical([0, 0, 500], Storage { capacity: 100, initial: 10 }) == (0, 1, 2, true)
}

test "with no storage, the driest month is the drought" {
  expect critical([9, 4, 3, 9], full(0)) == (2, 2, 2, true)
}

test "a real dam's critical drought is found to the cubic metre" {
  // The first drought is 2 short at one unit above the yield, and the second only 1. With a little
  // more draw the second, which is longer, would be the worse.
  (capacity, flood) = (480_000_000, 900_000_000)
  areas = area_table([(0, 0), (capacity, 0)])
  site = Site { inflows: [0, 0, flood, 80_000_000, 80_000_000, 80_000_002, flood], areas }
  found = site.yields([full(capacity)], [percent(100)])[0]
  expect found.draw == 12 * 240_000_000
  expect found.drought
    == Drought { first_month: 0, dry_month: 1, last_month: 2, has_refilled: true }
}
