// Critical droughts, with answers that were worked out by hand.

import /src/drought { Drought }
import /src/reliability { Reliability }
import /src/study { Storage }
import ./helpers { Site, area_table, full, once, percent, wet_winter }
import ./sample_site { dam, month, sample }

// A drought is written as how it ends, with its first, dry and last months.
fn refilled(first_month: Int, dry_month: Int, last_month: Int) -> Drought {
  Drought { first_month, dry_month, last_month, has_refilled: true }
}

fn unfinished(first_month: Int, dry_month: Int, last_month: Int) -> Drought {
  Drought { first_month, dry_month, last_month, has_refilled: false }
}

fn across(first_month: Int, dry_month: Int, last_month: Int) -> Drought {
  Drought { first_month, dry_month, last_month, has_refilled: true, crosses_end: true }
}

// Returns the yield and its critical drought.
fn critical(site: Site, storage: Storage, target: Reliability = percent(100)) -> (Int, Drought) {
  entry = site.yields([storage], [target])[0]
  (entry.draw, entry.drought)
}

fn drought_of(site: Site, storage: Storage, target: Reliability = percent(100)) -> Drought {
  critical(site, storage, target).1
}

// ---- Records that are run once ----

// One month with no rain, and later five with little.
const sharp_then_long = Site { inflows: [500, 0, 500, 20, 20, 20, 20, 20, 40, 500] }

test "a small reservoir is limited by a sharp drought, and a large one by a long drought" {
  expect drought_of(sharp_then_long, full(10)) == refilled(1, 1, 2)
  expect drought_of(sharp_then_long, full(50)) == refilled(3, 7, 9)
}

test "when shortages are allowed, the drought with the greatest shortfall is critical" {
  // The yield is 22 a month. The first drought would be 13 short, and the second only 5.
  expect drought_of(sharp_then_long, full(10), percent(90)) == refilled(1, 1, 2)

  // At 25 a month, the first would be 16 short, and the second 20.
  expect drought_of(sharp_then_long, full(10), percent(60)) == refilled(3, 4, 8)
}

test "the earlier of two equal droughts is critical" {
  expect drought_of(Site { inflows: [500, 0, 500, 0, 500] }, full(10)) == refilled(1, 1, 2)
}

test "a drought that the record ends in is reported as unfinished" {
  expect drought_of(Site { inflows: [500, 0, 0] }, full(10)) == unfinished(1, 2, 2)
}

test "a drought may begin with the record, before the reservoir has ever filled" {
  low = Storage { capacity: 100, initial: 10 }
  expect drought_of(Site { inflows: [0, 0, 500] }, low) == refilled(0, 1, 2)
}

test "with no storage, the driest month is the drought" {
  expect drought_of(Site { inflows: [9, 4, 3, 9] }, full(0)) == refilled(2, 2, 2)
}

test "a real dam's critical drought is found to the cubic metre" {
  // The first drought is 2 short at one unit above the yield, and the second only 1. With a little
  // more draw the second, which is longer, would be the worse.
  (capacity, flood) = (480_000_000, 900_000_000)
  areas = area_table([(0, 0), (capacity, 0)])
  site = Site { inflows: [0, 0, flood, 80_000_000, 80_000_000, 80_000_002, flood], areas }
  expect critical(site, full(capacity)) == (12 * 240_000_000, refilled(0, 1, 2))
}

// ---- Records that repeat ----

test "an entry's drought is that of the lowest run" {
  expect drought_of(wet_winter, full(120)) == across(9, 2, 3)
}

test "a drought crosses the end only if it goes on after the record's last month" {
  (dry, drought) = each((10, refilled(10, 10, 11)), (0, refilled(0, 0, 1)), (11, across(11, 11, 0)))
  inflows = List.filled_by(12, at => if at == dry { 50 } else { 200 })
  site = Site { inflows, is_run_once: false }
  expect critical(site, full(10), Reliability { met: 1, out_of: 1 }) == (720, drought)
}

// A year that's dry in June, and again in December and January.
fn twice_dry(june: Int) -> Site {
  Site { inflows: [60, 200, 200, 200, 200, june, 200, 200, 200, 200, 200, 50], is_run_once: false }
}

fn three_may_be_short(limit: Int) -> Reliability { Reliability { met: 9, out_of: 12, limit } }

test "a drought across the record's end has one shortfall" {
  // June lacks 70, and December and January lack 40 each.
  expect critical(twice_dry(20), full(10), three_may_be_short(147)) == (1188, across(11, 11, 1))
}

test "a drought across the record's end loses a tie, since its first month is the latest" {
  expect critical(twice_dry(10), full(10), three_may_be_short(157)) == (1188, refilled(5, 5, 6))
}

test "with no storage, a short December isn't joined to a short January" {
  entry = twice_dry(20).yields([full(0)], [three_may_be_short(170)])[0]
  expect (entry.draw, entry.is_stopped_by_count, entry.is_stopped_by_limit) == (1200, false, true)
  expect twice_dry(20).trace(full(0), 1201).map(balance => balance.demand - balance.supply)
    == [41, 0, 0, 0, 0, 81, 0, 0, 0, 0, 0, 51]
  expect entry.drought == refilled(5, 5, 5)
}

// ---- The sample ----

test "a drought that the record ends in goes on in its first months" {
  expect critical(sample(2009, 2017), dam)
    == (226_844_410, across(month(2014, 11), month(2009, 4), month(2013, 7)))
  expect critical(sample(2009, 2017), dam, percent(90))
    == (289_446_330, across(month(2014, 10), month(2017, 4), month(2014, 8)))
}

test "nothing is joined if the record is run once" {
  expect critical(once(sample(2009, 2017)), dam)
    == (257_411_283, unfinished(month(2014, 11), month(2017, 12), month(2017, 12)))
}

test "nothing is joined if the trace ends higher than it began" {
  expect critical(sample(2009, 2017), Storage { ..dam, initial: 48_000_000 })
    == (161_349_070, refilled(month(2009, 1), month(2009, 4), month(2012, 7)))
}

test "nothing is joined if no month ends full" {
  // These are January 2015, April 2015 and December 2017.
  expect critical(sample(2015, 2017), dam) == (137_853_214, unfinished(0, 3, 35))
}
