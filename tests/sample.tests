// The planner's sample, and its largest dam.

import /src/drought { Drought }
import /src/reliability { Reliability }
import /src/study { Storage }
import /src/tally { WorstYear }
import ./helpers { Site, area_table, full, once, percent }

const sample_file: [u8] = embed "../hosts/c/sample.csv"

const dam = full(480_000_000)

// A month's place in the sample.
fn month(year: Int, number: Int) -> Int { (year - 2009) * 12 + number - 1 }

// The sample from the start of one year to the end of another, with the planner's site.
fn sample(first_year: Int, last_year: Int) -> Site {
  rows = sample_file.utf8_lossy().lines()[1..]
  inflows = rows[month(first_year, 1)..=month(last_year, 12)].map(
    row => row.cut_last(',').1?.to_int() else panic("each row ends in its inflow")
  )
  areas = area_table([
    (0, 0),
    (50_000_000, 11_000_000),
    (200_000_000, 29_000_000),
    (480_000_000, 51_000_000),
    (800_000_000, 70_000_000),
  ])

  Site {
    inflows,
    shares: [12, 11, 10, 8, 7, 6, 6, 6, 7, 8, 9, 10],
    evaporation: [230, 190, 160, 100, 60, 45, 45, 60, 85, 135, 185, 220],
    areas,
    is_run_once: false,
  }
}

fn yield_and_drought(site: Site, storage: Storage, met: Int) -> (Int, Drought) {
  entry = site.yields([storage], [percent(met)])[0]
  (entry.draw, entry.drought)
}

fn refilled(first_month: Int, dry_month: Int, last_month: Int) -> Drought {
  Drought { first_month, dry_month, last_month, has_refilled: true }
}

fn unfinished(first_month: Int, dry_month: Int, last_month: Int) -> Drought {
  Drought { first_month, dry_month, last_month, has_refilled: false }
}

fn across(first_month: Int, dry_month: Int, last_month: Int) -> Drought {
  Drought { first_month, dry_month, last_month, has_refilled: true, crosses_end: true }
}

test "a drought that the record ends in goes on in its first months" {
  expect yield_and_drought(sample(2009, 2017), dam, 100)
    == (226_844_410, across(month(2014, 11), month(2009, 4), month(2013, 7)))
  expect yield_and_drought(sample(2009, 2017), dam, 90)
    == (289_446_330, across(month(2014, 10), month(2017, 4), month(2014, 8)))
}

test "nothing is joined if the record is run once" {
  expect yield_and_drought(once(sample(2009, 2017)), dam, 100)
    == (257_411_283, unfinished(month(2014, 11), month(2017, 12), month(2017, 12)))
}

test "nothing is joined if the trace ends higher than it began" {
  expect yield_and_drought(sample(2009, 2017), Storage { ..dam, initial: 48_000_000 }, 100)
    == (161_349_070, refilled(month(2009, 1), month(2009, 4), month(2012, 7)))
}

test "nothing is joined if no month ends full" {
  // These are January 2015, April 2015 and December 2017.
  expect yield_and_drought(sample(2015, 2017), dam, 100) == (137_853_214, unfinished(0, 3, 35))
}

test "only the months that ask for water earn an allowance" {
  summer = Site { ..sample(2009, 2023), shares: [1, 1, 1, 0, 0, 0, 0, 0, 0, 1, 1, 1] }
  (met, draw, short_months) =
    each((90, 313_916_544, 9), (50, 592_593_444, 45), (100, 206_295_696, 0))
  entry = summer.yields([dam], [percent(met)])[0]
  expect (entry.draw, entry.short_months) == (draw, short_months)

  yearly = Reliability { ..percent(90), counts_years: true }
  expect summer.yields([dam], [yearly])[0].draw == 243_035_358
}

fn from_november(last_year: Int) -> Site {
  Site { ..sample(2009, last_year), water_year_start: 11 }
}

test "a worst year says whether it joins the record's ends" {
  joined = from_november(2017).yields([dam], [percent(98)])[0]
  expect joined.draw == 237_165_460
  expect joined.worst_year
    == WorstYear { first_month: month(2017, 11), shortfall: 27_606_780, joins_ends: true }

  inside = from_november(2023).yields([dam], [percent(98)])[0].worst_year
  expect inside?.first_month == month(2017, 11) and inside?.joins_ends == false
}

test "only a replay's last year joins the record's ends" {
  expect from_november(2017).years(dam, 237_165_460).map(year => year.joins_ends)
    == List.filled(8, false) + [true]
}

test "no year joins the ends of a record that's run once, or that begins with a water year" {
  site = each(once(from_november(2017)), Site { ..from_november(2017), water_year_start: 1 })
  expect site.years(dam, 237_165_460).all(year => not year.joins_ends)
  expect site.yields([dam], [percent(98)])[0].worst_year?.joins_ends == false
}

test "a low initial volume is only tried against the record's first months" {
  (site, low) = (sample(2009, 2023), Storage { ..dam, initial: 48_000_000 })
  expect site.yields([low], [percent(100)])[0].draw == 161_349_070

  june = month(2009, 6)
  from_june = Site { ..site, inflows: site.inflows[june..] + site.inflows[..june], first_month: 6 }
  expect from_june.yields([low], [percent(100)])[0].draw == 226_273_127
}
