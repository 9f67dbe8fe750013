// Water years, with answers that were worked out by hand.

import /reservoir
import ./helpers { Site }

// The 24 months from January 2001.
const from_january = Site {
  inflows: [100, 40] + List.filled(15, 100) + [90, 100, 100, 100, 100, 70, 100],
  is_run_once: false,
}

const from_october = Site { ..from_january, water_year_start: 10 }

fn once(site: Site) -> Site { Site { ..site, is_run_once: true } }

fn count_years(site: Site) -> Int { reservoir.count_water_years(site.study()) }

test "a water year begins with the record, unless a month is named" {
  first_month = each(1..=12)
  expect count_years(once(Site { ..from_january, first_month })) == 2
  expect count_years(Site { ..from_october, first_month }) == 2
  expect count_years(once(Site { ..from_october, first_month }))
    == if first_month == 10 { 2 } else { 3 }
}

test "a named month that isn't from 1 to 12 is refused" {
  month = each(0, 13, -1, Int.min_value(), Int.max_value())
  expect Site { ..from_january, water_year_start: month }.study() fails :bad_water_year
}
