// Water years, with answers that were worked out by hand.

import /reservoir
import /src/reliability { Reliability }
import /src/study { Storage }
import /src/tally { WorstYear }
import /src/units { max_volume }
import /src/yields { Yield }
import ./helpers { Site, blank_year, from_january, from_october, full, once, vast_lake }

// Indexes into the record of from_january and from_october.
const january_2001 = 0
const october_2001 = 9
const october_2002 = 21

fn count_years(site: Site) -> Int { reservoir.count_water_years(site.study()) }

test "a water year begins with the record, unless a month is named" {
  first_month = each(1..=12)
  expect count_years(once(Site { ..from_january, first_month })) == 2
  expect count_years(Site { ..from_october, first_month }) == 2
  expect count_years(once(Site { ..from_october, first_month }))
    == if first_month == 10 { 2 } else { 3 }
}

test "a named month that isn't from 1 to 12 is refused" {
  month = each(0, 13, -1, Int.min_value(), Int.max_value())
  expect Site { ..from_january, water_year_start: month }.study() fails :bad_water_year
}

// Returns each year's first month, months, demand, supply and short months.
fn by_year(site: Site, storage: Storage, draw: Int) -> List<(Int, Int, Int, Int, Int)> {
  site.years(storage, draw)
    .map(year => (year.first_month, year.months, year.demand, year.supply, year.short_months))
}

test "if the record repeats, its last and first months make the last year" {
  expect by_year(from_october, full(0), 1080)
    == [(october_2001, 12, 1080, 1080, 0), (october_2002, 12, 1080, 1010, 2)]
}

test "if the record is run once, each part-year stands alone" {
  expect by_year(once(from_october), full(0), 1080) == [
    (january_2001, 9, 810, 760, 1),
    (october_2001, 12, 1080, 1080, 0),
    (october_2002, 3, 270, 250, 1),
  ]
}

test "the last year has its own run's first months, and not the next run's" {
  // The first run begins empty and lacks 10 in January. It ends full, so no later run is short.
  site = Site { ..from_october, inflows: [0] + List.filled(11, 100) }
  expect by_year(site, Storage { capacity: 50, initial: 0 }, 120) == [(9, 12, 120, 110, 1)]
}

test "a year may ask for more than the largest volume, since its months round up" {
  site = Site { ..from_october, inflows: List.filled(12, 0) }
  expect by_year(site, full(0), max_volume) == [(9, 12, max_volume + 8, 0, 12)]
}

test "a replay by year refuses what a trace refuses" {
  expect from_october.years(full(each(-1, 1001)), 0) fails :bad_capacity(0)
  expect from_october.years(Storage { capacity: 10, initial: each(-1, 11) }, 0) fails :bad_initial(
    0
  )
  expect from_october.years(full(10), each(-1, max_volume + 1)) fails :bad_draw
}

test "an array of years of the wrong size is refused, and left alone" {
  (site, right_size) = each((from_october, 2), (once(from_october), 3))
  var array = List.filled(each(0, right_size - 1, right_size + 1, 24), blank_year)
  expect reservoir.fill_water_years(site.study(), full(0), 1080, edit array) fails :wrong_size
  expect array.all(year => year == blank_year)
}

// The yield of a river with no storage.
fn river_yield(site: Site, target: Reliability) -> Yield { site.yields([full(0)], [target])[0] }

fn months(met: Int, out_of: Int) -> Reliability { Reliability { met, out_of } }

fn years(met: Int, out_of: Int) -> Reliability { Reliability { met, out_of, counts_years: true } }

fn limited(target: Reliability, limit: Int) -> Reliability { Reliability { ..target, limit } }

table stopped_by(is_count: Bool, is_limit: Bool) -> Str {
  true  | false => "count"
  false | true  => "limit"
  true  | true  => "both"
  false | false => "nothing"
}

// The yield, and what one cubic metre more would break.
fn verdict(entry: Yield) -> (Int, Text) {
  (entry.draw, stopped_by(entry.is_stopped_by_count, entry.is_stopped_by_limit))
}

fn lacks(first_month: Int, shortfall: Int) -> WorstYear { WorstYear { first_month, shortfall } }

test "an entry gives its short years, and the worst of them" {
  entry = river_yield(once(from_october), months(21, 24))
  expect (entry.draw, entry.short_years) == (1200, 3)
  expect entry.worst_year == lacks(january_2001, 60)
}

test "a year that's short at both ends of the record counts once" {
  entry = river_yield(from_october, months(22, 24))
  expect (entry.draw, entry.short_months, entry.short_years) == (1080, 2, 1)
  expect entry.worst_year == WorstYear { ..lacks(october_2002, 70), joins_ends: true }
}

test "if no year is short, there's no worst year" {
  entry = river_yield(from_october, months(1, 1))
  expect (entry.draw, entry.short_years) == (480, 0)
  expect entry.worst_year is none
}

test "of years that tie, the earliest listed is the worst" {
  // Each February lacks 60. If the record repeats, the first of them is in the last year.
  year = [100, 40] + List.filled(10, 100)
  site = Site { ..from_october, inflows: year + year }
  expect river_yield(site, months(22, 24)).worst_year == lacks(october_2001, 60)
  expect river_yield(once(site), months(22, 24)).worst_year == lacks(january_2001, 60)
}

test "a target may count years" {
  entry = river_yield(from_january, years(1, 2))
  expect verdict(entry) == (840, "count")
  expect entry.worst_year == lacks(january_2001, 30)
}

test "where the years begin decides which shortages share one" {
  entry = river_yield(from_october, years(1, 2))
  expect verdict(entry) == (1080, "count")
  expect (entry.short_months, entry.short_years) == (2, 1)
  expect entry.worst_year == WorstYear { ..lacks(october_2002, 70), joins_ends: true }
}

test "a part-year never adds to the allowance, but can use it up" {
  expect river_yield(once(from_october), years(1, 2)).draw == 480

  // Two whole years allow one to be short, and February takes that for the first part-year.
  longer = Site { ..from_october, inflows: from_october.inflows + List.filled(12, 100) }
  expect river_yield(once(longer), years(1, 2)).draw == 840
}

test "a record with no whole year allows no short year" {
  site = Site { inflows: [100, 40, 100], water_year_start: each(1, 2, 10) }
  expect river_yield(site, years(1, Int.max_value())).draw == 480
}

test "a table may mix targets that count months and years" {
  table = from_october.yields([full(0)], [months(23, 24), years(1, 2), months(21, 24), years(2, 2)])
  expect table.map(entry => entry.draw) == [840, 1080, 1200, 480]
}

test "a limit bounds the worst year, and an entry says what stops it" {
  expect verdict(river_yield(from_october, limited(years(1, 2), 50))) == (960, "limit")
  expect verdict(river_yield(from_october, limited(years(1, 2), 70))) == (1080, "both")
  expect verdict(river_yield(from_october, limited(years(1, 2), max_volume))) == (1080, "count")
}

test "a limit of 0 allows no shortage" {
  entry = river_yield(from_october, limited(years(1, 2), 0))
  expect verdict(entry) == (480, "limit")
  expect entry.worst_year is none
}

test "a target that counts months may have a limit, which a part-year gets all of" {
  expect river_yield(once(from_october), limited(months(21, 24), 45)).draw == 1020
}

test "a limit and a step work together, in a year that joins the record's ends" {
  site = Site {
    inflows: [100, 40, 70] + List.filled(9, 0),
    shares: [1, 1, 1, 0, 0, 0, 0, 0, 0, 0, 0, 0],
    is_run_once: false,
    water_year_start: 2,
  }

  entry = river_yield(site, Reliability { met: 2, out_of: 3, limit: 20, step: 100 })
  expect verdict(entry) == (180, "limit")
  expect (entry.rounded_draw, entry.short_months) == (100, 1)
  expect entry.worst_year == WorstYear { ..lacks(1, 20), joins_ends: true }

  lenient = river_yield(site, months(1, 100))
  expect (lenient.draw, lenient.short_months) == (300, 2)
}

test "a limit gives a largest draw to a target that had none" {
  // Only the two Januaries ask for water, and the first can supply any draw.
  inflows = [max_volume] + from_october.inflows[1..]
  site = Site { ..from_october, inflows, shares: [1, 0, 0, 0, 0, 0, 0, 0, 0, 0, 0, 0] }
  expect river_yield(site, months(1, 2)) fails :unbounded_yield(0)
  expect river_yield(site, limited(months(1, 2), max_volume - 100)) fails :unbounded_yield(0)
  expect river_yield(site, limited(months(1, 2), max_volume - 101)).draw == max_volume - 1

  entry = river_yield(site, limited(months(1, 2), 25))
  expect verdict(entry) == (125, "limit")
  expect entry.worst_year == lacks(october_2001, 25)
}

test "what stops a yield is judged once the storage has drained, however long that takes" {
  site = Site { inflows: List.filled(24, 10), areas: vast_lake, is_run_once: false }
  targets = [years(1, 2), limited(years(1, 2), 11), limited(years(1, 2), 12)]
  expect site.yields([full(max_volume)], targets).map(verdict)
    == [(120, "count"), (120, "both"), (120, "count")]
}

test "a limit that's out of range is refused as a bad target" {
  limit = each(-1, max_volume + 1, Int.min_value(), Int.max_value())
  target = limited(each(months(1, 2), years(1, 2)), limit)
  expect from_october.yields([full(0)], [years(1, 2), target, months(0, 1)]) fails :bad_target(1)
}
