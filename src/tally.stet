// Counts a run's shortages by month and by water year, and finds its worst year.

part proofs/tally

import ./study { Dam, Study }
import ./units { Volume }
import ./year_totals { WaterYear, months_of }

// The water year with the greatest shortfall, or the earliest listed of those that tie.
pub data WorstYear {
  // An index into the record.
  first_month: Int,
  // Its demand less its supply, in cubic metres.
  shortfall: Int,
  // Whether it goes on in the record's first months, which may be the ones that are short.
  joins_ends: Bool = false,
}

pub data Tally { short_months: Int = 0, short_years: Int = 0, worst_year: WorstYear? = none }

// The demand that goes unmet in one water year of a run.
pub spec fn year_shortfall(study: Study, dam: Dam, draw: Volume, year: Int) -> Int {
  if not 0 <= year < study.years.count { return 0 }
  months_of(study, dam, draw, year).sum(month => month.demand - month.supply)
}

// How many months are short in one water year of a run.
pub spec fn short_months_in_year(study: Study, dam: Dam, draw: Volume, year: Int) -> Int {
  if not 0 <= year < study.years.count { return 0 }
  months_of(study, dam, draw, year).count(month => month.supply < month.demand)
}

// How many months are short in the water years that a run lists before this one.
pub spec fn short_months_before_year(study: Study, dam: Dam, draw: Volume, year: Int) -> Int {
  range_list(0, year).sum(earlier => short_months_in_year(study, dam, draw, earlier))
}

// How many of those years have a short month.
pub spec fn short_years_before_year(study: Study, dam: Dam, draw: Volume, year: Int) -> Int {
  range_list(0, year).count(earlier => short_months_in_year(study, dam, draw, earlier) > 0)
}

// Whether no water year of a run lacks more than the limit, if there is one.
pub spec fn run_keeps_limit(study: Study, dam: Dam, draw: Volume, limit: Int?) -> Bool {
  most = limit else return true
  every year in 0..study.years.count { year_shortfall(study, dam, draw, year) <= most }
}

// Whether this is the worst of a run's first `count` water years, or is none if none lacks
// anything.
pub spec fn is_worst_year(
  worst_year: WorstYear?,
  study: Study,
  dam: Dam,
  draw: Volume,
  count: Int,
) -> Bool {
  require count <= study.years.count

  if worst_year is some(worst) {
    worst.shortfall > 0
      and worst.joins_ends == (not study.is_run_once and worst.first_month + 12 > study.months.size)
      and (every year in 0..count { year_shortfall(study, dam, draw, year) <= worst.shortfall })
      and any first in 0..count {
        worst.first_month == study.years.first_month(first)
          and worst.shortfall == year_shortfall(study, dam, draw, first)
          and every year in 0..first { year_shortfall(study, dam, draw, year) < worst.shortfall }
      }
  } else {
    every year in 0..count { year_shortfall(study, dam, draw, year) == 0 }
  }
}

// Whether this is the tally of a run's first `count` water years.
pub spec fn Tally.is_of(self, study: Study, dam: Dam, draw: Volume, count: Int) -> Bool {
  0 <= count <= study.years.count
    and @short_months == short_months_before_year(study, dam, draw, count)
    and @short_years == short_years_before_year(study, dam, draw, count)
    and is_worst_year(@worst_year, study, dam, draw, count)
}

pub fn Tally.worst_shortfall(self) -> Int { @worst_year?.shortfall else 0 }

// Takes in the next year that's listed.
pub fn Tally.add(edit self, year: WaterYear) {
  proved require year.is_in_range() and 0 <= @short_years <= @short_months <= 1 << 60

  @short_months += year.short_months
  if year.short_months > 0 { @short_years += 1 }

  shortfall = year.demand - year.supply
  if shortfall > @worst_shortfall() {
    @worst_year = WorstYear {
      first_month: year.first_month,
      shortfall,
      joins_ends: year.joins_ends,
    }
  }
}
