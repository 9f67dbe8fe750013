// Runs the record a water year at a time, and adds up what each year asked for and got.

part proofs/year_totals

import ./balance { Balance }
import ./study { Dam, Study }
import ./units { Volume, max_volume }

// What one water year asked for and got, in cubic metres.
pub data WaterYear {
  // An index into the record.
  first_month: Int,
  // It's 12, except in a part-year. If the record repeats, the last year may go past its end, and
  // then has the same run's first months.
  months: Int,
  demand: Int,
  // The year's shortfall is its demand less its supply.
  supply: Int,
  // The year is short if any of its months is.
  short_months: Int,
  // Whether it goes past the record's end, and on in the record's first months.
  joins_ends: Bool = false,
}

// Whether the year's figures are the totals of these months.
pub spec fn WaterYear.adds_up(self, months: [Balance]) -> Bool {
  @months == months.size
    and @demand == months.sum(month => month.demand)
    and @supply == months.sum(month => month.supply)
    and @short_months == months.count(month => month.supply < month.demand)
}

// Whether the year runs from one start of a water year to the next. Only the ends of a record
// that's run once may cut it short, and it says so if it goes past the end.
pub spec fn WaterYear.fits_the_calendar(self, study: Study) -> Bool {
  end = @first_month + @months
  0 <= @first_month < study.months.size
    and 1 <= @months <= 12
    and @joins_ends == (end > study.months.size)
    and (study.begins_year(@first_month) or (study.is_run_once and @first_month == 0))
    and (study.begins_year(end) or (study.is_run_once and end == study.months.size))
    and every at in @first_month + 1..end { not study.begins_year(at) }
}

// Whether each year begins where the one before it ended, and together they cover the record just
// once. So every month is in exactly one of them.
pub spec fn are_end_to_end(years: [WaterYear], study: Study) -> Bool {
  first = years.first() else return false
  last = years[years.size - 1]
  (first.first_month == 0 or not study.is_run_once)
    and last.first_month + last.months == first.first_month + study.months.size
    and every at in 1..years.size {
      years[at].first_month == years[at - 1].first_month + years[at - 1].months
    }
}

pub spec fn have_same_totals(years: [WaterYear], months: [Balance]) -> Bool {
  years.sum(year => year.months) == months.size
    and years.sum(year => year.demand) == months.sum(month => month.demand)
    and years.sum(year => year.supply) == months.sum(month => month.supply)
    and years.sum(year => year.short_months) == months.count(month => month.supply < month.demand)
}

// Whether the figures are in the range that so many months can have.
pub spec fn WaterYear.is_in_range(self) -> Bool {
  0 <= @short_months <= @months <= 12 and 0 <= @supply <= @demand <= @months * max_volume
}

// One water year's months, when the record is run from its beginning.
pub spec fn months_of(study: Study, dam: Dam, draw: Volume, year: Int) -> [Balance] {
  require 0 <= year < study.years.count

  trace = study.trace(dam, draw)
  opening = if year == study.years.count - 1 { study.years.first_month(0) } else { 0 }
  trace[study.years.first_month(year)..study.years.first_month(year + 1)] + trace[..opening]
}

pub spec fn WaterYear.is_of(self, study: Study, dam: Dam, draw: Volume, year: Int) -> Bool {
  0 <= year < study.years.count
    and @first_month == study.years.first_month(year)
    and @adds_up(months_of(study, dam, draw, year))
    and @joins_ends == (@first_month + @months > study.months.size)
}

// A run that has reached the start of a water year.
pub data Progress {
  storage: Volume,
  // The months before the first year, which are kept for the last.
  opening: WaterYear,
}

pub spec fn Progress.is_at(self, study: Study, dam: Dam, draw: Volume, year: Int) -> Bool {
  0 <= year <= study.years.count
    and @storage == study.storage_after(dam, draw, study.years.first_month(year))
    and @opening.is_in_range()
    and @opening.adds_up(study.trace(dam, draw)[..study.years.first_month(0)])
}

// Runs the record as far as its first water year.
pub fn begin_run(study: Study, dam: Dam, draw: Volume) -> Progress {
  claim result.is_at(study, dam, draw, 0)

  var storage: Volume = dam.initial
  opening = run_months(study, dam, draw, 0, study.years.first_month(0), edit storage)
  Progress { storage, opening }
}

pub fn Progress.run_year(edit self, study: Study, dam: Dam, draw: Volume, year: Size) -> WaterYear {
  proved require year < study.years.count and @is_at(study, dam, draw, year)
  claim @is_at(study, dam, draw, year + 1) and result.is_of(study, dam, draw, year)
  claim result.is_in_range()

  (first, end) = (study.years.first_month(year), study.years.first_month(year + 1))
  var totals = run_months(study, dam, draw, first, end, edit @storage)
  if year == study.years.count - 1 {
    totals.months += @opening.months
    totals.demand += @opening.demand
    totals.supply += @opening.supply
    totals.short_months += @opening.short_months
    totals.joins_ends = @opening.months > 0
  }

  totals
}

// Runs the months from `first` up to `end`, and adds them up.
fn run_months(
  study: Study,
  dam: Dam,
  draw: Volume,
  first: Size,
  end: Size,
  edit storage: Volume,
) -> WaterYear {
  require first <= end <= study.months.size, end - first <= 12
  proved require storage == study.storage_after(dam, draw, first)
  claim storage == study.storage_after(dam, draw, end)
  claim result.first_month == first and result.adds_up(study.trace(dam, draw)[first..end])
  claim result.is_in_range() and not result.joins_ends

  var demand = 0, supply = 0, short_months = 0
  for at in first..end {
    month = study.run_month(dam, draw, study.months[at], storage)
    storage = month.end
    demand += month.demand
    supply += month.supply
    if month.is_short() { short_months += 1 }
  }

  WaterYear { first_month: first, months: end - first, demand, supply, short_months }
}

// Runs the whole record, and writes each water year's totals.
pub fn replay_years(study: Study, dam: Dam, draw: Volume, edit years: [WaterYear]) {
  require years.size == study.years.count
  claim every at, year in years { year.is_of(study, dam, draw, at) }

  var progress = begin_run(study, dam, draw)
  for at in 0..years.size { years[at] = progress.run_year(study, dam, draw, at) }
}
