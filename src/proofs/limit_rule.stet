part of limit_rule

import ../runs { lowest_run, lowest_run_is_lowest, more_water_lacks_less }
import ../tally { run_keeps_limit, short_months_lack, year_shortfall }

// A limit that the lowest run keeps holds across the join of any two runs, though the lowest run's
// last year ends with its own first months. That's because no month of any run lacks more.
pub proof fn lowest_run_bounds_every_year(study: Study, dam: Dam, draw: Volume, limit: Volume) {
  require run_keeps_limit(study, lowest_run(study, dam, draw), draw, limit)
  claim no_year_lacks_more(study, dam, draw, limit)

  lowest_run_is_lowest(study, dam, draw)
  prove every runs: Runs {
    keeps_limit_into_next_run(study, dam, draw, runs.count, limit)
  } by {
    prove every first in -11..study.months.size {
      if study.begins_year(first) {
        lacking(two_runs(study, dam, draw, runs.count), first) <= limit
      }
    } by {
      spec this = run_after(study, dam, draw, runs.count)
      spec after = Runs { count: runs.count + 1 }
      spec next = run_after(study, dam, draw, after.count)
      year_is_bounded(study, lowest_run(study, dam, draw), this, next, draw, first, limit)
    }
  }
}

proof fn year_is_bounded(
  study: Study,
  lowest: Dam,
  this: Dam,
  next: Dam,
  draw: Volume,
  first: Int,
  limit: Volume,
) {
  require lowest.capacity == this.capacity, lowest.capacity == next.capacity
  require lowest.initial <= this.initial, lowest.initial <= next.initial
  require run_keeps_limit(study, lowest, draw, limit)
  require -11 <= first < study.months.size, study.begins_year(first)

  spec months = study.trace(this, draw)
    + if study.is_run_once { [] } else { study.trace(next, draw) }
  claim lacking(months, first) <= limit

  spec years = study.years
  spec last = years.count - 1
  spec opening = years.first_month(0)
  spec year = (first - years.origin).floor_div(12)

  // This is one of the run's listed years, or the one before them.
  prove first == years.origin + 12 * year and -1 <= year <= last

  if year < 0 {
    // The first run's opening ends a year that began before the record did.
    more_water_lacks_less(study, lowest, this, draw, draw, 0, opening)
    short_months_lack(
      study.trace(lowest, draw)[years.first_month(last)..years.first_month(last + 1)]
    )
    prove lacking(months, first) <= year_shortfall(study, lowest, draw, last)
  } else {
    spec start = years.first_month(year)
    spec end = years.first_month(year + 1)
    spec beyond = if year == last { opening } else { 0 }
    more_water_lacks_less(study, lowest, this, draw, draw, start, end)
    more_water_lacks_less(study, lowest, next, draw, draw, 0, beyond)

    // The last year ends with the next run's opening, where the library counts this run's own.
    prove months[max(first, 0)..min(first + 12, months.size)]
      == study.trace(this, draw)[start..end] + study.trace(next, draw)[..beyond]
    prove lacking(months, first) <= year_shortfall(study, lowest, draw, year)
  }
}
