// States what a limit promises, by following the calendar from one run into the next. It doesn't
// use the way that the library lists a run's years.

part proofs/limit_rule

import ./balance { Balance }
import ./runs { Runs, run_after }
import ./study { Dam, Study }
import ./units { Volume }

// Whether no water year lacks more than the limit, in any run or across the join of two.
pub spec fn no_year_lacks_more(study: Study, dam: Dam, draw: Volume, limit: Int) -> Bool {
  every runs: Runs {
    keeps_limit_into_next_run(study, dam, draw, runs.count, limit)
  }
}

// This covers each year that has a month in the run, even if it began before the run did.
spec fn keeps_limit_into_next_run(
  study: Study,
  dam: Dam,
  draw: Volume,
  count: Int,
  limit: Int,
) -> Bool {
  every first in -11..study.months.size {
    if study.begins_year(first) { lacking(two_runs(study, dam, draw, count), first) <= limit }
  }
}

// The months of the run that `count` others have gone before, and then those of any next run.
spec fn two_runs(study: Study, dam: Dam, draw: Volume, count: Int) -> [Balance] {
  this = study.trace(run_after(study, dam, draw, count), draw)
  this
    + if study.is_run_once { [] } else { study.trace(run_after(study, dam, draw, count + 1), draw) }
}

// The unmet demand in as many of the twelve months from `first` as there are.
spec fn lacking(months: [Balance], first: Int) -> Int {
  require -12 < first < months.size

  months[max(first, 0)..min(first + 12, months.size)].sum(month => month.demand - month.supply)
}
