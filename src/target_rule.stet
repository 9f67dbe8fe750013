// States what it takes for a draw to meet a target.

part proofs/target_rule, proofs/asking

import ./limit_rule { no_year_lacks_more }
import ./reliability { Reliability }
import ./runs { Runs, run_after, short_months_in_run }
import ./study { Dam, Study }
import ./tally { keeps_limit, short_years_before_year }
import ./units { Volume, max_volume }

// Whether one run has few enough short months, or years, for the target.
spec fn keeps_count(study: Study, dam: Dam, draw: Volume, target: Reliability) -> Bool {
  if target.counts_years {
    target.is_met(
      short_years_before_year(study, dam, draw, study.years.count),
      study.years.whole_count,
    )
  } else {
    asking = study.months.count(month => study.season.shares[month.calendar] > 0)
    target.is_met(short_months_in_run(study, dam, draw), asking)
  }
}

// Whether every run of the record with this draw keeps the target's count, each on its own.
pub spec fn meets_count(study: Study, dam: Dam, draw: Volume, target: Reliability) -> Bool {
  every runs: Runs {
    keeps_count(study, run_after(study, dam, draw, runs.count), draw, target)
  }
}

pub spec fn meets_limit(study: Study, dam: Dam, draw: Volume, target: Reliability) -> Bool {
  every runs: Runs {
    keeps_limit(study, run_after(study, dam, draw, runs.count), draw, target.limit)
  }
}

pub spec fn meets(study: Study, dam: Dam, draw: Volume, target: Reliability) -> Bool {
  meets_count(study, dam, draw, target) and meets_limit(study, dam, draw, target)
}

// Whether a draw can be published. Exact or rounded, it mustn't promise water that isn't there.
pub spec fn can_promise(study: Study, dam: Dam, draw: Int, target: Reliability) -> Bool {
  0 <= draw <= max_volume
    and meets(study, dam, draw, target)
    and (if target.limit is some(limit) { no_year_lacks_more(study, dam, draw, limit) })
}
