// States what it takes for a draw to meet a target.
//
// A run *meets* a target if it *keeps* both its count and its limit. That's the caller's rule, and
// it's about every run. The search can't try them all, so it turns the target into an Allowance,
// and asks whether that *admits* one run.
//
//   What's judged   By the target                       By its allowance
//   some totals     Reliability.count_is_kept           Allowance.admits
//   one run         run_keeps_count, run_keeps_limit    run_is_admitted
//   a draw          every_run_meets                     lowest_run_is_admitted
//
// Only Allowance.admits is ever run, and the rest are for claims. The lemma lowest_run_decides
// shows that the last row's two agree.

part proofs/target_rule, proofs/asking

import ./limit_rule { no_year_lacks_more }
import ./reliability { Reliability }
import ./runs { Runs, run_after, short_months_in_run }
import ./study { Dam, Study }
import ./tally { run_keeps_limit, short_years_before_year }
import ./units { Volume, max_volume }

// Whether one run has few enough short months, or years, for the target.
spec fn run_keeps_count(study: Study, dam: Dam, draw: Volume, target: Reliability) -> Bool {
  if target.counts_years {
    target.count_is_kept(
      short_years_before_year(study, dam, draw, study.years.count),
      study.years.whole_count,
    )
  } else {
    asking = study.months.count(month => study.season.shares[month.calendar] > 0)
    target.count_is_kept(short_months_in_run(study, dam, draw), asking)
  }
}

// Whether every run of the record with this draw keeps the target's count, each on its own.
pub spec fn every_run_keeps_count(
  study: Study,
  dam: Dam,
  draw: Volume,
  target: Reliability,
) -> Bool {
  every runs: Runs {
    run_keeps_count(study, run_after(study, dam, draw, runs.count), draw, target)
  }
}

pub spec fn every_run_keeps_limit(
  study: Study,
  dam: Dam,
  draw: Volume,
  target: Reliability,
) -> Bool {
  every runs: Runs {
    run_keeps_limit(study, run_after(study, dam, draw, runs.count), draw, target.limit)
  }
}

pub spec fn every_run_meets(study: Study, dam: Dam, draw: Volume, target: Reliability) -> Bool {
  every_run_keeps_count(study, dam, draw, target)
    and every_run_keeps_limit(study, dam, draw, target)
}

// Whether a draw can be published. Exact or rounded, it mustn't promise water that isn't there.
pub spec fn can_promise(study: Study, dam: Dam, draw: Int, target: Reliability) -> Bool {
  0 <= draw <= max_volume
    and every_run_meets(study, dam, draw, target)
    and (if target.limit is some(limit) { no_year_lacks_more(study, dam, draw, limit) })
}
