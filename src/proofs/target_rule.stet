part of target_rule

import ../limit_rule { lowest_run_bounds_every_year }
import ../runs {
  short_periods_in_run, drawing_more_never_helps, lowest_run, lowest_run_is_lowest,
  more_water_stays_admitted, lowest_run_is_admitted,
}

// Every run meets a target, or either part of it, just when the lowest does.
pub proof fn lowest_run_decides(study: Study, dam: Dam, draw: Volume, target: Reliability) {
  require target.is_valid()

  spec allowed = target.allowance(study)
  spec lowest = lowest_run(study, dam, draw)
  claim every_run_keeps_count(study, dam, draw, target)
    == (short_periods_in_run(study, lowest, draw, allowed.counts_years) <= allowed.short_periods)
  claim every_run_keeps_limit(study, dam, draw, target)
    == run_keeps_limit(study, lowest, draw, allowed.limit)
  claim every_run_meets(study, dam, draw, target)
    == lowest_run_is_admitted(study, dam, draw, allowed)

  lowest_run_is_lowest(study, dam, draw)
  prove every runs: Runs {
    later = run_after(study, dam, draw, runs.count)
    (if run_keeps_count(study, lowest, draw, target) {
      run_keeps_count(study, later, draw, target)
    })
      and (if run_keeps_limit(study, lowest, draw, target.limit) {
        run_keeps_limit(study, later, draw, target.limit)
      })
  } by {
    spec higher = run_after(study, dam, draw, runs.count)
    more_water_stays_admitted(study, lowest, higher, draw, draw, allowed)
  }
}

// So the largest draw for a target's allowance is the largest that meets the target.
pub proof fn allowance_stands_for_the_target(study: Study, dam: Dam, target: Reliability) {
  require target.is_valid()
  claim every draw in 0..=max_volume {
    every_run_meets(study, dam, draw, target)
      == lowest_run_is_admitted(study, dam, draw, target.allowance(study))
  } by {
    lowest_run_decides(study, dam, draw, target)
  }
}

// Rounding down is safe, since every draw below one that meets a target meets it too.
pub proof fn less_can_be_promised(
  study: Study,
  dam: Dam,
  less: Volume,
  more: Volume,
  target: Reliability,
) {
  require target.is_valid(), less <= more, every_run_meets(study, dam, more, target)
  claim can_promise(study, dam, less, target)

  spec allowed = target.allowance(study)
  lowest_run_decides(study, dam, more, target)
  drawing_more_never_helps(study, dam, less, more, allowed)
  lowest_run_decides(study, dam, less, target)
  if allowed.limit is some(most) { lowest_run_bounds_every_year(study, dam, less, most) }
}
