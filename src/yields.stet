// Finds the yield of one storage at one reliability target.

part proofs/yields

import ./balance { blank_balance }
import ./drought { Drought, are_ends_joined, worst_drought, worst_is_whole }
import ./reliability { Reliability }
import ./runs { find_lowest_run, run, short_months_in_run }
import ./search { largest_draw }
import ./study { Dam, Study }
import ./tally { WorstYear }
import ./target_rule { every_run_meets }
import ./units { Volume, max_volume }
import ./yield_rule { is_consistent, is_critical, is_within_inflow, is_yield }

// What one storage can promise at one reliability target.
pub data Yield {
  // The most cubic metres a year that can be drawn while meeting the target.
  draw: Int,
  // How many months are short in that draw's trace.
  short_months: Int,
  // The critical drought: the one with the greatest shortfall if one cubic metre more is drawn.
  drought: Drought,
  // How many water years are short in the yield's trace.
  short_years: Int,
  // The worst of them, or none if no year is short.
  worst_year: WorstYear?,
  // What one cubic metre more would break, which is the target's count, its limit or both. These
  // aren't one variant, since C passes in a table that's uninitialized, and a tag would be tested.
  is_stopped_by_count: Bool,
  is_stopped_by_limit: Bool,
  // The figure to publish: `draw` rounded down to a multiple of the target's step, so that it meets
  // the target too. With no step, it's `draw`. The other fields all describe `draw`.
  rounded_draw: Int,
}

// Returns none if even max_volume meets the target.
pub fn find_yield(study: Study, dam: Dam, target: Reliability) -> Yield? {
  require target.is_valid()
  claim (result is none) == every_run_meets(study, dam, max_volume, target)
  claim if result is some(entry) { is_yield(entry, study, dam, target) }
  claim if result is some(entry) {
    is_within_inflow(entry, study) and is_consistent(entry, study)
  }

  proof allowance_stands_for_the_target(study, dam, target)
  allowed = target.allowance(study)
  best = try largest_draw(study, dam, allowed)
  rounded = target.round(best)
  tally = run(study, find_lowest_run(study, dam, best), best).tally

  // The search gave up on this draw at its first fault, which needn't have been its only one.
  lowest = find_lowest_run(study, dam, best + 1)
  too_much = run(study, lowest, best + 1).tally

  proof entry_can_be_trusted(study, dam, target, best, rounded, tally.worst_year)
  proof lowest_run_decides(study, dam, best + 1, target)
  proof full_supply_is_admitted(study, lowest, best + 1, allowed)
  Yield {
    draw: best,
    short_months: tally.short_months,
    drought: critical_drought(study, lowest, best + 1),
    short_years: tally.short_years,
    worst_year: tally.worst_year,
    is_stopped_by_count: not allowed.admits_count(too_much),
    is_stopped_by_limit: not allowed.admits_shortfall(too_much),
    rounded_draw: rounded,
  }
}

// The yield itself may have no short month to point to, so this looks at a draw that's too much.
fn critical_drought(study: Study, dam: Dam, too_much: Volume) -> Drought {
  proved require short_months_in_run(study, dam, too_much) > 0
  claim is_critical(result, study, dam, too_much)

  var trace = List.filled(study.months.size, blank_balance)
  study.replay(dam, too_much, edit trace)
  worst = worst_drought(trace, dam.capacity, study.is_run_once) else never
  proof if are_ends_joined(trace, dam.capacity, study.is_run_once) {
    worst_is_whole(worst, trace, dam.capacity)
  }

  worst
}
