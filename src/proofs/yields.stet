part of yields

import ../balance { Balance }
import ../runs { lowest_run, lowest_run_holds, full_supply_is_admitted, trace_shows_short_months }
import ../study { full_years_deliver_the_draw }
import ../tally { is_worst_year, short_years_before_year, worst_year_is_short }
import ../target_rule {
  allowance_stands_for_the_target, can_promise, less_can_be_promised, lowest_run_decides,
}

// What an entry needs to know of a draw that meets its target.
proof fn entry_can_be_trusted(
  study: Study,
  dam: Dam,
  target: Reliability,
  draw: Volume,
  rounded: Volume,
  worst_year: WorstYear?,
) {
  spec lowest = lowest_run(study, dam, draw)

  require target.is_valid(), every_run_meets(study, dam, draw, target), rounded <= draw
  require is_worst_year(worst_year, study, lowest, draw, study.years.count)

  claim can_promise(study, dam, draw, target) and can_promise(study, dam, rounded, target)
  claim (worst_year is none)
    == (short_years_before_year(study, lowest, draw, study.years.count) == 0)
  claim if not study.is_run_once and short_months_in_run(study, lowest, draw) == 0 {
    draw * (study.months.size / 12) <= study.months.sum(month => month.inflow)
  } by {
    river_covers_the_draw(study, dam, draw)
  }

  worst_year_is_short(study, lowest, draw, worst_year)
  less_can_be_promised(study, dam, draw, draw, target)

  // The rounded draw is no more than the exact one, so it's safe too.
  less_can_be_promised(study, dam, rounded, draw, target)
}

// A record that repeats can't keep up a draw that's more than its inflow.
proof fn river_covers_the_draw(study: Study, dam: Dam, draw: Volume) {
  require not study.is_run_once, short_months_in_run(study, lowest_run(study, dam, draw), draw) == 0
  claim draw * (study.months.size / 12) <= study.months.sum(month => month.inflow)

  spec lowest = lowest_run(study, dam, draw)
  spec trace = study.trace(lowest, draw)
  lowest_run_holds(study, dam, draw)
  trace_shows_short_months(study, lowest, draw, trace)
  full_years_deliver_the_draw(study, draw, trace)
  years_add_up(trace, draw, study.months.size / 12)
  supply_comes_from_somewhere(study, lowest, draw, trace, study.months.size)
}

proof fn years_add_up(trace: [Balance], draw: Volume, years: Int) {
  require 0 <= 12 * years <= trace.size
  require every first in 0..trace.size - 11 {
    draw <= trace[first..first + 12].sum(month => month.supply)
  }

  claim draw * years <= trace[..12 * years].sum(month => month.supply)

  if years > 0 { years_add_up(trace, draw, years - 1) }
}

proof fn supply_comes_from_somewhere(
  study: Study,
  dam: Dam,
  draw: Volume,
  trace: [Balance],
  count: Int,
) {
  require 0 <= count <= trace.size, trace.size == study.months.size
  require every at, month in trace { month == study.replayed(dam, draw, at) }
  claim trace[..count].sum(month => month.supply) + study.storage_after(dam, draw, count)
    <= dam.initial + study.months[..count].sum(month => month.inflow)

  if count > 0 {
    supply_comes_from_somewhere(study, dam, draw, trace, count - 1)
  }
}
