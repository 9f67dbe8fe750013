part of yields

import ../balance { Balance }
import ../limit_rule { lowest_run_bounds_every_year }
import ../runs {
  lowest_run_holds, lowest_run_is_lowest, counted_shortages, is_within, no_shortage_is_within,
  more_water_stays_within, sustains, trace_shows_shortages, drawing_more_never_helps,
}
import ../study { full_years_deliver_the_draw }
import ../tally { worst_year_is_short }

// Every run meets a target, or either part of it, just when the lowest does.
proof fn lowest_run_decides(study: Study, dam: Dam, draw: Volume, target: Reliability) {
  require target.is_valid()

  spec allowed = target.allowance(study)
  spec lowest = lowest_run(study, dam, draw)
  claim meets_count(study, dam, draw, target)
    == (counted_shortages(study, lowest, draw, allowed.counts_years) <= allowed.shortages)
  claim meets_limit(study, dam, draw, target) == keeps_limit(study, lowest, draw, allowed.limit)
  claim meets(study, dam, draw, target) == sustains(study, dam, draw, allowed)

  lowest_run_is_lowest(study, dam, draw)
  prove every runs: Runs {
    later = run_after(study, dam, draw, runs.count)
    (if keeps_count(study, lowest, draw, target) { keeps_count(study, later, draw, target) })
      and (if keeps_limit(study, lowest, draw, target.limit) {
        keeps_limit(study, later, draw, target.limit)
      })
  } by {
    spec higher = run_after(study, dam, draw, runs.count)
    more_water_stays_within(study, lowest, higher, draw, draw, allowed)
  }
}

// Rounding down is safe, since every draw below one that meets a target meets it too.
proof fn less_can_be_promised(
  study: Study,
  dam: Dam,
  less: Volume,
  more: Volume,
  target: Reliability,
) {
  require target.is_valid(), less <= more, meets(study, dam, more, target)
  claim can_promise(study, dam, less, target)

  spec allowed = target.allowance(study)
  lowest_run_decides(study, dam, more, target)
  drawing_more_never_helps(study, dam, less, more, allowed)
  lowest_run_decides(study, dam, less, target)
  if allowed.limit is some(most) { lowest_run_bounds_every_year(study, dam, less, most) }
}

// A record that repeats can't keep up a draw that's more than its inflow.
proof fn river_covers_the_draw(study: Study, dam: Dam, draw: Volume) {
  require not study.is_run_once, shortages(study, lowest_run(study, dam, draw), draw) == 0
  claim draw * (study.months.size / 12) <= study.months.sum(month => month.inflow)

  spec lowest = lowest_run(study, dam, draw)
  spec trace = study.trace(lowest, draw)
  lowest_run_holds(study, dam, draw)
  trace_shows_shortages(study, lowest, draw, trace)
  full_years_deliver_the_draw(study, draw, trace)
  years_add_up(trace, draw, study.months.size / 12)
  supply_comes_from_somewhere(study, lowest, draw, trace, study.months.size)
}

proof fn years_add_up(trace: [Balance], draw: Volume, years: Int) {
  require 0 <= 12 * years <= trace.size
  require every first in 0..trace.size - 11 {
    draw <= trace[first..first + 12].sum(month => month.supply)
  }

  claim draw * years <= trace[..12 * years].sum(month => month.supply)

  if years > 0 { years_add_up(trace, draw, years - 1) }
}

proof fn supply_comes_from_somewhere(
  study: Study,
  dam: Dam,
  draw: Volume,
  trace: [Balance],
  count: Int,
) {
  require 0 <= count <= trace.size, trace.size == study.months.size
  require every at, month in trace { month == study.replayed(dam, draw, at) }
  claim trace[..count].sum(month => month.supply) + study.storage_after(dam, draw, count)
    <= dam.initial + study.months[..count].sum(month => month.inflow)

  if count > 0 {
    supply_comes_from_somewhere(study, dam, draw, trace, count - 1)
  }
}
