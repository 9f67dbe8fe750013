part of runs

import ../balance { Balance }
import ../demand { more_draw_asks_more }
import ../evaporation { more_leaves_more, more_loses_more }
import ../tally {
  short_months_before_year, short_months_lack, short_years_lack, tally_grows, short_months_in_year,
  year_shortfall,
}
import ../year_totals { months_of }

// A run with more water to start from and a smaller draw never has less in storage, and never has
// more short months.
pub proof fn more_water_never_hurts(
  study: Study,
  lower: Dam,
  higher: Dam,
  more: Volume,
  less: Volume,
  count: Int,
) {
  require lower.capacity == higher.capacity, lower.initial <= higher.initial
  require less <= more, 0 <= count <= study.months.size
  claim study.storage_after(lower, more, count) <= study.storage_after(higher, less, count)
  claim short_months_before_month(study, higher, less, count)
    <= short_months_before_month(study, lower, more, count)

  if count > 0 {
    more_water_never_hurts(study, lower, higher, more, less, count - 1)

    spec month = study.months[count - 1]
    spec low = study.storage_after(lower, more, count - 1)
    spec high = study.storage_after(higher, less, count - 1)
    more_leaves_more(study.evaporation[month.calendar], low, high)

    // With no more water to start from, the larger draw also asks for no less.
    more_draw_asks_more(study.season, less, more, month.calendar)
  }
}

// So it lacks no more in any of the record's months.
pub proof fn more_water_lacks_less(
  study: Study,
  lower: Dam,
  higher: Dam,
  more: Volume,
  less: Volume,
  first: Int,
  end: Int,
) {
  require lower.capacity == higher.capacity, lower.initial <= higher.initial
  require less <= more, 0 <= first <= end <= study.months.size
  claim study.trace(higher, less)[first..end].sum(month => month.demand - month.supply)
    <= study.trace(lower, more)[first..end].sum(month => month.demand - month.supply)

  if first < end {
    more_water_lacks_less(study, lower, higher, more, less, first, end - 1)
    more_water_never_hurts(study, lower, higher, more, less, end - 1)

    spec month = study.months[end - 1]
    spec low = study.storage_after(lower, more, end - 1)
    spec high = study.storage_after(higher, less, end - 1)
    more_leaves_more(study.evaporation[month.calendar], low, high)
    spec worse = study.replayed(lower, more, end - 1)
    spec better = study.replayed(higher, less, end - 1)
    prove better.demand - better.supply <= worse.demand - worse.supply
  }
}

// Nor does it in any of the first `count` water years, so no more of those are short.
proof fn more_water_helps_each_year(
  study: Study,
  lower: Dam,
  higher: Dam,
  more: Volume,
  less: Volume,
  count: Int,
) {
  require lower.capacity == higher.capacity, lower.initial <= higher.initial
  require less <= more, 0 <= count <= study.years.count
  claim every year in 0..count {
    year_shortfall(study, higher, less, year) <= year_shortfall(study, lower, more, year)
  }

  claim short_years_before_year(study, higher, less, count)
    <= short_years_before_year(study, lower, more, count)

  if count > 0 {
    more_water_helps_each_year(study, lower, higher, more, less, count - 1)
    spec first = study.years.first_month(count - 1)
    more_water_lacks_less(study, lower, higher, more, less, first, study.years.first_month(count))
    more_water_lacks_less(study, lower, higher, more, less, 0, study.years.first_month(0))
    short_years_lack(study, lower, more, count - 1)
    short_years_lack(study, higher, less, count - 1)
  }
}

// So it's within any allowance that the other run is.
pub proof fn more_water_stays_admitted(
  study: Study,
  lower: Dam,
  higher: Dam,
  more: Volume,
  less: Volume,
  allowed: Allowance,
) {
  require lower.capacity == higher.capacity, lower.initial <= higher.initial, less <= more
  claim short_periods_in_run(study, higher, less, allowed.counts_years)
    <= short_periods_in_run(study, lower, more, allowed.counts_years)
  claim if run_keeps_limit(study, lower, more, allowed.limit) {
    run_keeps_limit(study, higher, less, allowed.limit)
  }

  claim if run_is_admitted(study, lower, more, allowed) {
    run_is_admitted(study, higher, less, allowed)
  }

  more_water_never_hurts(study, lower, higher, more, less, study.months.size)
  more_water_helps_each_year(study, lower, higher, more, less, study.years.count)
}

// Two runs with the same draw never move apart.
proof fn head_start_never_grows(study: Study, lower: Dam, higher: Dam, draw: Volume, count: Int) {
  require lower.capacity == higher.capacity, lower.initial <= higher.initial
  require 0 <= count <= study.months.size
  claim study.storage_after(higher, draw, count) - study.storage_after(lower, draw, count)
    <= higher.initial - lower.initial

  if count > 0 {
    head_start_never_grows(study, lower, higher, draw, count - 1)
    more_water_never_hurts(study, lower, higher, draw, draw, count - 1)

    spec low = study.storage_after(lower, draw, count - 1)
    spec high = study.storage_after(higher, draw, count - 1)
    more_loses_more(study.evaporation[study.months[count - 1].calendar], low, high)
  }
}

// The lowest run doesn't fall. Unless it's the first, it ends just where it began.
pub proof fn lowest_run_holds(study: Study, dam: Dam, draw: Volume) {
  decreases dam.initial

  spec lowest = lowest_run(study, dam, draw)
  spec after = next_run(study, lowest, draw)
  claim lowest.initial <= after.initial and (lowest == dam or lowest == after)

  spec next = next_run(study, dam, draw)
  if next.initial < dam.initial {
    lowest_run_holds(study, next, draw)
    more_water_never_hurts(study, next, dam, draw, draw, study.months.size)
  }
}

// One run from any start tells which side of it the lowest run begins on.
pub proof fn run_points_to_lowest(study: Study, dam: Dam, draw: Volume, start: Volume) {
  require start <= dam.initial

  spec lowest = lowest_run(study, dam, draw)
  spec end = next_run(study, dam.starting_at(start), draw).initial
  claim if end < start { lowest.initial <= end } else { min(end, dam.initial) <= lowest.initial }

  lowest_run_holds(study, dam, draw)
  spec tried = dam.starting_at(start)
  if start <= lowest.initial {
    head_start_never_grows(study, tried, lowest, draw, study.months.size)
    more_water_never_hurts(study, tried, lowest, draw, draw, study.months.size)
  } else {
    more_water_never_hurts(study, lowest, tried, draw, draw, study.months.size)
    if end >= start { lowest_is_above(study, dam, draw, start) }
  }
}

// The runs never fall past a start whose own run doesn't fall.
proof fn lowest_is_above(study: Study, dam: Dam, draw: Volume, start: Volume) {
  decreases dam.initial
  require start <= dam.initial, start <= next_run(study, dam.starting_at(start), draw).initial
  claim start <= lowest_run(study, dam, draw).initial

  spec next = next_run(study, dam, draw)
  more_water_never_hurts(study, dam.starting_at(start), dam, draw, draw, study.months.size)
  if next.initial < dam.initial { lowest_is_above(study, next, draw, start) }
}

// The lowest run is one that really happens, and none begins lower.
pub proof fn lowest_run_is_lowest(study: Study, dam: Dam, draw: Volume) {
  spec lowest = lowest_run(study, dam, draw)
  claim any runs: Runs { run_after(study, dam, draw, runs.count) == lowest }
  claim every runs: Runs {
    lowest.initial <= run_after(study, dam, draw, runs.count).initial
  } by {
    no_run_is_lower(study, dam, draw, runs.count)
  }

  lowest_run_happens(study, dam, draw)
}

spec fn runs_before_lowest(study: Study, dam: Dam, draw: Volume) -> Int {
  decreases dam.initial
  claim result >= 0

  next = next_run(study, dam, draw)
  if next.initial < dam.initial { runs_before_lowest(study, next, draw) + 1 } else { 0 }
}

proof fn lowest_run_happens(study: Study, dam: Dam, draw: Volume) {
  decreases dam.initial
  claim run_after(study, dam, draw, runs_before_lowest(study, dam, draw))
    == lowest_run(study, dam, draw)

  spec next = next_run(study, dam, draw)
  if next.initial < dam.initial {
    lowest_run_happens(study, next, draw)
    skip_first_run(study, dam, draw, runs_before_lowest(study, next, draw))
  }
}

proof fn skip_first_run(study: Study, dam: Dam, draw: Volume, count: Int) {
  require count >= 0
  claim run_after(study, dam, draw, count + 1)
    == run_after(study, next_run(study, dam, draw), draw, count)

  if count > 0 { skip_first_run(study, dam, draw, count - 1) }
}

proof fn no_run_is_lower(study: Study, dam: Dam, draw: Volume, count: Int) {
  spec lowest = lowest_run(study, dam, draw)
  claim lowest.initial <= run_after(study, dam, draw, count).initial

  if count > 0 {
    no_run_is_lower(study, dam, draw, count - 1)
    lowest_run_holds(study, dam, draw)
    spec before = run_after(study, dam, draw, count - 1)
    more_water_never_hurts(study, lowest, before, draw, draw, study.months.size)
  }
}

// A larger draw's lowest run begins no higher, and is no less short. That's what lets a binary
// search find the largest draw.
pub proof fn drawing_more_never_helps(
  study: Study,
  dam: Dam,
  less: Volume,
  more: Volume,
  allowed: Allowance,
) {
  require less <= more
  claim lowest_run(study, dam, more).initial <= lowest_run(study, dam, less).initial
  claim if lowest_run_is_admitted(study, dam, more, allowed) {
    lowest_run_is_admitted(study, dam, less, allowed)
  }

  spec lower = lowest_run(study, dam, more)
  lowest_run_holds(study, dam, more)
  more_water_never_hurts(study, lower, lower, more, less, study.months.size)
  lowest_is_above(study, dam, less, lower.initial)
  more_water_stays_admitted(study, lower, lowest_run(study, dam, less), more, less, allowed)
}

pub proof fn zero_draw_is_admitted(study: Study, dam: Dam, allowed: Allowance) {
  claim run_is_admitted(study, dam, 0, allowed)

  zero_draw_is_never_short(study, dam, study.months.size)
  full_supply_is_admitted(study, dam, 0, allowed)
}

// A run with no short month is within any allowance.
pub proof fn full_supply_is_admitted(study: Study, dam: Dam, draw: Volume, allowed: Allowance) {
  claim if short_months_in_run(study, dam, draw) == 0 { run_is_admitted(study, dam, draw, allowed) }

  years_have_every_short_month(study, dam, draw, study.years.count)
  if short_months_in_run(study, dam, draw) == 0 {
    prove every year in 0..study.years.count {
      short_months_in_year(study, dam, draw, year) == 0
        and year_shortfall(study, dam, draw, year) == 0
    } by {
      short_years_lack(study, dam, draw, year)
    }
  }
}

proof fn zero_draw_is_never_short(study: Study, dam: Dam, count: Int) {
  require 0 <= count <= study.months.size
  claim short_months_before_month(study, dam, 0, count) == 0

  if count > 0 { zero_draw_is_never_short(study, dam, count - 1) }
}

// The search counts the same short months that a trace shows.
pub proof fn trace_shows_short_months(study: Study, dam: Dam, draw: Volume, trace: [Balance]) {
  require trace.size <= study.months.size
  require every at, month in trace { month == study.replayed(dam, draw, at) }
  claim trace.count(month => month.supply < month.demand)
    == short_months_before_month(study, dam, draw, trace.size)

  if trace.size > 0 {
    trace_shows_short_months(study, dam, draw, trace[..trace.size - 1])
  }
}

// Once the last year has taken in the opening, the years have all of the run's short months.
proof fn years_have_every_short_month(study: Study, dam: Dam, draw: Volume, count: Int) {
  require 0 <= count <= study.years.count

  spec trace = study.trace(dam, draw)
  spec first = if count == study.years.count { 0 } else { study.years.first_month(0) }
  claim short_months_before_year(study, dam, draw, count)
    == trace[first..study.years.first_month(count)].count(month => month.supply < month.demand)
  claim if count == study.years.count {
    short_months_before_year(study, dam, draw, count) == short_months_in_run(study, dam, draw)
  }

  if count > 0 { years_have_every_short_month(study, dam, draw, count - 1) }
  trace_shows_short_months(study, dam, draw, trace)
}

// A run is beyond its allowance if some of its years are. All of them settle it either way.
proof fn tally_tells(
  study: Study,
  dam: Dam,
  draw: Volume,
  count: Int,
  tally: Tally,
  allowed: Allowance,
) {
  require tally.is_of(study, dam, draw, count)
  claim if run_is_admitted(study, dam, draw, allowed) { allowed.admits(tally) }
  claim if count == study.years.count {
    tally.short_months == short_months_in_run(study, dam, draw)
      and allowed.admits(tally) == run_is_admitted(study, dam, draw, allowed)
  }

  years_have_every_short_month(study, dam, draw, study.years.count)
}

// The whole run is at least as short as its opening.
proof fn opening_is_part_of_the_run(study: Study, dam: Dam, draw: Volume, opening: WaterYear) {
  require opening.adds_up(study.trace(dam, draw)[..study.years.first_month(0)])

  spec last = study.years.count - 1
  claim opening.short_months <= short_months_in_run(study, dam, draw)
  claim if opening.short_months > 0 {
    short_years_before_year(study, dam, draw, study.years.count) > 0
  }

  claim opening.demand - opening.supply <= year_shortfall(study, dam, draw, last)

  spec trace = study.trace(dam, draw)
  trace_shows_short_months(study, dam, draw, trace)
  short_months_lack(trace[study.years.first_month(last)..study.years.first_month(last + 1)])
  prove opening.short_months <= short_months_in_year(study, dam, draw, last)
}
