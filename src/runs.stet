// Runs the record, and follows one that repeats from each run to the next.

part proofs/runs

import ./reliability { Allowance }
import ./study { Dam, Study }
import ./tally { Tally, is_worst_year, run_keeps_limit, short_years_before_year }
import ./units { Volume }
import ./year_totals { WaterYear, begin_run }

// How many of a run's months are short, before the one at index `month`.
pub spec fn short_months_before_month(study: Study, dam: Dam, draw: Volume, month: Int) -> Int {
  claim 0 <= result <= max(month, 0)

  if not 0 < month <= study.months.size { return 0 }
  short_months_before_month(study, dam, draw, month - 1)
    + Int(study.replayed(dam, draw, month - 1).is_short())
}

// How many months of the whole record are short.
pub spec fn short_months_in_run(study: Study, dam: Dam, draw: Volume) -> Int {
  short_months_before_month(study, dam, draw, study.months.size)
}

// A number of runs, which unlike an Int in code has no limit.
pub spec data Runs { count: Int }

// The dam as the next run begins. A record that's run once never gets beyond its first.
pub spec fn next_run(study: Study, dam: Dam, draw: Volume) -> Dam {
  if study.is_run_once { return dam }
  dam.starting_at(study.storage_after(dam, draw, study.months.size))
}

// The dam as a run begins, when `count` others have gone before it.
pub spec fn run_after(study: Study, dam: Dam, draw: Volume, count: Int) -> Dam {
  claim result.capacity == dam.capacity

  if count <= 0 {
    dam
  } else {
    next_run(study, run_after(study, dam, draw, count - 1), draw)
  }
}

// The dam as its lowest run begins. Once the runs have stopped falling, they never fall again.
pub spec fn lowest_run(study: Study, dam: Dam, draw: Volume) -> Dam {
  decreases dam.initial
  claim result.capacity == dam.capacity and result.initial <= dam.initial

  next = next_run(study, dam, draw)
  if next.initial < dam.initial { lowest_run(study, next, draw) } else { dam }
}

// How many of a run's months are short, or how many of its water years.
pub spec fn short_periods_in_run(study: Study, dam: Dam, draw: Volume, counts_years: Bool) -> Int {
  if counts_years {
    short_years_before_year(study, dam, draw, study.years.count)
  } else {
    short_months_in_run(study, dam, draw)
  }
}

// Whether one run's shortages are within the allowance.
pub spec fn run_is_admitted(study: Study, dam: Dam, draw: Volume, allowed: Allowance) -> Bool {
  short_periods_in_run(study, dam, draw, allowed.counts_years) <= allowed.short_periods
    and run_keeps_limit(study, dam, draw, allowed.limit)
}

// Whether the lowest run is within the allowance. No other run is worse.
pub spec fn lowest_run_is_admitted(
  study: Study,
  dam: Dam,
  draw: Volume,
  allowed: Allowance,
) -> Bool {
  run_is_admitted(study, lowest_run(study, dam, draw), draw, allowed)
}

// The storage that a run ended with, and its shortages.
pub data Outcome { end: Volume, tally: Tally }

spec fn Outcome.is_of(self, study: Study, dam: Dam, draw: Volume) -> Bool {
  @end == study.storage_after(dam, draw, study.months.size)
    and @tally.short_months == short_months_in_run(study, dam, draw)
    and @tally.short_years == short_years_before_year(study, dam, draw, study.years.count)
    and is_worst_year(@tally.worst_year, study, dam, draw, study.years.count)
}

// Runs the record once. Returns none as soon as a year takes it beyond the allowance.
pub fn try_run(study: Study, dam: Dam, draw: Volume, allowed: Allowance) -> Outcome? {
  claim (result is not none) == run_is_admitted(study, dam, draw, allowed)
  claim if result is some(outcome) { outcome.is_of(study, dam, draw) }

  var progress = begin_run(study, dam, draw), tally = Tally {}
  proof opening_is_part_of_the_run(study, dam, draw, progress.opening)
  if is_opening_too_short(progress.opening, allowed) { return none }

  for year in 0..study.years.count {
    // The years so far have been run and counted, and are within the allowance.
    invariant progress.is_at(study, dam, draw, year) and tally.is_of(study, dam, draw, year)
    invariant allowed.admits(tally) and 0 <= tally.short_years <= tally.short_months <= 12 * year

    totals = progress.run_year(study, dam, draw, year)
    spec before = tally
    tally.add(totals)
    proof tally_grows(study, dam, draw, year, totals, before, tally)
    proof tally_tells(study, dam, draw, year + 1, tally, allowed)
    if not allowed.admits(tally) { return none }
  }

  proof tally_tells(study, dam, draw, study.years.count, tally, allowed)
  Outcome { end: progress.storage, tally }
}

// Whether the months before the first water year are beyond the allowance by themselves.
//
// This changes no answer, and is only for speed. Those months are tallied with the last year, so a
// draw that's short only there, as when a dam begins low, would otherwise take a whole run to fail.
fn is_opening_too_short(opening: WaterYear, allowed: Allowance) -> Bool {
  proved require opening.is_in_range()

  var alone = Tally {}
  alone.add(opening)
  not allowed.admits(alone)
}

// Runs the record once, however many months are short.
pub fn run(study: Study, dam: Dam, draw: Volume) -> Outcome {
  claim result.is_of(study, dam, draw)

  try_run(study, dam, draw, Allowance { short_periods: study.months.size }) else never
}

// Finds the lowest run without going through the runs before it, of which there may be trillions.
//
// A run that begins with more water ends with no less, but gains no more. So the runs that fall are
// just those that begin above some level, and the lowest run begins at that level or at the initial
// volume, whichever is less.
pub fn find_lowest_run(study: Study, dam: Dam, draw: Volume) -> Dam {
  claim result == lowest_run(study, dam, draw)

  if study.is_run_once { return dam }

  var low: Volume = 0, high = dam.initial, start = dam.initial
  while low < high {
    decreases high - low
    invariant low <= lowest_run(study, dam, draw).initial <= high <= dam.initial
    invariant start <= high and (low < start or low == high)

    proof run_points_to_lowest(study, dam, draw, start)

    // A run ends nearer that level than it began. If it spills or runs dry, it often ends right
    // there, so an ordinary record takes only a pass or two.
    end = run(study, dam.starting_at(start), draw).end
    if end < start { high = end } else { low = min(end, high) }

    start = (low + high + 1) / 2
  }

  dam.starting_at(low)
}
