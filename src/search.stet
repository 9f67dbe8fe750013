// Finds the largest draw that a reservoir can sustain.

part proofs/search

import ./runs { find_lowest_run, lowest_run, most_shortages, run, shortages, try_run }
import ./study { Dam, Study }
import ./units { Volume, max_volume }

// The starting storages that a search still has to try.
data Starts { low: Volume, high: Volume } where low <= high

// Returns none if some run has more than `allowed` short months. Otherwise it shows that none has,
// by finding a start whose run has that few and doesn't fall, since no run ever begins below such a
// start. It returns that run's short months.
//
// What's learned about where such a start can be holds for every draw. So `starts` is bisected once
// in a whole search, and not once for each draw.
fn try_draw(study: Study, dam: Dam, draw: Volume, allowed: Size, edit starts: Starts) -> Size? {
  proved require starts.are_enough(study, dam, allowed)
  proved require not study.is_run_once or starts.high == dam.initial
  claim starts.are_enough(study, dam, allowed)
  claim (result is none) == (most_shortages(study, dam, draw) > allowed)
  claim if study.is_run_once { starts == old starts }
  claim if study.is_run_once and result is some(count) { count == most_shortages(study, dam, draw) }

  proof one_run_tells(study, dam, draw, allowed, starts.high)
  proof run_points_to_lowest(study, dam, draw, starts.high)
  first = try try_run(study, dam.starting_at(starts.high), draw, allowed)
  if study.is_run_once or first.end >= starts.high { return first.short_months }

  // An ordinary reservoir spills or runs dry, and so its second run ends where its first did.
  proof one_run_tells(study, dam, draw, allowed, first.end)
  second = try try_run(study, dam.starting_at(first.end), draw, allowed)
  if second.end >= first.end { return second.short_months }

  while starts.high - starts.low > 1 {
    decreases starts.high - starts.low
    invariant starts.are_enough(study, dam, allowed)
    invariant lowest_run(study, dam, draw).initial < starts.high

    start = (starts.low + starts.high) / 2
    proof one_run_tells(study, dam, draw, allowed, start)
    proof run_points_to_lowest(study, dam, draw, start)
    outcome = run(study, dam.starting_at(start), draw)
    (falls, is_met) = (outcome.end < start, outcome.short_months <= allowed)

    // A start that's only too low, or only too high, leaves the draw open but halves the starts.
    match (falls, is_met) {
      (false, true) => return outcome.short_months
      (true, false) => return none
      (false, false) => starts.low = start
      (true, true) => starts.high = start
    }
  }

  // The run from `high` falls, which leaves only `low`.
  proof one_run_tells(study, dam, draw, allowed, starts.low)
  last = try try_run(study, dam.starting_at(starts.low), draw, allowed)
  if last.end >= starts.low { last.short_months } else { none }
}

// A draw, and how many months of its lowest run are short.
pub data Sustained { draw: Volume, short_months: Size }

// Returns the largest draw with at most `allowed` short months in any run. Returns none if even
// max_volume has that few, since the answer would then be the library's limit and not the
// reservoir's.
pub fn largest_draw(study: Study, dam: Dam, allowed: Size) -> Sustained? {
  claim terminates
  claim (result is none) == (most_shortages(study, dam, max_volume) <= allowed)
  claim if result is some(best) {
    best.draw < max_volume
      and best.short_months == most_shortages(study, dam, best.draw)
      and best.short_months <= allowed
      and every larger in best.draw + 1..=max_volume {
        most_shortages(study, dam, larger) > allowed
      }
  }

  proof initial_is_high_enough(study, dam, allowed)
  var starts = Starts { low: 0, high: dam.initial }
  if try_draw(study, dam, max_volume, allowed, edit starts) is not none { return none }

  // Starting from the limit costs little, since a draw that's far too large fails early.
  proof no_draw_has_no_shortage(study, lowest_run(study, dam, 0), study.months.size)
  var best = Sustained { draw: 0, short_months: 0 }, too_much: Volume = max_volume
  while too_much - best.draw > 1 {
    decreases too_much - best.draw
    invariant best.draw < too_much and most_shortages(study, dam, too_much) > allowed

    // The yield is at least `best`, and less than `too_much`.
    invariant most_shortages(study, dam, best.draw) <= allowed

    draw = (best.draw + too_much) / 2
    if try_draw(study, dam, draw, allowed, edit starts) is some(short_months) {
      best = Sustained { draw, short_months }
    } else {
      too_much = draw
    }
  }

  prove every larger in too_much..=max_volume { most_shortages(study, dam, larger) > allowed } by {
    drawing_more_never_helps(study, dam, too_much, larger)
  }

  // The run that was found may begin below the lowest that really happens, and so be short more.
  if not study.is_run_once {
    best.short_months = run(study, find_lowest_run(study, dam, best.draw), best.draw).short_months
  }

  best
}
