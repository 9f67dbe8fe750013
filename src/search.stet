// Finds the largest draw whose lowest run an allowance admits.

part proofs/search

import ./reliability { Allowance }
import ./runs { lowest_run, run, lowest_run_is_admitted, try_run }
import ./study { Dam, Study }
import ./units { Volume, max_volume }

// The starting storages that a search still has to try.
data Starts { low: Volume, high: Volume } where low <= high

// Returns false if some run is beyond the allowance. Otherwise it shows that none is, by finding a
// start whose run is within it and doesn't fall, since no run ever begins below such a start.
//
// What's learned about where such a start can be holds for every draw. So `starts` is bisected once
// in a whole search, and not once for each draw.
fn try_draw(study: Study, dam: Dam, draw: Volume, allowed: Allowance, edit starts: Starts) -> Bool {
  proved require starts.are_enough(study, dam, allowed)
  proved require not study.is_run_once or starts.high == dam.initial
  claim starts.are_enough(study, dam, allowed)
  claim result == lowest_run_is_admitted(study, dam, draw, allowed)
  claim if study.is_run_once { starts == old starts }

  proof one_run_tells(study, dam, draw, allowed, starts.high)
  proof run_points_to_lowest(study, dam, draw, starts.high)
  first = try_run(study, dam.starting_at(starts.high), draw, allowed) else return false
  if study.is_run_once or first.end >= starts.high { return true }

  // An ordinary reservoir spills or runs dry, and so its second run ends where its first did.
  proof one_run_tells(study, dam, draw, allowed, first.end)
  second = try_run(study, dam.starting_at(first.end), draw, allowed) else return false
  if second.end >= first.end { return true }

  while starts.high - starts.low > 1 {
    decreases starts.high - starts.low
    invariant starts.are_enough(study, dam, allowed)
    invariant lowest_run(study, dam, draw).initial < starts.high

    start = (starts.low + starts.high) / 2
    proof one_run_tells(study, dam, draw, allowed, start)
    proof run_points_to_lowest(study, dam, draw, start)
    outcome = run(study, dam.starting_at(start), draw)
    (falls, is_admitted) = (outcome.end < start, allowed.admits(outcome.tally))

    // A start that's only too low, or only too high, leaves the draw open but halves the starts.
    match (falls, is_admitted) {
      (false, true) => return true
      (true, false) => return false
      (false, false) => starts.low = start
      (true, true) => starts.high = start
    }
  }

  // The run from `high` falls, which leaves only `low`.
  proof one_run_tells(study, dam, draw, allowed, starts.low)
  last = try_run(study, dam.starting_at(starts.low), draw, allowed) else return false
  last.end >= starts.low
}

// Returns the largest draw that keeps every run within the allowance. Returns none if even
// max_volume does, since the answer would then be the library's limit and not the reservoir's.
pub fn largest_draw(study: Study, dam: Dam, allowed: Allowance) -> Volume? {
  claim terminates
  claim (result is none) == lowest_run_is_admitted(study, dam, max_volume, allowed)
  claim if result is some(best) {
    best < max_volume
      and lowest_run_is_admitted(study, dam, best, allowed)
      and every larger in best + 1..=max_volume {
        not lowest_run_is_admitted(study, dam, larger, allowed)
      }
  }

  proof initial_is_high_enough(study, dam, allowed)
  var starts = Starts { low: 0, high: dam.initial }
  if try_draw(study, dam, max_volume, allowed, edit starts) { return none }

  // Starting from max_volume costs little, since a draw that's far too large fails early.
  proof zero_draw_is_admitted(study, lowest_run(study, dam, 0), allowed)
  var best: Volume = 0, too_much: Volume = max_volume
  while too_much - best > 1 {
    decreases too_much - best
    invariant best < too_much and not lowest_run_is_admitted(study, dam, too_much, allowed)

    // The yield is at least `best`, and less than `too_much`.
    invariant lowest_run_is_admitted(study, dam, best, allowed)

    draw = (best + too_much) / 2
    if try_draw(study, dam, draw, allowed, edit starts) { best = draw } else { too_much = draw }
  }

  prove every larger in too_much..=max_volume {
    not lowest_run_is_admitted(study, dam, larger, allowed)
  } by {
    drawing_more_never_helps(study, dam, too_much, larger, allowed)
  }

  best
}
