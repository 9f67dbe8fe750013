// Finds the largest draw that a reservoir can sustain.

part proofs/search

import ./runs { find_lowest_run, lowest_run }
import ./study { Dam, Study }
import ./units { Volume, max_volume }

// How many of the record's first `count` months are short.
pub spec fn shortages_in(study: Study, dam: Dam, draw: Volume, count: Int) -> Int {
  claim 0 <= result <= max(count, 0)

  if not 0 < count <= study.months.size { return 0 }
  shortages_in(study, dam, draw, count - 1) + Int(study.replayed(dam, draw, count - 1).is_short())
}

// How many months of the whole record are short.
pub spec fn shortages(study: Study, dam: Dam, draw: Volume) -> Int {
  shortages_in(study, dam, draw, study.months.size)
}

// How many months of the lowest run are short. No other run has more.
pub spec fn most_shortages(study: Study, dam: Dam, draw: Volume) -> Int {
  shortages(study, lowest_run(study, dam, draw), draw)
}

// Returns how many months are short, or none as soon as that's more than `allowed`.
fn count_shortages(study: Study, dam: Dam, draw: Volume, allowed: Size) -> Size? {
  claim (result is none) == (shortages(study, dam, draw) > allowed)
  claim if result is some(count) { count == shortages(study, dam, draw) }

  var storage = dam.initial, count = 0
  for at, month in study.months {
    invariant storage == study.storage_after(dam, draw, at)
    invariant count == shortages_in(study, dam, draw, at) and count <= allowed

    balance = study.run_month(dam, draw, month, storage)
    storage = balance.end
    if balance.is_short() {
      if count == allowed { return none }

      count += 1
    }
  }

  count
}

// A draw, and how many months are short with it.
pub data Sustained { draw: Volume, short_months: Size }

// Returns the largest draw with at most `allowed` short months in any run. Returns none if even
// max_volume has that few, since the answer would then be the library's limit and not the
// reservoir's.
pub fn largest_draw(study: Study, dam: Dam, allowed: Size) -> Sustained? {
  claim terminates
  claim (result is none) == (most_shortages(study, dam, max_volume) <= allowed)
  claim if result is some(best) {
    best.draw < max_volume
      and best.short_months == most_shortages(study, dam, best.draw)
      and best.short_months <= allowed
      and every larger in best.draw + 1..=max_volume {
        most_shortages(study, dam, larger) > allowed
      }
  }

  if count_shortages(study, find_lowest_run(study, dam, max_volume), max_volume, allowed)
      is not none {
    return none
  }

  // Starting from the limit costs little, since a draw that's far too large fails early.
  proof no_draw_has_no_shortage(study, dam, study.months.size)
  var best = Sustained { draw: 0, short_months: 0 }, too_much: Volume = max_volume
  while too_much - best.draw > 1 {
    decreases too_much - best.draw
    invariant best.draw < too_much and most_shortages(study, dam, too_much) > allowed

    // The yield is at least `best`, and less than `too_much`.
    invariant best.short_months == most_shortages(study, dam, best.draw)
      and best.short_months <= allowed

    draw = (best.draw + too_much) / 2
    if count_shortages(study, find_lowest_run(study, dam, draw), draw, allowed)
        is some(short_months) {
      best = Sustained { draw, short_months }
    } else {
      too_much = draw
    }
  }

  prove every larger in too_much..=max_volume { most_shortages(study, dam, larger) > allowed } by {
    drawing_more_never_helps(study, dam, too_much, larger, study.months.size)
  }

  best
}
