part of search

import ../runs {
  drawing_more_never_helps, more_water_never_hurts, next_run, no_draw_has_no_shortage,
  run_points_to_lowest,
}

spec fn Starts.are_enough(self, study: Study, dam: Dam, allowed: Size) -> Bool {
  is_low_enough(@low, study, dam, allowed) and is_high_enough(@high, study, dam, allowed)
}

// Whether no draw that can be sustained has a run that begins below `start`.
spec fn is_low_enough(start: Volume, study: Study, dam: Dam, allowed: Size) -> Bool {
  every draw in 0..=max_volume {
    if most_shortages(study, dam, draw) <= allowed { start <= lowest_run(study, dam, draw).initial }
  }
}

// Whether every draw that can be sustained has few enough short months in a run from `start`.
spec fn is_high_enough(start: Volume, study: Study, dam: Dam, allowed: Size) -> Bool {
  start <= dam.initial and every draw in 0..=max_volume {
    if most_shortages(study, dam, draw) <= allowed {
      shortages(study, dam.starting_at(start), draw) <= allowed
    }
  }
}

// What one run shows about its draw, and about where the search still has to look.
proof fn one_run_tells(study: Study, dam: Dam, draw: Volume, allowed: Size, start: Volume) {
  require start <= dam.initial

  spec tried = dam.starting_at(start)
  spec falls = next_run(study, tried, draw).initial < start
  spec is_met = shortages(study, tried, draw) <= allowed
  claim if is_met and not falls { most_shortages(study, dam, draw) <= allowed }
  claim if falls and not is_met { most_shortages(study, dam, draw) > allowed }
  claim if not falls and not is_met { is_low_enough(start, study, dam, allowed) }
  claim if falls and is_met { is_high_enough(start, study, dam, allowed) }

  spec lowest = lowest_run(study, dam, draw)
  run_points_to_lowest(study, dam, draw, start)
  compare_runs(study, lowest, tried, draw, draw)
  prove every other in 0..=max_volume {
    if most_shortages(study, dam, other) <= allowed {
      (if not falls and not is_met { start <= lowest_run(study, dam, other).initial })
        and (if falls and is_met { shortages(study, tried, other) <= allowed })
    }
  } by {
    if other <= draw {
      drawing_more_never_helps(study, dam, other, draw)
      compare_runs(study, tried, tried, draw, other)
    } else {
      drawing_more_never_helps(study, dam, draw, other)
      compare_runs(study, lowest_run(study, dam, other), tried, other, draw)
      compare_runs(study, lowest_run(study, dam, other), tried, other, other)
    }
  }
}

// Of two runs, one that begins no higher and draws no less has no fewer short months.
proof fn compare_runs(study: Study, a: Dam, b: Dam, a_draw: Volume, b_draw: Volume) {
  require a.capacity == b.capacity
  claim if a.initial <= b.initial and a_draw >= b_draw {
    shortages(study, a, a_draw) >= shortages(study, b, b_draw)
  }

  claim if a.initial >= b.initial and a_draw <= b_draw {
    shortages(study, a, a_draw) <= shortages(study, b, b_draw)
  }

  if a.initial <= b.initial and a_draw >= b_draw {
    more_water_never_hurts(study, a, b, a_draw, b_draw, study.months.size)
  }

  if a.initial >= b.initial and a_draw <= b_draw {
    more_water_never_hurts(study, b, a, b_draw, a_draw, study.months.size)
  }
}

proof fn initial_is_high_enough(study: Study, dam: Dam, allowed: Size) {
  claim is_high_enough(dam.initial, study, dam, allowed)

  prove every draw in 0..=max_volume {
    shortages(study, dam, draw) <= most_shortages(study, dam, draw)
  } by {
    compare_runs(study, lowest_run(study, dam, draw), dam, draw, draw)
  }
}
