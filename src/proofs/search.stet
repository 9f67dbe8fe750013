part of search

import ../runs {
  drawing_more_never_helps, run_is_admitted, more_water_stays_admitted, next_run,
  zero_draw_is_admitted, run_points_to_lowest,
}

spec fn Starts.are_enough(self, study: Study, dam: Dam, allowed: Allowance) -> Bool {
  is_low_enough(@low, study, dam, allowed) and is_high_enough(@high, study, dam, allowed)
}

// Whether no draw that's admitted has a run that begins below `start`.
spec fn is_low_enough(start: Volume, study: Study, dam: Dam, allowed: Allowance) -> Bool {
  every draw in 0..=max_volume {
    if lowest_run_is_admitted(study, dam, draw, allowed) {
      start <= lowest_run(study, dam, draw).initial
    }
  }
}

// Whether every draw that's admitted is admitted in a run from `start`.
spec fn is_high_enough(start: Volume, study: Study, dam: Dam, allowed: Allowance) -> Bool {
  start <= dam.initial and every draw in 0..=max_volume {
    if lowest_run_is_admitted(study, dam, draw, allowed) {
      run_is_admitted(study, dam.starting_at(start), draw, allowed)
    }
  }
}

// What one run shows about its draw, and about where the search still has to look.
proof fn one_run_tells(study: Study, dam: Dam, draw: Volume, allowed: Allowance, start: Volume) {
  require start <= dam.initial

  spec tried = dam.starting_at(start)
  spec falls = next_run(study, tried, draw).initial < start
  spec is_admitted = run_is_admitted(study, tried, draw, allowed)
  claim if is_admitted and not falls { lowest_run_is_admitted(study, dam, draw, allowed) }
  claim if falls and not is_admitted { not lowest_run_is_admitted(study, dam, draw, allowed) }
  claim if not falls and not is_admitted { is_low_enough(start, study, dam, allowed) }
  claim if falls and is_admitted { is_high_enough(start, study, dam, allowed) }

  spec lowest = lowest_run(study, dam, draw)
  run_points_to_lowest(study, dam, draw, start)
  compare_runs(study, lowest, tried, draw, draw, allowed)
  prove every other in 0..=max_volume {
    if lowest_run_is_admitted(study, dam, other, allowed) {
      (if not falls and not is_admitted { start <= lowest_run(study, dam, other).initial })
        and (if falls and is_admitted { run_is_admitted(study, tried, other, allowed) })
    }
  } by {
    if other <= draw {
      drawing_more_never_helps(study, dam, other, draw, allowed)
      compare_runs(study, tried, tried, draw, other, allowed)
    } else {
      drawing_more_never_helps(study, dam, draw, other, allowed)
      compare_runs(study, lowest_run(study, dam, other), tried, other, draw, allowed)
      compare_runs(study, lowest_run(study, dam, other), tried, other, other, allowed)
    }
  }
}

// Of two runs, one that begins no lower and draws no more is within any allowance that the other
// is.
proof fn compare_runs(
  study: Study,
  a: Dam,
  b: Dam,
  a_draw: Volume,
  b_draw: Volume,
  allowed: Allowance,
) {
  require a.capacity == b.capacity
  claim if a.initial <= b.initial
      and a_draw >= b_draw
      and run_is_admitted(study, a, a_draw, allowed) {
    run_is_admitted(study, b, b_draw, allowed)
  }

  claim if a.initial >= b.initial
      and a_draw <= b_draw
      and run_is_admitted(study, b, b_draw, allowed) {
    run_is_admitted(study, a, a_draw, allowed)
  }

  if a.initial <= b.initial and a_draw >= b_draw {
    more_water_stays_admitted(study, a, b, a_draw, b_draw, allowed)
  }

  if a.initial >= b.initial and a_draw <= b_draw {
    more_water_stays_admitted(study, b, a, b_draw, a_draw, allowed)
  }
}

proof fn initial_is_high_enough(study: Study, dam: Dam, allowed: Allowance) {
  claim is_high_enough(dam.initial, study, dam, allowed)

  prove every draw in 0..=max_volume {
    if lowest_run_is_admitted(study, dam, draw, allowed) {
      run_is_admitted(study, dam, draw, allowed)
    }
  } by {
    compare_runs(study, lowest_run(study, dam, draw), dam, draw, draw, allowed)
  }
}
