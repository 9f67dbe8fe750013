// Follows a record that repeats from one run to the next.

import ./study { Dam, Study }
import ./units { Volume }

// A number of runs, which unlike an Int in code has no limit.
pub spec data Runs { count: Int }

// The dam as the next run begins. A record that's run once never gets beyond its first.
pub spec fn next_run(study: Study, dam: Dam, draw: Volume) -> Dam {
  if study.is_run_once { return dam }
  Dam { ..dam, initial: study.storage_after(dam, draw, study.months.size) }
}

// The dam as a run begins, when `count` others have gone before it.
pub spec fn run_after(study: Study, dam: Dam, draw: Volume, count: Int) -> Dam {
  claim result.capacity == dam.capacity

  if count <= 0 {
    dam
  } else {
    next_run(study, run_after(study, dam, draw, count - 1), draw)
  }
}

// The dam as its lowest run begins. Once the runs have stopped falling, they never fall again.
pub spec fn lowest_run(study: Study, dam: Dam, draw: Volume) -> Dam {
  decreases dam.initial
  claim result.capacity == dam.capacity and result.initial <= dam.initial

  next = next_run(study, dam, draw)
  if next.initial < dam.initial { lowest_run(study, next, draw) } else { dam }
}
