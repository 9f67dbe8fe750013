// Follows a record that repeats from one run to the next.

import ./study { Dam, Study }
import ./units { Volume }

// A number of runs, which unlike an Int in code has no limit.
pub spec data Runs { count: Int }

// The dam as the next run begins. A record that's run once never gets beyond its first.
pub spec fn next_run(study: Study, dam: Dam, draw: Volume) -> Dam {
  if study.is_run_once { return dam }
  dam.starting_at(study.storage_after(dam, draw, study.months.size))
}

// The dam as a run begins, when `count` others have gone before it.
pub spec fn run_after(study: Study, dam: Dam, draw: Volume, count: Int) -> Dam {
  claim result.capacity == dam.capacity

  if count <= 0 {
    dam
  } else {
    next_run(study, run_after(study, dam, draw, count - 1), draw)
  }
}

// The dam as its lowest run begins. Once the runs have stopped falling, they never fall again.
pub spec fn lowest_run(study: Study, dam: Dam, draw: Volume) -> Dam {
  decreases dam.initial
  claim result.capacity == dam.capacity and result.initial <= dam.initial

  next = next_run(study, dam, draw)
  if next.initial < dam.initial { lowest_run(study, next, draw) } else { dam }
}

// Finds the lowest run without going through the runs before it, of which there may be trillions.
//
// A run that begins with more water ends with no less, but gains no more. So the runs that fall are
// just those that begin above some level, and the lowest run begins at that level or at the initial
// volume, whichever is less.
pub fn find_lowest_run(study: Study, dam: Dam, draw: Volume) -> Dam {
  claim result == lowest_run(study, dam, draw)

  if study.is_run_once { return dam }

  var low: Volume = 0, high = dam.initial, start = dam.initial
  while low < high {
    // A run ends nearer that level than it began. If it spills or runs dry, it often ends right
    // there, so an ordinary record takes only a pass or two.
    end = storage_at_end(study, dam.starting_at(start), draw)
    if end < start { high = end } else { low = min(end, high) }

    start = (low + high + 1) / 2
  }

  dam.starting_at(low)
}

fn storage_at_end(study: Study, dam: Dam, draw: Volume) -> Volume {
  claim result == study.storage_after(dam, draw, study.months.size)

  var storage = dam.initial
  for at, month in study.months {
    invariant storage == study.storage_after(dam, draw, at)

    storage = study.run_month(dam, draw, month, storage).end
  }

  storage
}
