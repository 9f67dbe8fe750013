part of drought

// In a trace whose ends are joined, any months with no refill between them lie inside one drought.
pub proof fn worst_is_whole(drought: Drought, trace: [Balance], capacity: Int) {
  require are_ends_joined(trace, capacity, false), drought.is_worst_in(trace, capacity, false)
  require every at in 1..trace.size { trace[at].start == trace[at - 1].end }
  claim drought.is_whole_and_worst(trace, capacity)

  spec twice = trace + trace
  prove every first in 0..trace.size {
    every last in first..twice.size {
      if twice[first..last].all(month => month.end != capacity) {
        unmet(twice[first..=last]) <= drought.shortfall(trace)
      }
    }
  } by {
    if trace[..first].any(month => month.end == capacity) or trace[trace.size - 1].end == capacity {
      lacks_no_more(drought, trace, capacity, first, last)
    } else {
      // These months are joined to the last drought, which has them in the trace's second copy.
      prove last < trace.size
      lacks_no_more(drought, trace, capacity, first + trace.size, last + trace.size)
    }
  }
}

// Grows the months from `first` to `last` until they're a whole drought.
proof fn lacks_no_more(drought: Drought, trace: [Balance], capacity: Int, first: Int, last: Int) {
  spec twice = trace + trace

  decreases first + twice.size - last
  require are_ends_joined(trace, capacity, false), drought.is_worst_in(trace, capacity, false)
  require 0 <= first <= last < twice.size
  require every at in first..last { twice[at].end != capacity }
  require every at in trace.size - 1..first { twice[at].end != capacity }
  require trace[trace.size - 1].end == capacity or any at in 0..first { twice[at].end == capacity }

  claim unmet(twice[first..=last]) <= drought.shortfall(trace)

  if first > 0 and twice[first - 1].end != capacity {
    lacks_no_more(drought, trace, capacity, first - 1, last)
  } else if twice[last].end != capacity {
    lacks_no_more(drought, trace, capacity, first, last + 1)
  } else if twice[first..=last].find_where(month => month.supply < month.demand) is some(dry) {
    spec other = Drought {
      first_month: first,
      dry_month: index_of(first + dry, trace.size),
      last_month: index_of(last, trace.size),
      has_refilled: true,
      crosses_end: last >= trace.size,
    }

    prove other.is_in(trace, capacity, true)
  }
}
