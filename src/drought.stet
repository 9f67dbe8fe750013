// Picks the worst drought out of a storage trace.

part proofs/drought

import ./balance { Balance }

// A spell from when the reservoir was last full until it's full again, in which it runs dry. Each
// month is an index into the record.
pub data Drought {
  // The last month to begin full before it runs dry, or else the record's first month.
  first_month: Int,
  // The first month that's short.
  dry_month: Int,
  // The month that ends full again, or else the record's last month.
  last_month: Int,
  // False if it stops only because the record does. It may then have been worse than it shows.
  has_refilled: Bool,
  // Whether it runs off the record's end, and goes on in the record's first months. Its last month
  // is then less than its first, and its dry month may be too.
  crosses_end: Bool = false,
}

// Whether a drought that runs off the trace's end goes on in its first months.
pub spec fn goes_round(trace: [Balance], capacity: Int, is_run_once: Bool) -> Bool {
  not is_run_once
    and trace.any(month => month.end == capacity)
    and trace[0].start == trace[trace.size - 1].end
}

// Where one of the drought's months lies, if the trace is followed by itself.
spec fn Drought.place(self, month: Int, trace: [Balance]) -> Int {
  if month < @first_month { month + trace.size } else { month }
}

// Whether a caller can index its record by the drought's months, and finds them in order.
pub spec fn Drought.fits(self, months: Int) -> Bool {
  0 <= @first_month < months
    and 0 <= @dry_month < months
    and 0 <= @last_month < months
    and if @crosses_end {
      @last_month < @first_month and (@first_month <= @dry_month or @dry_month <= @last_month)
    } else {
      @first_month <= @dry_month <= @last_month
    }
}

// Whether the drought's months are what its fields say they are.
pub spec fn Drought.is_in(self, trace: [Balance], capacity: Int, is_round: Bool) -> Bool {
  (twice, dry, last) = (trace + trace, @place(@dry_month, trace), @place(@last_month, trace))
  @fits(trace.size)
    and (is_round or not @crosses_end)
    and (if @first_month > 0 { trace[@first_month - 1].end == capacity })
    and (if @first_month == 0 and is_round { trace[trace.size - 1].end == capacity })
    and twice[dry].supply < twice[dry].demand
    and @has_refilled == (twice[last].end == capacity)
    and (@has_refilled or (not is_round and last == trace.size - 1))
    and (every at in @first_month..dry { twice[at].supply >= twice[at].demand })
    and (every at in @first_month..last { twice[at].end != capacity })
}

// The demand that goes unmet in these months.
spec fn unmet(months: [Balance]) -> Int { months.sum(month => max(month.demand - month.supply, 0)) }

spec fn Drought.shortfall(self, trace: [Balance]) -> Int {
  require @fits(trace.size)

  unmet((trace + trace)[@first_month..=@place(@last_month, trace)])
}

// Whether no drought in the trace has more unmet demand than this one, and none that begins earlier
// in the record has as much.
pub spec fn Drought.is_worst_in(self, trace: [Balance], capacity: Int, is_run_once: Bool) -> Bool {
  is_round = goes_round(trace, capacity, is_run_once)
  @is_in(trace, capacity, is_round) and every other: Drought {
    if other.is_in(trace, capacity, is_round) { @is_at_least_as_bad_as(other, trace) }
  }
}

spec fn Drought.is_at_least_as_bad_as(self, other: Drought, trace: [Balance]) -> Bool {
  require @fits(trace.size), other.fits(trace.size)

  (ours, theirs) = (@shortfall(trace), other.shortfall(trace))
  ours > theirs or (ours == theirs and @first_month <= other.first_month)
}

// Whether the record's ends hide nothing. The drought begins full and ends full, and no months in a
// row lack more without the reservoir filling between them, even if they go past the record's end.
pub spec fn Drought.is_whole_and_worst(self, trace: [Balance], capacity: Int) -> Bool {
  twice = trace + trace
  @fits(trace.size)
    and trace[@first_month].start == capacity
    and trace[@last_month].end == capacity
    and every first in 0..trace.size {
      every last in first..twice.size {
        if twice[first..last].all(month => month.end != capacity) {
          unmet(twice[first..=last]) <= @shortfall(trace)
        }
      }
    }
}

// Returns how many of the trace's first months finish a drought that runs off its end.
fn carried_over(trace: [Balance], capacity: Int, is_run_once: Bool) -> Size {
  last = trace.last() else return 0
  if is_run_once or last.end != trace[0].start or last.end == capacity { return 0 }

  first_full = trace.find_where(month => month.end == capacity) else return 0
  first_full + 1
}

// Returns the drought in which the most demand goes unmet. Of those that tie, it's the one whose
// first month is earliest in the record.
pub fn worst_drought(trace: [Balance], capacity: Int, is_run_once: Bool) -> Drought? {
  claim (result is none) == trace.all(month => not month.is_short())
  claim if result is some(drought) { drought.is_worst_in(trace, capacity, is_run_once) }

  // The months that are carried over are read last, so `at` counts on past the trace's end.
  begin = carried_over(trace, capacity, is_run_once)
  end = begin + trace.size
  spec twice = trace + trace
  spec is_round = goes_round(trace, capacity, is_run_once)

  // A long drought's shortfalls can add up to more than an Int holds.
  var worst: Drought? = none, worst_shortfall: i128 = 0
  var first_month = begin, dry_month = 0, shortfall: i128 = 0
  for at in begin..end {
    // A month adds less than 2^64 to the shortfall, which is why an i128 is enough.
    invariant begin <= first_month <= at and 0 <= shortfall <= at * (1 << 64)
    invariant if at == end { first_month == end } else { first_month < trace.size }
    invariant at == end or first_month == 0 or trace[first_month - 1].end == capacity
    invariant every i in first_month..at { twice[i].end != capacity }
    invariant shortfall == 0 or (first_month <= dry_month < at and twice[dry_month].is_short())
    invariant every i in first_month..(if shortfall == 0 { at } else { dry_month }) {
      not twice[i].is_short()
    }

    invariant if worst is some(drought) {
      drought.is_in(trace, capacity, is_round) and worst_shortfall > 0
    } else {
      worst_shortfall == 0 and every i in begin..first_month { not twice[i].is_short() }
    }

    // `worst` is the worst of the droughts that have ended.
    invariant shortfall == unmet(twice[first_month..at])
    invariant if worst is some(drought) {
      drought.first_month < first_month
        and worst_shortfall == drought.shortfall(trace)
        and every other: Drought {
          if other.is_in(trace, capacity, is_round) and other.first_month < first_month {
            drought.is_at_least_as_bad_as(other, trace)
          }
        }
    }

    month = trace[wrap(at, trace.size)]
    if month.is_short() {
      if shortfall == 0 { dry_month = at }
      shortfall += i128(month.demand) - i128(month.supply)
    }

    has_refilled = month.end == capacity
    if has_refilled or at == end - 1 {
      if shortfall > worst_shortfall {
        worst = Drought {
          first_month,
          dry_month: wrap(dry_month, trace.size),
          last_month: wrap(at, trace.size),
          has_refilled,
          crosses_end: at >= trace.size,
        }

        worst_shortfall = shortfall
      }

      (first_month, shortfall) = (at + 1, 0)
    }
  }

  worst
}

// Turns a place in the trace followed by itself into an index.
fn wrap(place: Int, size: Size) -> Int {
  if place < size { place } else { place - size }
}
