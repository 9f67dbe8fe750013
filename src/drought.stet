// Picks the worst drought out of a storage trace.
//
// If a trace's ends are *joined*, a drought that runs off its end goes on in its first months. So
// the work here is done in *positions*, which count on through a second copy of the trace. A
// Drought is for the caller, and holds only indexes.

part proofs/drought

import ./balance { Balance }

// A spell from when the reservoir was last full until it's full again, in which it runs dry. Each
// month is an index into the record.
pub data Drought {
  // The last month to begin full before it runs dry, or else the record's first month.
  first_month: Int,
  // The first month that's short.
  dry_month: Int,
  // The month that ends full again, or else the record's last month.
  last_month: Int,
  // False if it stops only because the record does. It may then have been worse than it shows.
  has_refilled: Bool,
  // Whether it runs off the record's end, and goes on in the record's first months. Its last month
  // is then less than its first, and its dry month may be too.
  crosses_end: Bool = false,
}

// Whether the trace's last month leads back to its first, and every drought in it can refill.
pub spec fn are_ends_joined(trace: [Balance], capacity: Int, is_run_once: Bool) -> Bool {
  not is_run_once
    and trace.any(month => month.end == capacity)
    and trace[0].start == trace[trace.size - 1].end
}

// Turns the index of one of the drought's months into a position.
spec fn Drought.position_of(self, month: Int, trace: [Balance]) -> Int {
  if month < @first_month { month + trace.size } else { month }
}

// Whether a caller can index its record by the drought's months, and finds them in order.
pub spec fn Drought.fits(self, months: Int) -> Bool {
  0 <= @first_month < months
    and 0 <= @dry_month < months
    and 0 <= @last_month < months
    and if @crosses_end {
      @last_month < @first_month and (@first_month <= @dry_month or @dry_month <= @last_month)
    } else {
      @first_month <= @dry_month <= @last_month
    }
}

// Whether the drought's months are what its fields say they are.
pub spec fn Drought.is_in(self, trace: [Balance], capacity: Int, is_joined: Bool) -> Bool {
  (twice, dry, last) =
    (trace + trace, @position_of(@dry_month, trace), @position_of(@last_month, trace))
  @fits(trace.size)
    and (is_joined or not @crosses_end)
    and (if @first_month > 0 { trace[@first_month - 1].end == capacity })
    and (if @first_month == 0 and is_joined { trace[trace.size - 1].end == capacity })
    and twice[dry].supply < twice[dry].demand
    and @has_refilled == (twice[last].end == capacity)
    and (@has_refilled or (not is_joined and last == trace.size - 1))
    and (every at in @first_month..dry { twice[at].supply >= twice[at].demand })
    and (every at in @first_month..last { twice[at].end != capacity })
}

// The demand that goes unmet in these months.
spec fn unmet(months: [Balance]) -> Int { months.sum(month => max(month.demand - month.supply, 0)) }

spec fn Drought.shortfall(self, trace: [Balance]) -> Int {
  require @fits(trace.size)

  unmet((trace + trace)[@first_month..=@position_of(@last_month, trace)])
}

// Whether no drought in the trace has more unmet demand than this one, and none that begins earlier
// in the record has as much.
pub spec fn Drought.is_worst_in(self, trace: [Balance], capacity: Int, is_run_once: Bool) -> Bool {
  is_joined = are_ends_joined(trace, capacity, is_run_once)
  @is_in(trace, capacity, is_joined) and every other: Drought {
    if other.is_in(trace, capacity, is_joined) { @is_at_least_as_bad_as(other, trace) }
  }
}

spec fn Drought.is_at_least_as_bad_as(self, other: Drought, trace: [Balance]) -> Bool {
  require @fits(trace.size), other.fits(trace.size)

  (ours, theirs) = (@shortfall(trace), other.shortfall(trace))
  ours > theirs or (ours == theirs and @first_month <= other.first_month)
}

// Whether the record's ends hide nothing. The drought begins full and ends full, and no months in a
// row lack more without the reservoir filling between them, even if they go past the record's end.
pub spec fn Drought.is_whole_and_worst(self, trace: [Balance], capacity: Int) -> Bool {
  twice = trace + trace
  @fits(trace.size)
    and trace[@first_month].start == capacity
    and trace[@last_month].end == capacity
    and every first in 0..trace.size {
      every last in first..twice.size {
        if twice[first..last].all(month => month.end != capacity) {
          unmet(twice[first..=last]) <= @shortfall(trace)
        }
      }
    }
}

// The months from one refill to the next, as positions. It's a drought if it lacks anything.
data Spell {
  first: Int,
  // The first month that's short, if any is.
  dry: Int,
  last: Int,
  // A long drought's shortfalls can add up to more than an Int holds.
  shortfall: i128,
}

// Whether the spell goes on until the reservoir fills, or else until just before `end`.
spec fn Spell.is_in(self, trace: [Balance], capacity: Int, end: Int) -> Bool {
  twice = trace + trace
  0 <= @first <= @dry <= @last < end <= twice.size
    and (every at in @first..@last { twice[at].end != capacity })
    and (twice[@last].end == capacity or @last == end - 1)
    and @shortfall == unmet(twice[@first..=@last])
    and if @shortfall > 0 {
      twice[@dry].is_short() and every at in @first..@dry { not twice[at].is_short() }
    } else {
      every at in @first..=@last { not twice[at].is_short() }
    }
}

// Returns the drought in which the most demand goes unmet. Of those that tie, it's the one whose
// first month is earliest in the record.
pub fn worst_drought(trace: [Balance], capacity: Int, is_run_once: Bool) -> Drought? {
  claim (result is none) == trace.all(month => not month.is_short())
  claim if result is some(drought) { drought.is_worst_in(trace, capacity, is_run_once) }

  spec twice = trace + trace
  spec is_joined = are_ends_joined(trace, capacity, is_run_once)

  // The months that are joined to the last spell are skipped at first, and read in the second copy.
  begin = count_joined_months(trace, capacity, is_run_once)
  end = begin + trace.size

  var worst: Drought? = none, worst_shortfall: i128 = 0, first = begin
  while first < end {
    decreases end - first
    invariant first == end
      or (first < trace.size and (first == 0 or trace[first - 1].end == capacity))

    // `worst` is the worst of the droughts that begin before `first`.
    invariant if worst is some(drought) {
      drought.is_in(trace, capacity, is_joined)
        and drought.first_month < first
        and worst_shortfall == drought.shortfall(trace)
        and worst_shortfall > 0
        and every other: Drought {
          if other.is_in(trace, capacity, is_joined) and other.first_month < first {
            drought.is_at_least_as_bad_as(other, trace)
          }
        }
    } else {
      worst_shortfall == 0 and every at in begin..first { not twice[at].is_short() }
    }

    spell = read_spell(trace, capacity, first, end)
    if spell.shortfall > worst_shortfall {
      (worst, worst_shortfall) = (spell.to_drought(trace, capacity), spell.shortfall)
    }

    first = spell.last + 1
  }

  worst
}

// Returns how many of the trace's first months finish a spell that runs off its end.
fn count_joined_months(trace: [Balance], capacity: Int, is_run_once: Bool) -> Size {
  last = trace.last() else return 0
  if is_run_once or last.end != trace[0].start or last.end == capacity { return 0 }

  first_full = trace.find_where(month => month.end == capacity) else return 0
  first_full + 1
}

// Reads from the position `first` until the reservoir fills, or until `end`.
fn read_spell(trace: [Balance], capacity: Int, first: Int, end: Int) -> Spell {
  require 0 <= first < end <= 2 * trace.size
  claim result.first == first and result.is_in(trace, capacity, end)

  spec twice = trace + trace
  var dry = first, shortfall: i128 = 0, at = first
  loop {
    decreases end - at

    // A month adds less than 2^64 to the shortfall, which is why an i128 is enough.
    invariant first <= dry <= at < end and 0 <= shortfall <= at * (1 << 64)
    invariant shortfall == unmet(twice[first..at])
    invariant every i in first..at { twice[i].end != capacity }

    month = trace[index_of(at, trace.size)]
    if month.is_short() {
      if shortfall == 0 { dry = at }
      shortfall += i128(month.demand) - i128(month.supply)
    }

    if month.end == capacity or at == end - 1 { return Spell { first, dry, last: at, shortfall } }
    at += 1
  }
}

fn Spell.to_drought(self, trace: [Balance], capacity: Int) -> Drought {
  require 0 <= @first <= @dry <= @last < 2 * trace.size

  last_month = index_of(@last, trace.size)
  Drought {
    first_month: index_of(@first, trace.size),
    dry_month: index_of(@dry, trace.size),
    last_month,
    has_refilled: trace[last_month].end == capacity,
    crosses_end: @last >= trace.size,
  }
}

// Turns a position into an index, in a trace of this size.
fn index_of(position: Int, size: Size) -> Int {
  if position < size { position } else { position - size }
}
