// Picks the worst drought out of a storage trace.

import ./balance { Balance }

// A spell from when the reservoir was last full until it's full again, in which it runs dry. Each
// month is an index into the record.
pub data Drought {
  // The last month to begin full before it runs dry, or else the record's first month.
  first_month: Int,
  // The first month that's short.
  dry_month: Int,
  // The month that ends full again, or else the record's last month.
  last_month: Int,
  // False if the record ends during the drought, which may then have been worse than it shows.
  has_refilled: Bool,
  // Whether it runs off the record's end, and goes on in the record's first months.
  crosses_end: Bool = false,
}

// Whether the drought's months are what its fields say they are.
pub spec fn Drought.is_in(self, trace: [Balance], capacity: Int) -> Bool {
  0 <= @first_month <= @dry_month <= @last_month < trace.size
    and (@first_month == 0 or trace[@first_month - 1].end == capacity)
    and trace[@dry_month].supply < trace[@dry_month].demand
    and @has_refilled == (trace[@last_month].end == capacity)
    and (@has_refilled or @last_month == trace.size - 1)
    and (every at in @first_month..@dry_month { trace[at].supply >= trace[at].demand })
    and (every at in @first_month..@last_month { trace[at].end != capacity })
}

// The demand that goes unmet in these months.
spec fn unmet(months: [Balance]) -> Int { months.sum(month => max(month.demand - month.supply, 0)) }

// Whether no drought in the trace has more unmet demand than this one, and no earlier one has as
// much.
pub spec fn Drought.is_worst_in(self, trace: [Balance], capacity: Int) -> Bool {
  @is_in(trace, capacity) and every other: Drought {
    if other.is_in(trace, capacity) { @is_at_least_as_bad_as(other, trace) }
  }
}

spec fn Drought.is_at_least_as_bad_as(self, other: Drought, trace: [Balance]) -> Bool {
  require 0 <= @first_month <= @last_month < trace.size
  require 0 <= other.first_month <= other.last_month < trace.size

  ours = unmet(trace[@first_month..=@last_month])
  theirs = unmet(trace[other.first_month..=other.last_month])
  ours > theirs or (ours == theirs and @first_month <= other.first_month)
}

// Returns the drought in which the most demand goes unmet, or the earliest of those that tie.
pub fn worst_drought(trace: [Balance], capacity: Int) -> Drought? {
  claim (result is none) == trace.all(month => not month.is_short())
  claim if result is some(drought) { drought.is_worst_in(trace, capacity) }

  // A long drought's shortfalls can add up to more than an Int holds.
  var worst: Drought? = none, worst_shortfall: i128 = 0
  var first_month = 0, dry_month = 0, shortfall: i128 = 0
  for at, month in trace {
    // A month adds less than 2^64 to the shortfall, which is why an i128 is enough.
    invariant 0 <= first_month <= at and 0 <= shortfall <= at * (1 << 64)
    invariant at == trace.size or first_month == 0 or trace[first_month - 1].end == capacity
    invariant every i in first_month..at { trace[i].end != capacity }
    invariant shortfall == 0 or (first_month <= dry_month < at and trace[dry_month].is_short())
    invariant every i in first_month..(if shortfall == 0 { at } else { dry_month }) {
      not trace[i].is_short()
    }

    invariant if worst is some(drought) {
      drought.is_in(trace, capacity) and worst_shortfall > 0
    } else {
      worst_shortfall == 0 and every i in 0..first_month { not trace[i].is_short() }
    }

    // `worst` is the worst of the droughts that have ended.
    invariant shortfall == unmet(trace[first_month..at])
    invariant if worst is some(drought) {
      drought.last_month < first_month
        and worst_shortfall == unmet(trace[drought.first_month..=drought.last_month])
        and every other: Drought {
          if other.is_in(trace, capacity) and other.last_month < at {
            drought.is_at_least_as_bad_as(other, trace)
          }
        }
    }

    if month.is_short() {
      if shortfall == 0 { dry_month = at }
      shortfall += i128(month.demand) - i128(month.supply)
    }

    has_refilled = month.end == capacity
    if has_refilled or at == trace.size - 1 {
      if shortfall > worst_shortfall {
        worst = Drought { first_month, dry_month, last_month: at, has_refilled }
        worst_shortfall = shortfall
      }

      (first_month, shortfall) = (at + 1, 0)
    }
  }

  worst
}
