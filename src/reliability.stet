// Turns a reliability target into the shortages that a run may have, and rounds its yield.

import ./study { Study }
import ./tally { Tally }
import ./units { Volume, max_volume }

// The demand has to be met in full in at least `met` out of every `out_of` months or water years,
// over the whole record. So 98 out of 100 is 98%, and 1 out of 1 allows no shortage. A target that
// counts months counts only those whose share is above 0.
pub data Reliability {
  met: Int,
  out_of: Int,
  // Whether it counts water years, and not months. A part-year can use up the allowance of short
  // years, but only whole years add to it.
  counts_years: Bool = false,
  // The greatest shortfall that any water year may have, from 0 to max_volume. If there's none,
  // only the count matters.
  limit: Int? = none,
  // The yield is also given rounded down to a multiple of this, which is from 1 to max_volume.
  step: Int? = none,
}

pub fn Reliability.is_valid(self) -> Bool {
  claim result == @is_in_range()

  if @limit is some(limit) and not 0 <= limit <= max_volume { return false }
  if @step is some(step) and not 1 <= step <= max_volume { return false }
  0 < @met <= @out_of
}

pub spec fn Reliability.is_in_range(self) -> Bool {
  0 < @met <= @out_of
    and (if @limit is some(limit) { 0 <= limit <= max_volume })
    and (if @step is some(step) { 1 <= step <= max_volume })
}

// This rounds down even if the multiple above is nearer, since any draw above a yield misses its
// target.
pub fn Reliability.round(self, draw: Volume) -> Volume {
  require @is_valid()

  step = @step else return draw
  draw - draw % step
}

// Whether enough of this many months, or years, are left when `short` of them are short.
pub spec fn Reliability.count_is_kept(self, short: Int, periods: Int) -> Bool {
  (periods - short) * @out_of >= periods * @met
}

// Returns the most months or years that may be short, in a record of this many.
pub fn Reliability.allowed_short_periods(self, periods: Size) -> Size {
  require @is_valid()
  claim every short: Size { @count_is_kept(short, periods) == (short <= result) }

  periods.mul_div(@out_of - @met, @out_of, :floor) else never
}

// What a target allows in each run of one record. A period is a month, or a water year if the
// target counts years. target_rule.stet says how an allowance stands in for its target.
pub data Allowance { short_periods: Size, counts_years: Bool = false, limit: Volume? = none }

pub fn Reliability.allowance(self, study: Study) -> Allowance {
  require @is_valid()

  periods = if @counts_years { study.years.whole_count } else { study.asking_months }
  Allowance {
    short_periods: @allowed_short_periods(periods),
    counts_years: @counts_years,
    limit: @limit.map(limit => Volume(limit)),
  }
}

pub fn Allowance.admits(self, tally: Tally) -> Bool {
  @admits_count(tally) and @admits_shortfall(tally)
}

pub fn Allowance.admits_count(self, tally: Tally) -> Bool {
  (if @counts_years { tally.short_years } else { tally.short_months }) <= @short_periods
}

pub fn Allowance.admits_shortfall(self, tally: Tally) -> Bool {
  limit = @limit else return true
  tally.worst_shortfall() <= limit
}
