// Turns a reliability target into the number of months that may be short.

// The demand has to be met in full in at least `met` out of every `out_of` months, over the whole
// record. So 98 out of 100 is 98%, and 1 out of 1 allows no shortage.
pub data Reliability { met: Int, out_of: Int }

pub fn Reliability.is_valid(self) -> Bool { 0 < @met <= @out_of }

pub spec fn Reliability.is_met(self, short_months: Int, months: Int) -> Bool {
  (months - short_months) * @out_of >= months * @met
}

// Returns the most months that may be short, in a record of this many.
pub fn Reliability.allowed_shortages(self, months: Size) -> Size {
  require @is_valid()
  claim every short_months in 0..=months {
    @is_met(short_months, months) == (short_months <= result)
  }

  months.mul_div(@out_of - @met, @out_of, :floor) else never
}
