// Works out where each water year begins in a record. This needs only the calendar.

import ./refusal { Refusal }
import ./units { CalendarMonth }

// Where a record's water years lie. They're numbered from 0, in the order that they're listed.
pub type Years {
  // The number of months in the record.
  pub readonly months: Size,
  // Where the first listed year would begin if the record had no ends. It's negative if that's a
  // part-year. If it's positive, the months before it are the record's *opening*, which completes
  // the last year.
  pub readonly origin: Int,
  pub readonly count: Size,
  // How many of them have twelve months.
  pub readonly whole_count: Size,
}
  claim -12 < @origin < 12 and @count > 0 and @months > 0
  claim @origin + 12 * (@count - 1) < @months <= @origin + 12 * @count
  claim @origin <= 0 or @months == 12 * @count

// Whether these are the years of a record that has `lead` months before a water year first begins.
pub spec fn Years.are_for(self, months: Int, lead: Int, is_run_once: Bool) -> Bool {
  @months == months
    and @origin == (if is_run_once and lead > 0 { lead - 12 } else { lead })
    and @whole_count == (if is_run_once { max(months - lead, 0) } else { months }) / 12
}

pub fn Years.new(months: Size, lead: CalendarMonth, is_run_once: Bool) -> Years {
  require months > 0, is_run_once or months % 12 == 0
  claim result.are_for(months, lead, is_run_once)

  if not is_run_once {
    return Years { months, origin: lead, count: months / 12, whole_count: months / 12 }
  }

  origin = if lead > 0 { lead - 12 } else { 0 }
  count = (months - origin).ceil_div(12)
  Years { months, origin, count, whole_count: max(months - lead, 0) / 12 }
}

// Returns the index of a year's first month. The year after the last begins at the record's end.
pub fn Years.first_month(self, year: Size) -> Size {
  require year <= @count

  (@origin + 12 * year).clamp(0, @months)
}

// Checks the month that the caller named to begin a water year, where January is 1.
pub fn read_year_start(named: Int?, record_start: CalendarMonth) -> CalendarMonth fails Refusal {
  claim succeeds == is_valid_year_start(named)
  claim if succeeds {
    result == if named is some(month) { month - 1 } else { record_start }
  }

  claim if fails refusal { refusal is :bad_water_year }

  month = named else return record_start
  if not 1 <= month <= 12 { fail :bad_water_year }
  month - 1
}

pub spec fn is_valid_year_start(named: Int?) -> Bool {
  if named is some(month) { 1 <= month <= 12 } else { true }
}
