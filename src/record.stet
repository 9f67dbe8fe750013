// Checks a sequence of monthly inflows.

import ./refusal { Refusal }
import ./units { CalendarMonth, Volume, max_volume }

// One entry of an inflow record.
pub data Inflow {
  year: Int,
  // January is 1.
  month: Int,
  // The cubic metres that arrived in the month.
  volume: Int,
}

// An entry that has been checked.
pub data Month { calendar: CalendarMonth, inflow: Volume }

// Whether the record has a reading for each month from its first to its last, once and in order.
pub spec fn is_complete(record: [Inflow]) -> Bool {
  record.size > 0 and every at, entry in record {
    1 <= entry.month <= 12
      and 0 <= entry.volume <= max_volume
      and entry.year * 12 + entry.month == record[0].year * 12 + record[0].month + at
  }
}

// Whether `months` holds just what the record says.
pub spec fn is_copy_of(months: [Month], record: [Inflow]) -> Bool {
  months.size == record.size and every at, month in months {
    month.inflow == record[at].volume and month.calendar == record[at].month - 1
  }
}

// Whether the refusal names the record's first bad entry, and something that's wrong with it.
pub spec fn is_record_fault(refusal: Refusal, record: [Inflow]) -> Bool {
  match refusal {
    :empty_record => record.size == 0
    :bad_month(at) => is_complete_before(record, at) and not 1 <= record[at].month <= 12
    :missing_month(at) => is_complete_before(record, at)
      and record[at].year * 12 + record[at].month != record[0].year * 12 + record[0].month + at
    :bad_inflow(at) => is_complete_before(record, at) and not 0 <= record[at].volume <= max_volume
    else => false
  }
}

// Whether `at` is an entry of the record, and there's nothing wrong before it.
spec fn is_complete_before(record: [Inflow], at: Int) -> Bool {
  0 <= at < record.size and (at == 0 or is_complete(record[..at]))
}

pub fn read_record(record: [Inflow]) -> List<Month> fails Refusal {
  claim succeeds == is_complete(record)
  claim if succeeds { is_copy_of(result, record) }
  claim if fails refusal { is_record_fault(refusal, record) }

  if record.is_empty() { fail :empty_record }

  var months = List<Month>()
  for at, entry in record {
    if not 1 <= entry.month <= 12 { fail :bad_month(at) }
    if at > 0 and not entry.follows(record[at - 1]) { fail :missing_month(at) }
    inflow = Volume.of(entry.volume) else fail :bad_inflow(at)
    months.push(Month { calendar: entry.month - 1, inflow })
  }

  months
}

fn Inflow.follows(self, previous: Inflow) -> Bool {
  if @month == 1 {
    previous.month == 12 and previous.year.checked_add(1) == @year
  } else {
    previous.year == @year and previous.month.checked_add(1) == @month
  }
}
