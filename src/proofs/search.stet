part of search

import ../balance { Balance }
import ../demand { more_draw_asks_more }
import ../evaporation { more_leaves_more }

// A larger draw never leaves more in storage, and never has fewer short months. That's what lets a
// binary search find the largest draw.
proof fn drawing_more_never_helps(study: Study, dam: Dam, less: Volume, more: Volume, count: Int) {
  require less <= more, 0 <= count <= study.months.size
  claim study.storage_after(dam, more, count) <= study.storage_after(dam, less, count)
  claim shortages_in(study, dam, less, count) <= shortages_in(study, dam, more, count)

  if count > 0 {
    drawing_more_never_helps(study, dam, less, more, count - 1)

    spec month = study.months[count - 1]
    spec lower = study.storage_after(dam, more, count - 1)
    spec higher = study.storage_after(dam, less, count - 1)
    more_leaves_more(study.evaporation[month.calendar], lower, higher)

    // With no more water to start from, the larger draw also asks for no less.
    more_draw_asks_more(study.season, less, more, month.calendar)
  }
}

proof fn no_draw_has_no_shortage(study: Study, dam: Dam, count: Int) {
  require 0 <= count <= study.months.size
  claim shortages_in(study, dam, 0, count) == 0

  if count > 0 { no_draw_has_no_shortage(study, dam, count - 1) }
}

// The search counts the same short months that a trace shows.
pub proof fn trace_shows_shortages(study: Study, dam: Dam, draw: Volume, trace: [Balance]) {
  require trace.size <= study.months.size
  require every at, month in trace { month == study.replayed(dam, draw, at) }
  claim trace.count(month => month.supply < month.demand)
    == shortages_in(study, dam, draw, trace.size)

  if trace.size > 0 {
    trace_shows_shortages(study, dam, draw, trace[..trace.size - 1])
  }
}
