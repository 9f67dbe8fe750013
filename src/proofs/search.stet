part of search

import ../demand { more_draw_asks_more }
import ../evaporation { more_leaves_more }

// A larger draw never leaves more in storage, and never has fewer short months. That's what lets a
// binary search find the largest draw.
proof fn drawing_more_never_helps(study: Study, dam: Dam, less: Volume, more: Volume, count: Int) {
  require less <= more, 0 <= count <= study.months.size
  claim study.storage_after(dam, more, count) <= study.storage_after(dam, less, count)
  claim shortages_in(study, dam, less, count) <= shortages_in(study, dam, more, count)

  if count > 0 {
    drawing_more_never_helps(study, dam, less, more, count - 1)

    spec month = study.months[count - 1]
    spec lower = study.storage_after(dam, more, count - 1)
    spec higher = study.storage_after(dam, less, count - 1)
    more_leaves_more(study.evaporation[month.calendar], lower, higher)
    more_draw_asks_more(study.season, less, more, month.calendar)
  }
}

proof fn shortages_accumulate(study: Study, dam: Dam, draw: Volume, earlier: Int, later: Int) {
  require 0 <= earlier <= later <= study.months.size
  claim shortages_in(study, dam, draw, earlier) <= shortages_in(study, dam, draw, later)

  if earlier < later { shortages_accumulate(study, dam, draw, earlier, later - 1) }
}

proof fn no_draw_has_no_shortage(study: Study, dam: Dam, count: Int) {
  require 0 <= count <= study.months.size
  claim shortages_in(study, dam, 0, count) == 0

  if count > 0 { no_draw_has_no_shortage(study, dam, count - 1) }
}
