part of target_rule

import ../runs { short_months_before_month }

// A run keeps a count of months just when enough of those that asked for water got it all. This
// reads only the trace, so a month in which nothing was wanted can't pass for one that was served.
pub proof fn only_months_that_ask_count(study: Study, dam: Dam, draw: Volume, target: Reliability) {
  require not target.counts_years, draw > 0

  spec trace = study.trace(dam, draw)
  spec asked = trace.count(month => month.demand > 0)
  spec served = trace.count(month => month.demand > 0 and month.supply == month.demand)
  claim run_keeps_count(study, dam, draw, target) == (served * target.out_of >= asked * target.met)

  months_with_shares_ask(study, dam, draw, study.months.size)
}

// Each of the first `count` months asks for water just if it has a share, and then is either served
// or short.
proof fn months_with_shares_ask(study: Study, dam: Dam, draw: Volume, count: Int) {
  require draw > 0, 0 <= count <= study.months.size

  spec trace = study.trace(dam, draw)[..count]
  spec asked = trace.count(month => month.demand > 0)
  claim asked == study.months[..count].count(month => study.season.shares[month.calendar] > 0)
  claim trace.count(month => month.demand > 0 and month.supply == month.demand)
    == asked - short_months_before_month(study, dam, draw, count)

  if count > 0 { months_with_shares_ask(study, dam, draw, count - 1) }
}
