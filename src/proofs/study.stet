part of study

import ../demand { year_covers_the_draw }

pub proof fn full_years_deliver_the_draw(study: Study, draw: Volume, trace: [Balance]) {
  require trace.size == study.months.size
  require every at, month in trace {
    month.supply <= month.demand
      and month.demand == study.season.demand(draw, study.months[at].calendar)
  }

  claim every first in 0..trace.size - 11 {
    year = trace[first..first + 12]
    if year.all(month => month.supply >= month.demand) {
      draw <= year.sum(month => month.supply) < draw + 12
    }
  } by {
    any_year_covers_the_draw(
      study.season,
      draw,
      study.months[first].calendar,
      trace[first..first + 12],
    )
  }
}

// A year has each calendar month once, whichever it begins in.
pub proof fn any_year_covers_the_draw(season: Season, draw: Volume, first: Int, year: [Balance]) {
  require 0 <= first < 12, year.size == 12
  require every at, month in year { month.supply == season.demand(draw, (first + at) % 12) }
  claim draw <= year.sum(month => month.supply) < draw + 12

  year_covers_the_draw(season, draw)
  spec demands = range_list(0, 12).map(month => season.demand(draw, month))
  prove year.map(month => month.supply) == demands[first..] + demands[..first]
  prove demands.sum() == range_list(0, 12).sum(month => season.demand(draw, month))
  prove year.map(month => month.supply).sum() == demands.sum()
}
