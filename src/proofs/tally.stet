part of tally

import ../balance { Balance }

// A year lacks something just when one of its months is short.
pub proof fn short_years_lack(study: Study, dam: Dam, draw: Volume, year: Int) {
  claim year_shortfall(study, dam, draw, year) >= 0
  claim (year_shortfall(study, dam, draw, year) > 0)
    == (short_months_in_year(study, dam, draw, year) > 0)

  if 0 <= year < study.years.count {
    spec months = months_of(study, dam, draw, year)
    short_months_lack(months)
  }
}

pub proof fn short_months_lack(months: [Balance]) {
  require every month in months { month.supply <= month.demand }

  spec shortfall = months.sum(month => month.demand - month.supply)
  claim shortfall == months.sum(month => month.demand) - months.sum(month => month.supply)
  claim shortfall >= 0
    and (shortfall > 0) == (months.count(month => month.supply < month.demand) > 0)

  if months.size > 0 { short_months_lack(months[..months.size - 1]) }
}

// A year's totals show its shortfall and its short months.
pub proof fn totals_show_shortages(study: Study, dam: Dam, draw: Volume, at: Int, year: WaterYear) {
  require year.is_of(study, dam, draw, at)
  claim year.demand - year.supply == year_shortfall(study, dam, draw, at)
  claim year.short_months == short_months_in_year(study, dam, draw, at)
}

// Adding the next year to a run's tally keeps it true.
pub proof fn tally_grows(
  study: Study,
  dam: Dam,
  draw: Volume,
  at: Int,
  year: WaterYear,
  before: Tally,
  after: Tally,
) {
  require year.is_of(study, dam, draw, at), before.is_of(study, dam, draw, at)
  require after.short_months == before.short_months + year.short_months
  require after.short_years == before.short_years + Int(year.short_months > 0)
  require if year.demand - year.supply > before.worst_shortfall() {
    after.worst_year is some(worst)
      and worst.first_month == year.first_month
      and worst.shortfall == year.demand - year.supply
      and worst.joins_ends == year.joins_ends
  } else {
    after.worst_year == before.worst_year
  }

  claim after.is_of(study, dam, draw, at + 1)

  totals_show_shortages(study, dam, draw, at, year)
  short_years_lack(study, dam, draw, at)
}

pub proof fn worst_year_is_short(study: Study, dam: Dam, draw: Volume, worst_year: WorstYear?) {
  require is_worst_year(worst_year, study, dam, draw, study.years.count)
  claim (worst_year is none) == (short_years_before_year(study, dam, draw, study.years.count) == 0)

  prove every year in 0..study.years.count {
    (year_shortfall(study, dam, draw, year) > 0)
      == (short_months_in_year(study, dam, draw, year) > 0)
  } by {
    short_years_lack(study, dam, draw, year)
  }
}
