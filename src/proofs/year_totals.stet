part of year_totals

import ../study { any_year_covers_the_draw }

// The years that are run are the calendar's, and each holds the trace's months from its first on.
pub proof fn years_follow_the_calendar(study: Study, dam: Dam, draw: Volume, years: [WaterYear]) {
  require years.size == study.years.count
  require every at, year in years { year.is_of(study, dam, draw, at) }

  spec trace = study.trace(dam, draw)
  claim are_end_to_end(years, study)
  claim every year in years { year.fits_the_calendar(study) } by {
    prove every at in 0..years.size { years[at].fits_the_calendar(study) } by {
      year_fits(study, dam, draw, at, years[at])
    }
  }

  claim every year in years {
    year.adds_up((trace + trace)[year.first_month..year.first_month + year.months])
  }

  claim years.count(year => year.months == 12) == study.years.whole_count by {
    whole_years_are_counted(study, dam, draw, years)
  }
}

proof fn year_fits(study: Study, dam: Dam, draw: Volume, at: Int, year: WaterYear) {
  require year.is_of(study, dam, draw, at)

  spec trace = study.trace(dam, draw)
  claim year.fits_the_calendar(study)
  claim months_of(study, dam, draw, at)
    == (trace + trace)[year.first_month..year.first_month + year.months]
}

proof fn whole_years_are_counted(study: Study, dam: Dam, draw: Volume, years: [WaterYear]) {
  require every at, year in years { year.is_of(study, dam, draw, at) }
  require years.size <= study.years.count

  spec before_whole = Int(study.years.origin < 0)
  claim years.count(year => year.months == 12)
    == min(max(years.size - before_whole, 0), study.years.whole_count)

  if years.size > 0 {
    whole_years_are_counted(study, dam, draw, years[..years.size - 1])
  }
}

// The first years hold the months from the first year on, and the last adds the opening.
pub proof fn years_add_up_to_the_trace(study: Study, dam: Dam, draw: Volume, years: [WaterYear]) {
  require years.size <= study.years.count
  require every at, year in years { year.is_of(study, dam, draw, at) }

  spec first = if years.size == study.years.count { 0 } else { study.years.first_month(0) }
  claim have_same_totals(years, study.trace(dam, draw)[first..study.years.first_month(years.size)])

  if years.size > 0 {
    spec last = years.size - 1
    years_add_up_to_the_trace(study, dam, draw, years[..last])
    prove years[last].adds_up(months_of(study, dam, draw, last))
  }
}

pub proof fn whole_years_deliver_the_draw(
  study: Study,
  dam: Dam,
  draw: Volume,
  years: [WaterYear],
) {
  require every at, year in years { year.is_of(study, dam, draw, at) }
  claim every at, year in years {
    if year.months == 12 and year.short_months == 0 { draw <= year.supply < draw + 12 }
  } by {
    whole_year_delivers_the_draw(study, dam, draw, at, year)
  }
}

// The last year too has each calendar month once, even if it goes past the record's end.
proof fn whole_year_delivers_the_draw(
  study: Study,
  dam: Dam,
  draw: Volume,
  at: Int,
  year: WaterYear,
) {
  require year.is_of(study, dam, draw, at)
  claim if year.months == 12 and year.short_months == 0 { draw <= year.supply < draw + 12 }

  if year.months == 12 and year.short_months == 0 {
    spec months = months_of(study, dam, draw, at)
    spec first = study.months[year.first_month].calendar
    prove every month in months { month.supply == month.demand }
    prove every i, month in months { month.demand == study.season.demand(draw, (first + i) % 12) }
    any_year_covers_the_draw(study.season, draw, first, months)
  }
}
