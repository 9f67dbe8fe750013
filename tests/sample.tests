// Targets, water years and initial volumes on the sample.

import /src/reliability { Reliability }
import /src/study { Storage }
import /src/tally { WorstYear }
import ./helpers { Site, once, percent }
import ./sample_site { dam, month, sample }

test "only the months that ask for water earn an allowance" {
  summer = Site { ..sample(2009, 2023), shares: [1, 1, 1, 0, 0, 0, 0, 0, 0, 1, 1, 1] }
  (met, draw, short_months) =
    each((90, 313_916_544, 9), (50, 592_593_444, 45), (100, 206_295_696, 0))
  entry = summer.yields([dam], [percent(met)])[0]
  expect (entry.draw, entry.short_months) == (draw, short_months)

  yearly = Reliability { ..percent(90), counts_years: true }
  expect summer.yields([dam], [yearly])[0].draw == 243_035_358
}

fn from_november(last_year: Int) -> Site {
  Site { ..sample(2009, last_year), water_year_start: 11 }
}

test "a worst year says whether it joins the record's ends" {
  joined = from_november(2017).yields([dam], [percent(98)])[0]
  expect joined.draw == 237_165_460
  expect joined.worst_year
    == WorstYear { first_month: month(2017, 11), shortfall: 27_606_780, joins_ends: true }

  inside = from_november(2023).yields([dam], [percent(98)])[0].worst_year
  expect inside?.first_month == month(2017, 11) and inside?.joins_ends == false
}

test "only a replay's last year joins the record's ends" {
  expect from_november(2017).years(dam, 237_165_460).map(year => year.joins_ends)
    == List.filled(8, false) + [true]
}

test "no year joins the ends of a record that's run once, or that begins with a water year" {
  site = each(once(from_november(2017)), Site { ..from_november(2017), water_year_start: 1 })
  expect site.years(dam, 237_165_460).all(year => not year.joins_ends)
  expect site.yields([dam], [percent(98)])[0].worst_year?.joins_ends == false
}

test "a low initial volume is only tried against the record's first months" {
  (site, low) = (sample(2009, 2023), Storage { ..dam, initial: 48_000_000 })
  expect site.yields([low], [percent(100)])[0].draw == 161_349_070

  june = month(2009, 6)
  from_june = Site { ..site, inflows: site.inflows[june..] + site.inflows[..june], first_month: 6 }
  expect from_june.yields([low], [percent(100)])[0].draw == 226_273_127
}
