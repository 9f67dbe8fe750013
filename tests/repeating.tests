// Records that repeat, with answers that were worked out by hand.

import /src/balance { Balance }
import /src/reliability { Reliability }
import /src/study { Storage }
import /src/units { max_volume }
import ./helpers { Site, full, once, percent, vast_lake, wet_winter }

fn start_and_end(trace: [Balance]) -> (Int, Int) { (trace[0].start, trace[trace.size - 1].end) }

test "a record that repeats has to be whole years, from any month" {
  (size, first_month) = (each(1..=37), each(1, 7, 12))
  site = Site { inflows: List.filled(size, 5), first_month, is_run_once: false }
  if size is 12 | 24 | 36 {
    expect site.study().months.size == size
  } else {
    expect site.study() fails :partial_year
  }
}

test "a dry spell that crosses the record's end has to be got through in one go" {
  expect wet_winter.yields([full(120)], [percent(100)])[0].draw == 240
  expect once(wet_winter).yields([full(120)], [percent(100)])[0].draw == 480
}

test "a trace shows the lowest run" {
  expect start_and_end(wet_winter.trace(full(120), 240)) == (60, 60)

  too_much = wet_winter.trace(full(120), 241)
  expect too_much[0].start == 57
  expect (too_much[2].supply, too_much[2].demand) == (15, 21)
}

test "an entry's short months are those of the lowest run" {
  entry = wet_winter.yields([full(120)], [Reliability { met: 11, out_of: 12 }])[0]
  expect (entry.draw, entry.short_months) == (288, 1)
}

test "the first run may be the lowest" {
  low = Storage { capacity: 120, initial: 30 }
  expect wet_winter.yields([low], [percent(100)])[0].draw == 120
  expect start_and_end(wet_winter.trace(low, 120)) == (30, 90)
}

test "a storage that would take trillions of runs to drain promises only the inflow" {
  site = Site { inflows: List.filled(12, 10), areas: vast_lake, is_run_once: false }
  expect site.yields([full(max_volume)], [percent(100)])[0].draw == 120
  expect site.trace(full(max_volume), 120)[0].start == max_volume

  drained = site.trace(full(max_volume), 121)
  expect drained.all(month => (month.start, month.supply, month.demand) == (0, 10, 11))
}

test "a long record drains the largest storage too" {
  site = Site { inflows: List.filled(12 * 1000, 10), areas: vast_lake, is_run_once: false }
  table = site.yields([full(max_volume)], [percent(100), percent(90)])
  expect table.map(entry => (entry.draw, entry.short_months)) == [(120, 0), (120, 0)]
}

test "a lake shrinks until its evaporation takes just what's spare" {
  site = Site { inflows: List.filled(12, 50), evaporation: [100; 12], is_run_once: false }
  expect site.yields([full(1000)], [percent(100)])[0].draw == 600

  // Any storage from 391 to 400 would hold steady, but the runs never get below 400.
  for month in site.trace(full(1000), 120) {
    expect (month.start, month.supply, month.evaporation, month.end) == (400, 10, 40, 400)
  }
}
