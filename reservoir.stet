// Finds how much water a reservoir can promise each year.

// A panic would abort the planners' program, so each bad number has to become a Refusal.
must not panic

import ./src/balance { Balance }
import ./src/refusal { Refusal }
import ./src/reliability { Reliability }
import ./src/runs {
  Runs, find_lowest_run, lowest_run, lowest_run_holds, lowest_run_is_lowest, run_after,
  short_months_in_run, trace_shows_short_months,
}
import ./src/search { largest_draw }
import ./src/study { Dam, Storage, Study, full_years_deliver_the_draw }
import ./src/units { Volume, max_volume }
import ./src/year_totals {
  WaterYear, are_end_to_end, have_same_totals, replay_years, whole_years_deliver_the_draw,
  years_add_up_to_the_trace, years_follow_the_calendar,
}
import ./src/yield_rule { is_consistent }
import ./src/yield_table { can_tabulate, is_table, is_table_fault, tabulate }
import ./src/yields { Yield }

// Finds the yield of each storage at each target. `table` needs one entry for each pair, and gets
// that of storages[s] and targets[t] at index s * targets.size + t.
export fn fill_yield_table(
  study: Study,
  storages: [Storage],
  targets: [Reliability],
  edit table: [Yield],
) fails Refusal {
  claim terminates
  claim succeeds
    == (table.size == storages.size * targets.size and can_tabulate(study, storages, targets))
  claim if fails { table == old table }
  claim if succeeds { is_table(table, study, storages, targets) }

  // Unless the record is run once, what's promised in full is no more than the river brings.
  claim if succeeds and not study.is_run_once {
    every entry in table {
      if entry.short_months == 0 {
        entry.draw * (study.months.size / 12) <= study.months.sum(month => month.inflow)
      }
    }
  }

  // A caller can index its record by any month that an entry names, and always has a reason for the
  // yield.
  claim if succeeds { table.all(entry => is_consistent(entry, study)) }

  claim if fails refusal {
    match refusal {
      :wrong_size => table.size != storages.size * targets.size
      else => is_table_fault(refusal, study, storages, targets)
    }
  }

  // A sweep can take minutes, so none of it is done for arguments that will be refused.
  claim before largest_draw(_, _, _) {
    (old table).size == storages.size * targets.size
      and storages.all(storage => study.allows(storage))
      and targets.all(target => target.is_in_range())
  }

  if storages.size.checked_mul(targets.size) != table.size { fail :wrong_size }

  // The caller's table isn't touched until every yield has been found.
  table.copy_from(tabulate(study, storages, targets))
}

// The dam as the run that a trace shows begins.
spec fn shown_run(study: Study, storage: Storage, draw: Volume) -> Dam {
  require study.allows(storage)

  lowest_run(study, study.dam_for(storage), draw)
}

// Replays the record while `draw` cubic metres are asked for each year. `trace` needs one entry for
// each month of the record. If the record repeats, it gets the run that begins with the least
// storage, which may be less than the initial volume.
export fn fill_trace(study: Study, storage: Storage, draw: Int, edit trace: [Balance])
    fails Refusal {
  claim succeeds
    == (study.allows(storage) and 0 <= draw <= max_volume and trace.size == study.months.size)
  claim if fails { trace == old trace }
  claim if fails refusal {
    match refusal {
      :bad_draw => not 0 <= draw <= max_volume
      :wrong_size => trace.size != study.months.size
      else => study.is_storage_fault(refusal, storage, 0)
    }
  }

  // Each month balances, and starts where the one before it ended.
  claim if succeeds {
    every at, month in trace {
      month.is_sound(storage.capacity)
        and month.wastes_nothing(storage.capacity)
        and (at == 0 or month.start == trace[at - 1].end)
        and month.inflow == study.months[at].inflow
        and month.demand == study.season.demand(draw, study.months[at].calendar)
        and month.evaporation == min(
          study.evaporation[study.months[at].calendar].loss(month.start),
          month.start + month.inflow,
        )
    }
  }

  // The trace is a run that really happens, and no run begins lower.
  claim if succeeds {
    any runs: Runs {
      trace[0].start == run_after(study, study.dam_for(storage), draw, runs.count).initial
    }
  }

  claim if succeeds {
    every runs: Runs {
      trace[0].start <= run_after(study, study.dam_for(storage), draw, runs.count).initial
    }
  }

  // One run begins with the initial volume. A record that repeats gives back what it takes out.
  claim if succeeds {
    if study.is_run_once {
      trace[0].start == storage.initial
    } else {
      trace[0].start <= trace[trace.size - 1].end
    }
  }

  // Any twelve months in a row with no shortage deliver the draw, and less than 12 more.
  claim if succeeds {
    every first in 0..trace.size - 11 {
      year = trace[first..first + 12]
      if year.all(month => month.supply >= month.demand) {
        draw <= year.sum(month => month.supply) < draw + 12
      }
    }
  }

  // This is the trace that a yield's drought is picked from.
  claim if succeeds { trace == study.trace(shown_run(study, storage, draw), draw) }

  // These are the short months that a yield's target is judged by.
  claim if succeeds {
    trace.count(month => month.supply < month.demand)
      == short_months_in_run(study, shown_run(study, storage, draw), draw)
  }

  dam = study.read_storage(storage, 0)
  checked_draw = Volume.of(draw) else fail :bad_draw
  if trace.size != study.months.size { fail :wrong_size }

  lowest = find_lowest_run(study, dam, checked_draw)
  study.replay(lowest, checked_draw, edit trace)

  // The trace and the search step through the same months, so they count the same shortages.
  proof trace_shows_short_months(study, lowest, checked_draw, trace)
  proof full_years_deliver_the_draw(study, checked_draw, trace)
  proof lowest_run_holds(study, dam, checked_draw)
  proof lowest_run_is_lowest(study, dam, checked_draw)
}

// Returns how many water years the record has, including any part-years.
export fn count_water_years(study: Study) -> Int { study.years.count }

// Replays the same run as fill_trace, and adds it up by water year. `years` needs count_water_years
// entries, and gets them in the order of their first months.
export fn fill_water_years(study: Study, storage: Storage, draw: Int, edit years: [WaterYear])
    fails Refusal {
  claim succeeds
    == (study.allows(storage)
      and 0 <= draw <= max_volume
      and years.size == count_water_years(study))
  claim if fails { years == old years }
  claim if fails refusal {
    match refusal {
      :bad_draw => not 0 <= draw <= max_volume
      :wrong_size => years.size != count_water_years(study)
      else => study.is_storage_fault(refusal, storage, 0)
    }
  }

  // The years are the calendar's, and every month is in exactly one of them.
  claim if succeeds {
    are_end_to_end(years, study) and every year in years { year.fits_the_calendar(study) }
  }

  // Each adds up its own months of the trace, and together they add up all of it.
  claim if succeeds {
    trace = study.trace(shown_run(study, storage, draw), draw)
    have_same_totals(years, trace) and every year in years {
      year.adds_up((trace + trace)[year.first_month..year.first_month + year.months])
    }
  }

  // A whole year with no shortage delivers the draw, and less than 12 more.
  claim if succeeds {
    every year in years {
      if year.months == 12 and year.short_months == 0 { draw <= year.supply < draw + 12 }
    }
  }

  // These are the whole years that a target's allowance is a part of.
  claim if succeeds {
    years.count(year => year.months == 12) == study.years.whole_count
  }

  // These are the years that a yield's target is judged by.
  claim if succeeds {
    every at, year in years { year.is_of(study, shown_run(study, storage, draw), draw, at) }
  }

  dam = study.read_storage(storage, 0)
  checked_draw = Volume.of(draw) else fail :bad_draw
  if years.size != study.years.count { fail :wrong_size }

  lowest = find_lowest_run(study, dam, checked_draw)
  replay_years(study, lowest, checked_draw, edit years)

  proof years_follow_the_calendar(study, lowest, checked_draw, years)
  proof years_add_up_to_the_trace(study, lowest, checked_draw, years)
  proof whole_years_deliver_the_draw(study, lowest, checked_draw, years)
}
