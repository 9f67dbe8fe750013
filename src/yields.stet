// Finds the yield of each storage at each reliability target.

part proofs/yields, proofs/steps, proofs/asking

import ./balance { blank_balance }
import ./drought { Drought, goes_round, worst_drought, worst_is_whole }
import ./limit_rule { no_year_lacks_more }
import ./refusal { Refusal }
import ./reliability { Reliability }
import ./runs { Runs, find_lowest_run, lowest_run, run, run_after, shortages }
import ./search { largest_draw }
import ./study { Dam, Storage, Study }
import ./tally { WorstYear, is_worst_year, keeps_limit, short_years_in }
import ./units { Volume, max_volume }

// What one storage can promise at one reliability target.
pub data Yield {
  // The most cubic metres a year that can be drawn while meeting the target.
  draw: Int,
  // How many months are short in that draw's trace.
  short_months: Int,
  // The critical drought: the one with the greatest shortfall if one cubic metre more is drawn.
  drought: Drought,
  // How many water years are short in the yield's trace.
  short_years: Int,
  // The worst of them, or none if no year is short.
  worst_year: WorstYear?,
  // What one cubic metre more would break, which is the target's count, its limit or both. These
  // aren't one variant, since C passes in a table that's uninitialized, and a tag would be tested.
  is_stopped_by_count: Bool,
  is_stopped_by_limit: Bool,
  // The figure to publish: `draw` rounded down to a multiple of the target's step, so that it meets
  // the target too. With no step, it's `draw`. The other fields all describe `draw`.
  rounded_draw: Int,
}

// Whether one run has few enough short months, or years, for the target.
spec fn keeps_count(study: Study, dam: Dam, draw: Volume, target: Reliability) -> Bool {
  if target.counts_years {
    target.is_met(short_years_in(study, dam, draw, study.years.count), study.years.whole_count)
  } else {
    asking = study.months.count(month => study.season.shares[month.calendar] > 0)
    target.is_met(shortages(study, dam, draw), asking)
  }
}

// Whether every run of the record with this draw keeps the target's count, each on its own.
spec fn meets_count(study: Study, dam: Dam, draw: Volume, target: Reliability) -> Bool {
  every runs: Runs {
    keeps_count(study, run_after(study, dam, draw, runs.count), draw, target)
  }
}

spec fn meets_limit(study: Study, dam: Dam, draw: Volume, target: Reliability) -> Bool {
  every runs: Runs {
    keeps_limit(study, run_after(study, dam, draw, runs.count), draw, target.limit)
  }
}

pub spec fn meets(study: Study, dam: Dam, draw: Volume, target: Reliability) -> Bool {
  meets_count(study, dam, draw, target) and meets_limit(study, dam, draw, target)
}

// Whether the entry's draw meets the target, no larger one does, and it says what goes wrong when a
// cubic metre more is drawn. Its rounded draw has to meet the target too.
pub spec fn is_yield(entry: Yield, study: Study, dam: Dam, target: Reliability) -> Bool {
  0 <= entry.draw < max_volume
    and meets(study, dam, entry.draw, target)
    and (if target.limit is some(limit) { no_year_lacks_more(study, dam, entry.draw, limit) })
    and entry.describes(study, lowest_run(study, dam, entry.draw), entry.draw)
    and (every larger in entry.draw + 1..=max_volume { not meets(study, dam, larger, target) })
    and entry.is_stopped_by_count == not meets_count(study, dam, entry.draw + 1, target)
    and entry.is_stopped_by_limit == not meets_limit(study, dam, entry.draw + 1, target)
    and is_critical(entry.drought, study, lowest_run(study, dam, entry.draw + 1), entry.draw + 1)
    and entry.is_rounded_to(target.step)
    and can_promise(study, dam, entry.rounded_draw, target)
}

// Whether this is the run's worst drought, and isn't one that the record's ends have cut or hidden.
spec fn is_critical(drought: Drought, study: Study, dam: Dam, draw: Volume) -> Bool {
  trace = study.trace(dam, draw)
  drought.is_worst_in(trace, dam.capacity, study.is_run_once)
    and if goes_round(trace, dam.capacity, study.is_run_once) {
      drought.is_whole_and_worst(trace, dam.capacity)
    }
}

// Whether the rounded yield is a multiple of the step and less than one step from the exact yield,
// or is the exact yield if there's no step.
spec fn Yield.is_rounded_to(self, step: Int?) -> Bool {
  size = step else return @rounded_draw == @draw
  size > 0 and @rounded_draw % size == 0 and @draw - size < @rounded_draw <= @draw
}

// Whether a draw can be published. However it was rounded, it mustn't promise water that isn't
// there.
spec fn can_promise(study: Study, dam: Dam, draw: Int, target: Reliability) -> Bool {
  0 <= draw <= max_volume
    and meets(study, dam, draw, target)
    and (if target.limit is some(limit) { no_year_lacks_more(study, dam, draw, limit) })
}

// Whether the entry has this run's short months, short years and worst year.
spec fn Yield.describes(self, study: Study, dam: Dam, draw: Volume) -> Bool {
  @short_months == shortages(study, dam, draw)
    and @short_years == short_years_in(study, dam, draw, study.years.count)
    and is_worst_year(@worst_year, study, dam, draw, study.years.count)
}

// Whether the entry names only months of the record, has a worst year just when a year is short,
// and says that something stops the yield.
pub spec fn Yield.is_consistent(self, study: Study) -> Bool {
  @drought.fits(study.months.size)
    and (@worst_year is none) == (@short_years == 0)
    and (if @worst_year is some(worst) { 0 <= worst.first_month < study.months.size })
    and (@is_stopped_by_count or @is_stopped_by_limit)
}

// Whether an entry with no short month draws no more than the river brings, if the record repeats.
pub spec fn is_within_inflow(entry: Yield, study: Study) -> Bool {
  study.is_run_once
    or entry.short_months > 0
    or entry.draw * (study.months.size / 12) <= study.months.sum(month => month.inflow)
}

// Returns none if even max_volume meets the target.
pub fn find_yield(study: Study, dam: Dam, target: Reliability) -> Yield? {
  require target.is_valid()
  claim (result is none) == meets(study, dam, max_volume, target)
  claim if result is some(entry) { is_yield(entry, study, dam, target) }
  claim if result is some(entry) {
    is_within_inflow(entry, study) and entry.is_consistent(study)
  }

  allowed = target.allowance(study)
  prove every draw in 0..=max_volume {
    meets(study, dam, draw, target) == sustains(study, dam, draw, allowed)
  } by {
    lowest_run_decides(study, dam, draw, target)
  }

  best = try largest_draw(study, dam, allowed)
  tally = run(study, find_lowest_run(study, dam, best), best).tally
  proof worst_year_is_short(study, lowest_run(study, dam, best), best, tally.worst_year)
  prove if not study.is_run_once and tally.short_months == 0 {
    best * (study.months.size / 12) <= study.months.sum(month => month.inflow)
  } by {
    river_covers_the_draw(study, dam, best)
  }

  prove if allowed.limit is some(limit) { no_year_lacks_more(study, dam, best, limit) } by {
    if allowed.limit is some(most) { lowest_run_bounds_every_year(study, dam, best, most) }
  }

  rounded = target.round(best)
  proof less_can_be_promised(study, dam, rounded, best, target)

  // The search gave up on this draw at its first fault, which needn't have been its only one.
  lowest = find_lowest_run(study, dam, best + 1)
  too_much = run(study, lowest, best + 1).tally
  proof lowest_run_decides(study, dam, best + 1, target)
  proof no_shortage_is_within(study, lowest, best + 1, allowed)
  Yield {
    draw: best,
    short_months: tally.short_months,
    drought: critical_drought(study, lowest, best + 1),
    short_years: tally.short_years,
    worst_year: tally.worst_year,
    is_stopped_by_count: not allowed.admits_count(too_much),
    is_stopped_by_limit: not allowed.admits_shortfall(too_much),
    rounded_draw: rounded,
  }
}

// The yield itself may have no short month to point to, so this looks at a draw that's too much.
fn critical_drought(study: Study, dam: Dam, too_much: Volume) -> Drought {
  proved require shortages(study, dam, too_much) > 0
  claim is_critical(result, study, dam, too_much)

  var trace = List.filled(study.months.size, blank_balance)
  study.replay(dam, too_much, edit trace)
  worst = worst_drought(trace, dam.capacity, study.is_run_once) else never
  proof if goes_round(trace, dam.capacity, study.is_run_once) {
    worst_is_whole(worst, trace, dam.capacity)
  }

  worst
}

// Whether every storage and target is valid, and every pair of them has a largest draw.
pub spec fn can_tabulate(study: Study, storages: [Storage], targets: [Reliability]) -> Bool {
  targets.all(target => target.is_in_range()) and every storage in storages {
    study.allows(storage)
      and every target in targets { not meets(study, study.dam_for(storage), max_volume, target) }
  }
}

// Whether the table has a row of yields for each storage, one after another.
pub spec fn is_table(
  table: [Yield],
  study: Study,
  storages: [Storage],
  targets: [Reliability],
) -> Bool {
  table.size == storages.size * targets.size and every s, storage in storages {
    study.allows(storage) and every t, target in targets {
      is_yield(table[s * targets.size + t], study, study.dam_for(storage), target)
    }
  }
}

// Whether the refusal names the first bad target, the first bad storage, or the first entry of the
// table that has no largest draw.
pub spec fn is_table_fault(
  refusal: Refusal,
  study: Study,
  storages: [Storage],
  targets: [Reliability],
) -> Bool {
  match refusal {
    :bad_target(t) => targets.find_where(target => not target.is_in_range()) == t
    :bad_capacity(_) | :bad_initial(_) => is_first_storage_fault(refusal, study, storages)
    :unbounded_yield(at) => any s, storage in storages {
      can_tabulate(study, storages[..s], targets)
        and study.allows(storage)
        and (targets.find_where(target => meets(study, study.dam_for(storage), max_volume, target))
          == at - s * targets.size)
    }
    else => false
  }
}

spec fn is_first_storage_fault(refusal: Refusal, study: Study, storages: [Storage]) -> Bool {
  storages.find_where(storage => not study.allows(storage)) is some(s)
    and study.is_storage_fault(refusal, storages[s], s)
}

fn read_storages(study: Study, storages: [Storage]) -> List<Dam> fails Refusal {
  claim succeeds == storages.all(storage => study.allows(storage))
  claim if succeeds {
    result.size == storages.size and every s, dam in result { dam == study.dam_for(storages[s]) }
  }

  claim if fails refusal { is_first_storage_fault(refusal, study, storages) }

  var dams = List<Dam>()
  for s, storage in storages { dams.push(study.read_storage(storage, s)) }

  dams
}

pub fn tabulate(study: Study, storages: [Storage], targets: [Reliability]) -> List<Yield>
    fails Refusal {
  claim succeeds == can_tabulate(study, storages, targets)
  claim if succeeds { is_table(result, study, storages, targets) }
  claim if succeeds {
    result.all(entry => is_within_inflow(entry, study) and entry.is_consistent(study))
  }

  claim if fails refusal { is_table_fault(refusal, study, storages, targets) }

  if targets.find_where(target => not target.is_valid()) is some(at) { fail :bad_target(at) }

  dams = read_storages(study, storages)

  var table = List<Yield>()
  for s, dam in dams {
    // The rows so far are the table for their storages.
    invariant is_table(table, study, storages[..s], targets)

    var row = List<Yield>()
    for t, target in targets {
      invariant row.size == t

      row.push(find_yield(study, dam, target) else fail :unbounded_yield(table.size + t))
    }

    table.append(row)
  }

  table
}
