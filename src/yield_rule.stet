// States what each field of a yield table's entry has to be.

import ./drought { Drought, are_ends_joined }
import ./reliability { Reliability }
import ./runs { lowest_run, short_months_in_run }
import ./study { Dam, Study }
import ./tally { is_worst_year, short_years_before_year }
import ./target_rule { can_promise, every_run_meets, every_run_keeps_count, every_run_keeps_limit }
import ./units { Volume, max_volume }
import ./yields { Yield }

// Whether the entry's draw and its rounded draw can both be promised, no larger draw meets the
// target, and the entry says what goes wrong when a cubic metre more is drawn.
pub spec fn is_yield(entry: Yield, study: Study, dam: Dam, target: Reliability) -> Bool {
  0 <= entry.draw < max_volume
    and can_promise(study, dam, entry.draw, target)
    and describes(entry, study, lowest_run(study, dam, entry.draw), entry.draw)
    and (every larger in entry.draw + 1..=max_volume {
      not every_run_meets(study, dam, larger, target)
    })
    and entry.is_stopped_by_count == not every_run_keeps_count(study, dam, entry.draw + 1, target)
    and entry.is_stopped_by_limit == not every_run_keeps_limit(study, dam, entry.draw + 1, target)
    and is_critical(entry.drought, study, lowest_run(study, dam, entry.draw + 1), entry.draw + 1)
    and is_rounded_to(entry, target.step)
    and can_promise(study, dam, entry.rounded_draw, target)
}

// Whether this is the run's worst drought, and isn't one that the record's ends have cut or hidden.
pub spec fn is_critical(drought: Drought, study: Study, dam: Dam, draw: Volume) -> Bool {
  trace = study.trace(dam, draw)
  drought.is_worst_in(trace, dam.capacity, study.is_run_once)
    and if are_ends_joined(trace, dam.capacity, study.is_run_once) {
      drought.is_whole_and_worst(trace, dam.capacity)
    }
}

// Whether the rounded yield is a multiple of the step and less than one step from the exact yield,
// or is the exact yield if there's no step.
spec fn is_rounded_to(entry: Yield, step: Int?) -> Bool {
  size = step else return entry.rounded_draw == entry.draw
  size > 0
    and entry.rounded_draw % size == 0
    and entry.draw - size < entry.rounded_draw <= entry.draw
}

// Whether the entry has this run's short months, short years and worst year.
spec fn describes(entry: Yield, study: Study, dam: Dam, draw: Volume) -> Bool {
  entry.short_months == short_months_in_run(study, dam, draw)
    and entry.short_years == short_years_before_year(study, dam, draw, study.years.count)
    and is_worst_year(entry.worst_year, study, dam, draw, study.years.count)
}

// Whether the entry names only months of the record, has a worst year just when a year is short,
// and says that something stops the yield.
pub spec fn is_consistent(entry: Yield, study: Study) -> Bool {
  entry.drought.fits(study.months.size)
    and (entry.worst_year is none) == (entry.short_years == 0)
    and (if entry.worst_year is some(worst) { 0 <= worst.first_month < study.months.size })
    and (entry.is_stopped_by_count or entry.is_stopped_by_limit)
}

// Whether an entry with no short month draws no more than the river brings, if the record repeats.
pub spec fn is_within_inflow(entry: Yield, study: Study) -> Bool {
  study.is_run_once
    or entry.short_months > 0
    or entry.draw * (study.months.size / 12) <= study.months.sum(month => month.inflow)
}
