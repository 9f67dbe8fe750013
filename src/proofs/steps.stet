part of yield_table

// Take two tables whose targets differ only in their steps. Their entries differ only in their
// rounded yields, and not even in those where the step is the same.
pub proof fn steps_change_only_their_rounded_yields(
  study: Study,
  storages: [Storage],
  targets: [Reliability],
  table: [Yield],
  other_targets: [Reliability],
  other_table: [Yield],
) {
  require differ_only_in_steps(targets, other_targets)
  require is_table(table, study, storages, targets)
  require is_table(other_table, study, storages, other_targets)
  claim every s in 0..storages.size {
    every t, target in targets {
      (entry, other) = (table[s * targets.size + t], other_table[s * targets.size + t])
      entry == Yield { ..other, rounded_draw: entry.rounded_draw }
        and (if target.step == other_targets[t].step { entry == other })
    }
  } by {
    spec at = s * targets.size + t
    spec dam = study.dam_for(storages[s])
    only_one_entry_fits(study, dam, target, table[at], other_targets[t].step, other_table[at])
  }
}

// Nor does a step that's in range decide whether a table is refused.
pub proof fn good_steps_are_never_refused(
  study: Study,
  storages: [Storage],
  targets: [Reliability],
  other_targets: [Reliability],
) {
  require differ_only_in_steps(targets, other_targets), can_tabulate(study, storages, targets)
  require every other in other_targets {
    if other.step is some(step) { 1 <= step <= max_volume }
  }

  claim can_tabulate(study, storages, other_targets)
}

spec fn differ_only_in_steps(a: [Reliability], b: [Reliability]) -> Bool {
  a.size == b.size and every t, target in a { b[t] == Reliability { ..target, step: b[t].step } }
}

// is_yield leaves no choice in any field, and only reads the step for the rounded yield.
proof fn only_one_entry_fits(
  study: Study,
  dam: Dam,
  target: Reliability,
  entry: Yield,
  step: Int?,
  other: Yield,
) {
  require is_yield(entry, study, dam, target)
  require is_yield(other, study, dam, Reliability { ..target, step })
  claim entry == Yield { ..other, rounded_draw: entry.rounded_draw }
  claim if target.step == step { entry == other }
}
