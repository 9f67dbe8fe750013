// Checks a table's storages and targets, and finds the yield of each pair.

part proofs/steps

import ./refusal { Refusal }
import ./reliability { Reliability }
import ./study { Dam, Storage, Study }
import ./target_rule { every_run_meets }
import ./units { max_volume }
import ./yield_rule { is_consistent, is_within_inflow, is_yield }
import ./yields { Yield, find_yield }

// Whether every storage and target is valid, and every pair of them has a largest draw.
pub spec fn can_tabulate(study: Study, storages: [Storage], targets: [Reliability]) -> Bool {
  targets.all(target => target.is_in_range()) and every storage in storages {
    study.allows(storage) and every target in targets {
      not every_run_meets(study, study.dam_for(storage), max_volume, target)
    }
  }
}

// Whether the table has a row of yields for each storage, one after another.
pub spec fn is_table(
  table: [Yield],
  study: Study,
  storages: [Storage],
  targets: [Reliability],
) -> Bool {
  table.size == storages.size * targets.size and every s, storage in storages {
    study.allows(storage) and every t, target in targets {
      is_yield(table[s * targets.size + t], study, study.dam_for(storage), target)
    }
  }
}

// Whether the refusal names the first bad target, the first bad storage, or the first entry of the
// table that has no largest draw.
pub spec fn is_table_fault(
  refusal: Refusal,
  study: Study,
  storages: [Storage],
  targets: [Reliability],
) -> Bool {
  match refusal {
    :bad_target(t) => targets.find_where(target => not target.is_in_range()) == t
    :bad_capacity(_) | :bad_initial(_) => is_first_storage_fault(refusal, study, storages)
    :unbounded_yield(at) => any s, storage in storages {
      can_tabulate(study, storages[..s], targets)
        and study.allows(storage)
        and (targets.find_where(
          target => every_run_meets(study, study.dam_for(storage), max_volume, target)
        ) == at - s * targets.size)
    }
    else => false
  }
}

spec fn is_first_storage_fault(refusal: Refusal, study: Study, storages: [Storage]) -> Bool {
  storages.find_where(storage => not study.allows(storage)) is some(s)
    and study.is_storage_fault(refusal, storages[s], s)
}

fn read_storages(study: Study, storages: [Storage]) -> List<Dam> fails Refusal {
  claim succeeds == storages.all(storage => study.allows(storage))
  claim if succeeds {
    result.size == storages.size and every s, dam in result { dam == study.dam_for(storages[s]) }
  }

  claim if fails refusal { is_first_storage_fault(refusal, study, storages) }

  var dams = List<Dam>()
  for s, storage in storages { dams.push(study.read_storage(storage, s)) }

  dams
}

pub fn tabulate(study: Study, storages: [Storage], targets: [Reliability]) -> List<Yield>
    fails Refusal {
  claim succeeds == can_tabulate(study, storages, targets)
  claim if succeeds { is_table(result, study, storages, targets) }
  claim if succeeds {
    result.all(entry => is_within_inflow(entry, study) and is_consistent(entry, study))
  }

  claim if fails refusal { is_table_fault(refusal, study, storages, targets) }

  if targets.find_where(target => not target.is_valid()) is some(at) { fail :bad_target(at) }

  dams = read_storages(study, storages)

  var table = List<Yield>()
  for s, dam in dams {
    // The rows so far are the table for their storages.
    invariant is_table(table, study, storages[..s], targets)

    var row = List<Yield>()
    for t, target in targets {
      invariant row.size == t

      row.push(find_yield(study, dam, target) else fail :unbounded_yield(table.size + t))
    }

    table.append(row)
  }

  table
}
