// Finds how much water a reservoir can promise each year.

// A panic would abort the planners' program, so each bad number has to become a Refusal.
must not panic

import ./src/balance { Balance }
import ./src/refusal { Refusal }
import ./src/search
import ./src/study { Storage, Study }
import ./src/units { Volume, max_volume }

// Replays the record while `draw` cubic metres are asked for each year. `trace` needs one entry for
// each month of the record.
export fn fill_trace(study: Study, storage: Storage, draw: Int, edit trace: [Balance])
    fails Refusal {
  claim succeeds
    == (study.allows(storage) and 0 <= draw <= max_volume and trace.size == study.months.size)
  claim if fails { trace == old trace }

  // Each month balances, and starts where the one before it ended.
  claim if succeeds {
    every at, month in trace {
      month.is_sound(storage.capacity)
        and month.wastes_nothing(storage.capacity)
        and month.start == (if at == 0 { storage.initial } else { trace[at - 1].end })
        and month.inflow == study.months[at].inflow
        and month.demand == study.season.demand(draw, study.months[at].calendar)
    }
  }

  dam = study.read_storage(storage, 0)
  checked_draw = Volume.of(draw) else fail :bad_draw
  if trace.size != study.months.size { fail :wrong_size }
  study.replay(dam, checked_draw, edit trace)
}
