// Small sites that the tests share.

import /reservoir
import /src/balance { Balance, blank_balance }
import /src/drought { Drought }
import /src/record { Inflow }
import /src/reliability { Reliability }
import /src/study { Inputs, Storage, Study }
import /src/surface { AreaRow }
import /src/year_totals { WaterYear }
import /src/yields { Yield }

// A site as a test describes it. By default demand is even, nothing evaporates, and the record is
// run once, so that a few months will do.
pub data Site {
  inflows: List<Int>,
  first_month: Int = 1,
  shares: [Int; 12] = [1; 12],
  evaporation: [Int; 12] = [0; 12],
  areas: List<AreaRow> = [AreaRow { volume: 0, area: 0 }, AreaRow { volume: 1000, area: 1000 }],
  is_run_once: Bool = true,
  water_year_start: Int? = none,
}

pub fn Site.study(self) -> Study {
  record = List.filled_by(@inflows.size, at => {
    elapsed = @first_month - 1 + at
    Inflow { year: 2000 + elapsed / 12, month: elapsed % 12 + 1, volume: @inflows[at] }
  })

  Study(Inputs {
    record,
    shares: @shares,
    evaporation: @evaporation,
    areas: @areas,
    is_run_once: @is_run_once,
    water_year_start: @water_year_start,
  })
}

pub fn Site.trace(self, storage: Storage, draw: Int) -> List<Balance> {
  var months = List.filled(@inflows.size, blank_balance)
  reservoir.fill_trace(@study(), storage, draw, edit months)
  months
}

pub fn Site.years(self, storage: Storage, draw: Int) -> List<WaterYear> {
  study = @study()
  var years = List.filled(reservoir.count_water_years(study), blank_year)
  reservoir.fill_water_years(study, storage, draw, edit years)
  years
}

pub fn Site.yields(self, storages: [Storage], targets: [Reliability]) -> List<Yield> {
  var table = List.filled(storages.size * targets.size, blank_yield)
  reservoir.fill_yield_table(@study(), storages, targets, edit table)
  table
}

pub fn percent(met: Int) -> Reliability { Reliability { met, out_of: 100 } }

pub fn full(capacity: Int) -> Storage { Storage { capacity, initial: capacity } }

pub const blank_yield = Yield {
  draw: -1,
  short_months: -1,
  drought: Drought { first_month: -1, dry_month: -1, last_month: -1, has_refilled: false },
  short_years: -1,
  worst_year: none,
  is_stopped_by_count: false,
  is_stopped_by_limit: false,
  rounded_draw: -1,
}

pub const blank_year = WaterYear {
  first_month: -1,
  months: -1,
  demand: -1,
  supply: -1,
  short_months: -1,
}
