// What the tests share: small sites, and short ways to write their inputs and answers.

import /reservoir
import /src/balance { Balance, blank_balance }
import /src/drought { Drought }
import /src/record { Inflow }
import /src/reliability { Reliability }
import /src/study { Inputs, Storage, Study }
import /src/surface { AreaRow, Surface, read_surface }
import /src/units { max_volume }
import /src/year_totals { WaterYear }
import /src/yields { Yield }

// A site as a test describes it. By default demand is even, nothing evaporates, and the record is
// run once, so that a few months will do.
pub data Site {
  inflows: List<Int>,
  first_month: Int = 1,
  shares: [Int; 12] = [1; 12],
  evaporation: [Int; 12] = [0; 12],
  areas: List<AreaRow> = area_table([(0, 0), (1000, 1000)]),
  is_run_once: Bool = true,
  water_year_start: Int? = none,
}

pub fn Site.study(self) -> Study {
  record = List.filled_by(@inflows.size, at => {
    elapsed = @first_month - 1 + at
    Inflow { year: 2000 + elapsed / 12, month: elapsed % 12 + 1, volume: @inflows[at] }
  })

  Study(Inputs {
    record,
    shares: @shares,
    evaporation: @evaporation,
    areas: @areas,
    is_run_once: @is_run_once,
    water_year_start: @water_year_start,
  })
}

pub fn Site.trace(self, storage: Storage, draw: Int) -> List<Balance> {
  var months = List.filled(@inflows.size, blank_balance)
  reservoir.fill_trace(@study(), storage, draw, edit months)
  months
}

pub fn Site.years(self, storage: Storage, draw: Int) -> List<WaterYear> {
  study = @study()
  var years = List.filled(reservoir.count_water_years(study), blank_year)
  reservoir.fill_water_years(study, storage, draw, edit years)
  years
}

pub fn Site.yields(self, storages: [Storage], targets: [Reliability]) -> List<Yield> {
  var table = List.filled(storages.size * targets.size, blank_yield)
  reservoir.fill_yield_table(@study(), storages, targets, edit table)
  table
}

// Makes an area table from pairs of a volume and an area.
pub fn area_table(rows: [(Int, Int)]) -> List<AreaRow> {
  rows.map(((volume, area)) => AreaRow { volume, area })
}

pub fn surface_of(rows: [(Int, Int)]) -> Surface { read_surface(area_table(rows)) }

// It holds the largest volume, and has no area to evaporate from.
pub const vast_lake = area_table([(0, 0), (max_volume, 0)])

pub const dry_spell = Site { inflows: [90, 10, 0, 20, 90, 90] }

pub const wet_winter = Site {
  inflows: [0, 0, 0, 200, 200, 200, 200, 200, 200, 0, 0, 0],
  is_run_once: false,
}

// The 24 months from January 2001, which repeat.
pub const from_january = Site {
  inflows: [100, 40] + List.filled(15, 100) + [90, 100, 100, 100, 100, 70, 100],
  is_run_once: false,
}

// The same months, with water years that begin in October.
pub const from_october = Site { ..from_january, water_year_start: 10 }

pub fn once(site: Site) -> Site { Site { ..site, is_run_once: true } }

pub fn percent(met: Int) -> Reliability { Reliability { met, out_of: 100 } }

pub fn full(capacity: Int) -> Storage { Storage { capacity, initial: capacity } }

pub const blank_yield = Yield {
  draw: -1,
  short_months: -1,
  drought: Drought { first_month: -1, dry_month: -1, last_month: -1, has_refilled: false },
  short_years: -1,
  worst_year: none,
  is_stopped_by_count: false,
  is_stopped_by_limit: false,
  rounded_draw: -1,
}

pub const blank_year = WaterYear {
  first_month: -1,
  months: -1,
  demand: -1,
  supply: -1,
  short_months: -1,
}
