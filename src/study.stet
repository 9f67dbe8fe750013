// Holds a site's checked inputs, and runs its record month by month.

part proofs/study

import ./balance { Balance, balance }
import ./demand { Season, are_valid_shares, is_share_fault, read_season }
import ./evaporation { Evaporation, are_valid_depths, is_depth_fault, read_evaporation }
import ./record { Inflow, Month, is_complete, is_copy_of, is_record_fault, read_record }
import ./refusal { Refusal }
import ./surface { AreaRow, is_area_fault, is_valid_table, read_surface }
import ./units { CalendarMonth, Volume }
import ./year_boundaries { Years, is_valid_year_start, read_year_start }

// What's known about a site.
pub data Inputs {
  // Every month's inflow, oldest first.
  record: [Inflow],
  // Each month's share of a year's demand, from January. Any scale will do, such as percentages.
  shares: [Int; 12],
  // Each month's evaporation in millimetres, from January.
  evaporation: [Int; 12],
  // The surface area at each volume, from empty to at least the largest capacity of interest.
  areas: [AreaRow],
  // Whether the record is run just once, for a short outlook from today's storage. Otherwise it
  // has to be whole years, and it repeats without end, each run beginning with what the last left.
  is_run_once: Bool = false,
  // The calendar month that begins a water year, where January is 1. If there's none, it's the
  // record's first month.
  water_year_start: Int? = none,
}

// A size of reservoir to try, in cubic metres.
pub data Storage {
  capacity: Int,
  // What it holds when the first run begins. Most studies begin full.
  initial: Int,
}

// A Storage that has been checked, as one run of the record begins.
pub data Dam { capacity: Volume, initial: Volume } where initial <= capacity

pub fn Dam.starting_at(self, initial: Volume) -> Dam {
  require initial <= @capacity

  Dam { capacity: @capacity, initial }
}

// A checked copy of a site's inputs. Nothing changes it, so threads may share one.
pub type Study {
  pub readonly months: List<Month>,
  pub readonly season: Season,
  pub readonly evaporation: List<Evaporation>,
  pub readonly max_capacity: Volume,
  pub readonly is_run_once: Bool,
  pub readonly year_start: CalendarMonth,
  pub readonly years: Years,
  // How many of the record's months have a share above 0.
  pub readonly asking_months: Size,
}
  claim @months.size > 0 and @evaporation.size == 12
  claim @is_run_once or @months.size % 12 == 0
  claim every at, month in @months { month.calendar == (@months[0].calendar + at) % 12 }
  claim @years.are_for(@months.size, (@year_start + 12 - @months[0].calendar) % 12, @is_run_once)
  claim @asking_months == @months.count(month => @season.shares[month.calendar] > 0)

// Checks a site's inputs, and copies them.
export fn Study.new(inputs: Inputs) -> Study fails Refusal {
  claim succeeds
    == (is_complete(inputs.record)
      and (inputs.is_run_once or inputs.record.size % 12 == 0)
      and are_valid_shares(inputs.shares)
      and is_valid_table(inputs.areas)
      and are_valid_depths(inputs.evaporation)
      and is_valid_year_start(inputs.water_year_start))
  claim if succeeds { is_copy_of(result.months, inputs.record) }
  claim if succeeds { result.is_run_once == inputs.is_run_once }
  claim if succeeds {
    result.year_start + 1 == (inputs.water_year_start else inputs.record[0].month)
  }

  claim if succeeds {
    every month in 0..12 { result.season.shares[month] == inputs.shares[month] }
  }

  claim if succeeds {
    result.max_capacity == inputs.areas[inputs.areas.size - 1].volume
  }

  claim if succeeds {
    every month in 0..12 {
      result.evaporation[month].is_for(inputs.areas, inputs.evaporation[month])
    }
  }

  claim if fails refusal {
    is_record_fault(refusal, inputs.record)
      or (refusal is :partial_year and not inputs.is_run_once and inputs.record.size % 12 != 0)
      or is_share_fault(refusal, inputs.shares)
      or is_area_fault(refusal, inputs.areas)
      or is_depth_fault(refusal, inputs.evaporation)
      or (refusal is :bad_water_year and not is_valid_year_start(inputs.water_year_start))
  }

  months = read_record(inputs.record)
  if not inputs.is_run_once and months.size % 12 != 0 { fail :partial_year }

  season = read_season(inputs.shares)
  surface = read_surface(inputs.areas)
  evaporation = read_evaporation(surface, inputs.evaporation)
  year_start = read_year_start(inputs.water_year_start, months[0].calendar)
  years = Years(months.size, (year_start + 12 - months[0].calendar) % 12, inputs.is_run_once)
  asking_months = months.count(month => season.shares[month.calendar] > 0)
  Study {
    months,
    season,
    evaporation,
    max_capacity: surface.top(),
    is_run_once: inputs.is_run_once,
    year_start,
    years,
    asking_months,
  }
}

// Whether a water year begins this many months after the record does, which may be beyond its ends.
pub spec fn Study.begins_year(self, at: Int) -> Bool {
  (@months[0].calendar + at).floor_mod(12) == @year_start
}

pub spec fn Study.allows(self, storage: Storage) -> Bool {
  0 <= storage.initial <= storage.capacity <= @max_capacity
}

pub spec fn Study.dam_for(self, storage: Storage) -> Dam {
  require @allows(storage)

  Dam { capacity: storage.capacity, initial: storage.initial }
}

// Whether the refusal has the storage's index `at`, and names the number that's wrong.
pub spec fn Study.is_storage_fault(self, refusal: Refusal, storage: Storage, at: Int) -> Bool {
  has_valid_capacity = 0 <= storage.capacity <= @max_capacity
  match refusal {
    :bad_capacity(named) => named == at and not has_valid_capacity
    :bad_initial(named) =>
      named == at and has_valid_capacity and not 0 <= storage.initial <= storage.capacity
    else => false
  }
}

// Checks a storage. `at` is its index, for the refusal.
pub fn Study.read_storage(self, storage: Storage, at: Int) -> Dam fails Refusal {
  claim succeeds == @allows(storage)
  claim if succeeds { result == @dam_for(storage) }
  claim if fails refusal { @is_storage_fault(refusal, storage, at) }

  if not 0 <= storage.capacity <= @max_capacity { fail :bad_capacity(at) }
  if not 0 <= storage.initial <= storage.capacity { fail :bad_initial(at) }
  Dam { capacity: storage.capacity, initial: storage.initial }
}

// Balances one month of the record, from the storage `start`.
pub fn Study.run_month(self, dam: Dam, draw: Volume, month: Month, start: Volume) -> Balance {
  require start <= dam.capacity

  loss = @evaporation[month.calendar].loss(start)
  balance(dam.capacity, start, month.inflow, loss, @season.demand(draw, month.calendar))
}

// The storage once the record's first `count` months have been run.
pub spec fn Study.storage_after(self, dam: Dam, draw: Volume, count: Int) -> Int {
  claim 0 <= result <= dam.capacity

  if not 0 < count <= @months.size { return dam.initial }
  @run_month(dam, draw, @months[count - 1], @storage_after(dam, draw, count - 1)).end
}

// The balance of the month at index `at`, when the record is run from its beginning.
pub spec fn Study.replayed(self, dam: Dam, draw: Volume, at: Int) -> Balance {
  require 0 <= at < @months.size

  @run_month(dam, draw, @months[at], @storage_after(dam, draw, at))
}

// Every month's balance, when the whole record is run.
pub spec fn Study.trace(self, dam: Dam, draw: Volume) -> [Balance] {
  range_list(0, @months.size).map(at => @replayed(dam, draw, at))
}

// Runs the whole record, and writes each month's balance.
pub fn Study.replay(self, dam: Dam, draw: Volume, edit trace: [Balance]) {
  require trace.size == @months.size
  claim every at, month in trace { month == @replayed(dam, draw, at) }
  claim trace == @trace(dam, draw)

  var storage = dam.initial
  for at, month in @months {
    invariant storage == @storage_after(dam, draw, at)

    trace[at] = @run_month(dam, draw, month, storage)
    storage = trace[at].end
  }
}
