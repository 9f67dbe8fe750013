// A slow, plain version of the library, which shares none of its code.

import /src/balance { Balance }
import /src/drought { Drought }
import /src/reliability { Reliability }
import /src/study { Storage }
import /src/surface { AreaRow }
import /src/year_totals { WaterYear }
import ./helpers { Site }

// The most storage for which a test can try every volume and every draw.
pub const small = 30

// The depth times the area, as one exact fraction that's rounded up.
fn plain_loss(areas: [AreaRow], depth: Int, stored: Int) -> Int {
  upper = areas.find_where(row => row.volume > 0 and row.volume >= stored) else panic("no row")
  (a, b) = (areas[upper - 1], areas[upper])
  weighted = i128(a.area) * (b.volume - stored) + i128(b.area) * (stored - a.volume)
  divisor = 1000 * (b.volume - a.volume)
  Int((weighted * depth + divisor - 1) / divisor)
}

// For each month and storage, the loss that leaves as much as any smaller storage is left with.
pub fn plain_losses(site: Site) -> List<List<Int>> {
  site.evaporation.map(depth => List.filled_by(small + 1, stored => {
    left = List.filled_by(stored + 1, less => less - plain_loss(site.areas, depth, less))
    stored - (left.max() else panic("there's at least one"))
  }))
}

// The same for a large reservoir. What's left is on a line between rows, so only they are tried.
fn large_loss(site: Site, month: Int, stored: Int) -> Int {
  smaller = site.areas.map(row => min(row.volume, stored))
  left = smaller.map(less => less - plain_loss(site.areas, site.evaporation[month], less))
  stored - (left.max() else panic("there's at least one"))
}

pub fn plain_trace(site: Site, losses: [List<Int>], storage: Storage, draw: Int) -> List<Balance> {
  trace_with(site, storage, draw, (month, stored) => losses[month][stored])
}

fn large_trace(site: Site, storage: Storage, draw: Int) -> List<Balance> {
  trace_with(site, storage, draw, (month, stored) => large_loss(site, month, stored))
}

fn trace_with(site: Site, storage: Storage, draw: Int, loss: fn(Int, Int) -> Int) -> List<Balance> {
  var trace = List<Balance>(), water = storage.initial
  for at, inflow in site.inflows {
    month = (site.first_month - 1 + at) % 12
    start = water
    demand = (draw * site.shares[month]).ceil_div(site.shares.sum())
    water += inflow
    evaporation = min(loss(month, start), water)
    water -= evaporation
    supply = min(demand, water)
    water -= supply
    spill = max(water - storage.capacity, 0)
    water -= spill
    trace.push(Balance { start, inflow, demand, supply, evaporation, spill, end: water })
  }

  trace
}

pub fn short_months(trace: [Balance]) -> Int { trace.count(month => month.supply < month.demand) }

pub fn begins_year(site: Site, at: Int) -> Bool {
  (site.first_month - 1 + at) % 12 + 1 == (site.water_year_start else site.first_month)
}

// Cuts the trace wherever a water year begins. If the record repeats, a first piece that isn't the
// start of a year is then moved to the end of the last.
pub fn plain_years(site: Site, trace: [Balance]) -> List<WaterYear> {
  var pieces = List<(Int, List<Balance>)>()
  for at, month in trace {
    if at == 0 or begins_year(site, at) { pieces.push((at, [])) }
    pieces[pieces.size - 1].1.push(month)
  }

  if not site.is_run_once and not begins_year(site, 0) {
    (_, opening) = pieces.remove(0)
    pieces[pieces.size - 1].1.append(opening)
  }

  pieces.map(((first_month, months)) => WaterYear {
    first_month,
    months: months.size,
    demand: months.sum(month => month.demand),
    supply: months.sum(month => month.supply),
    short_months: short_months(months),
    joins_ends: months.size > trace[first_month..].size,
  })
}

pub fn shortfall(year: WaterYear) -> Int { year.demand - year.supply }

// Whether the trace's last month leads back to its first, as far as droughts go.
pub fn are_ends_joined(site: Site, trace: [Balance], capacity: Int) -> Bool {
  not site.is_run_once
    and trace[trace.size - 1].end == trace[0].start
    and trace.any(month => month.end == capacity)
}

// Grows a drought outward from each short month, and on into a copy of the trace at either end if
// its ends are joined. The droughts are listed with their shortfalls, from the worst.
pub fn plain_droughts(site: Site, trace: [Balance], capacity: Int) -> List<(Drought, Int)> {
  beside: List<Balance> = if are_ends_joined(site, trace, capacity) { trace } else { [] }
  months = beside + trace + beside
  var droughts = List<(Drought, Int)>()
  for at in beside.size..beside.size + trace.size {
    if months[at].supply == months[at].demand { continue }

    var first = at, last = at
    while first > 0 and months[first].start < capacity { first -= 1 }
    while last < months.size - 1 and months[last].end < capacity { last += 1 }
    if short_months(months[first..at]) > 0 { continue }

    drought = Drought {
      first_month: first % trace.size,
      dry_month: at % trace.size,
      last_month: last % trace.size,
      has_refilled: months[last].end == capacity,
      crosses_end: first / trace.size != last / trace.size,
    }

    droughts.push((drought, months[first..=last].sum(month => month.demand - month.supply)))
  }

  droughts.sorted_by(((drought, unmet)) => (-unmet, drought.first_month))
}

pub fn plain_drought(site: Site, trace: [Balance], capacity: Int) -> Drought? {
  plain_droughts(site, trace, capacity).first()?.0
}

// Runs the record again and again, until a run would begin as an earlier one did.
fn every_run(
  site: Site,
  storage: Storage,
  run: fn(Storage) -> List<Balance>,
) -> List<List<Balance>> {
  var runs = List<List<Balance>>(), starts = Set<Int>(), initial = storage.initial
  while not starts.has(initial) {
    starts.add(initial)
    trace = run(Storage { ..storage, initial })
    if not site.is_run_once { initial = trace[trace.size - 1].end }
    runs.push(trace)
  }

  runs
}

pub fn plain_runs(
  site: Site,
  losses: [List<Int>],
  storage: Storage,
  draw: Int,
) -> List<List<Balance>> {
  every_run(site, storage, start => plain_trace(site, losses, start, draw))
}

pub fn large_runs(site: Site, storage: Storage, draw: Int) -> List<List<Balance>> {
  every_run(site, storage, start => large_trace(site, start, draw))
}

pub fn lowest(runs: [List<Balance>]) -> List<Balance> {
  runs.min_by(trace => trace[0].start) else panic("there's at least one")
}

// Leaves out the months that have no share.
fn months_that_ask(site: Site, trace: [Balance]) -> List<Balance> {
  var asking = List<Balance>()
  for at, month in trace {
    if site.shares[(site.first_month - 1 + at) % 12] > 0 { asking.push(month) }
  }

  asking
}

pub fn keeps_count(target: Reliability, site: Site, trace: [Balance]) -> Bool {
  if not target.counts_years {
    asking = months_that_ask(site, trace)
    return (asking.size - short_months(asking)) * target.out_of >= target.met * asking.size
  }

  years = plain_years(site, trace)
  allowed = years.count(year => year.months == 12) * (target.out_of - target.met) / target.out_of
  years.count(year => year.short_months > 0) <= allowed
}

pub fn keeps_limit(target: Reliability, site: Site, trace: [Balance]) -> Bool {
  limit = target.limit else return true
  plain_years(site, trace).all(year => shortfall(year) <= limit)
}

pub fn every_run_meets(target: Reliability, site: Site, runs: [List<Balance>]) -> Bool {
  runs.all(trace => keeps_count(target, site, trace) and keeps_limit(target, site, trace))
}
