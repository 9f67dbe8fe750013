// Compares the library with a slow, plain version that shares none of its code.

import /src/balance { Balance }
import /src/drought { Drought }
import /src/reliability { Reliability }
import /src/study { Storage }
import /src/surface { AreaRow }
import /src/tally { WorstYear }
import /src/year_totals { WaterYear }
import /src/yields { Yield }
import ./helpers { Site, full }

import random

// The most storage for which a test can try every volume and every draw.
const small = 30

// Makes a site for storages up to `largest`. Its area table often has shelves that dry up within a
// month.
fn random_site(edit rng: random.Rng, largest: Int) -> Site {
  var areas: List<AreaRow> = [AreaRow { volume: 0, area: rng.below(2) * rng.below(largest / 3) }]
  while areas[areas.size - 1].volume < largest {
    below = areas[areas.size - 1]
    rise = if rng.below(4) == 0 { rng.below(2 * largest) } else { rng.below(largest * 4 / 15) }
    volume = below.volume + 1 + rng.below(largest / 2)
    areas.push(AreaRow { volume, area: below.area + rise })
  }

  var shares = [0; 12], evaporation = [0; 12]
  for month in 0..12 {
    shares[month] = rng.below(3)
    evaporation[month] = rng.below(250)
  }

  shares[rng.below(12)] = 3
  inflows = List.filled_by(1 + rng.below(30), _ => rng.below(largest))
  first_month = 1 + rng.below(12)
  water_year_start: Int? = if rng.below(4) == 0 { none } else { 1 + rng.below(12) }
  Site { inflows, first_month, shares, evaporation, areas, water_year_start }
}

// The depth times the area, as one exact fraction that's rounded up.
fn plain_loss(areas: [AreaRow], depth: Int, stored: Int) -> Int {
  upper = areas.find_where(row => row.volume > 0 and row.volume >= stored) else panic("no row")
  (a, b) = (areas[upper - 1], areas[upper])
  weighted = i128(a.area) * (b.volume - stored) + i128(b.area) * (stored - a.volume)
  divisor = 1000 * (b.volume - a.volume)
  Int((weighted * depth + divisor - 1) / divisor)
}

// For each month and storage, the loss that leaves as much as any smaller storage is left with.
fn plain_losses(site: Site) -> List<List<Int>> {
  site.evaporation.map(depth => List.filled_by(small + 1, stored => {
    left = List.filled_by(stored + 1, less => less - plain_loss(site.areas, depth, less))
    stored - (left.max() else panic("there's at least one"))
  }))
}

// The same for a large reservoir. What's left is on a line between rows, so only they are tried.
fn large_loss(site: Site, month: Int, stored: Int) -> Int {
  smaller = site.areas.map(row => min(row.volume, stored))
  left = smaller.map(less => less - plain_loss(site.areas, site.evaporation[month], less))
  stored - (left.max() else panic("there's at least one"))
}

fn plain_trace(site: Site, losses: [List<Int>], storage: Storage, draw: Int) -> List<Balance> {
  trace_with(site, storage, draw, (month, stored) => losses[month][stored])
}

fn large_trace(site: Site, storage: Storage, draw: Int) -> List<Balance> {
  trace_with(site, storage, draw, (month, stored) => large_loss(site, month, stored))
}

fn trace_with(site: Site, storage: Storage, draw: Int, loss: fn(Int, Int) -> Int) -> List<Balance> {
  var trace = List<Balance>(), water = storage.initial
  for at, inflow in site.inflows {
    month = (site.first_month - 1 + at) % 12
    start = water
    demand = (draw * site.shares[month]).ceil_div(site.shares.sum())
    water += inflow
    evaporation = min(loss(month, start), water)
    water -= evaporation
    supply = min(demand, water)
    water -= supply
    spill = max(water - storage.capacity, 0)
    water -= spill
    trace.push(Balance { start, inflow, demand, supply, evaporation, spill, end: water })
  }

  trace
}

fn short_months(trace: [Balance]) -> Int { trace.count(month => month.supply < month.demand) }

fn begins_year(site: Site, at: Int) -> Bool {
  (site.first_month - 1 + at) % 12 + 1 == (site.water_year_start else site.first_month)
}

// Cuts the trace wherever a water year begins. If the record repeats, a first piece that isn't the
// start of a year is then moved to the end of the last.
fn plain_years(site: Site, trace: [Balance]) -> List<WaterYear> {
  var pieces = List<(Int, List<Balance>)>()
  for at, month in trace {
    if at == 0 or begins_year(site, at) { pieces.push((at, [])) }
    pieces[pieces.size - 1].1.push(month)
  }

  if not site.is_run_once and not begins_year(site, 0) {
    (_, opening) = pieces.remove(0)
    pieces[pieces.size - 1].1.append(opening)
  }

  pieces.map(((first_month, months)) => WaterYear {
    first_month,
    months: months.size,
    demand: months.sum(month => month.demand),
    supply: months.sum(month => month.supply),
    short_months: short_months(months),
    joins_ends: months.size > trace[first_month..].size,
  })
}

fn shortfall(year: WaterYear) -> Int { year.demand - year.supply }

// Compares an entry with the years of its yield's trace.
fn expect_plain_years(found: Yield, years: [WaterYear]) {
  short = years.filter(year => year.short_months > 0)
  expect found.short_years == short.size

  worst = short.first_where(year => short.all(other => shortfall(other) <= shortfall(year)))
  expect found.worst_year == worst.map(year => WorstYear {
    first_month: year.first_month,
    shortfall: shortfall(year),
    joins_ends: year.joins_ends,
  })
}

// Whether the trace's last month leads back to its first, as far as droughts go.
fn are_ends_joined(site: Site, trace: [Balance], capacity: Int) -> Bool {
  not site.is_run_once
    and trace[trace.size - 1].end == trace[0].start
    and trace.any(month => month.end == capacity)
}

// Grows a drought outward from each short month, and on into a copy of the trace at either end if
// its ends are joined. The droughts are listed with their shortfalls, from the worst.
fn plain_droughts(site: Site, trace: [Balance], capacity: Int) -> List<(Drought, Int)> {
  beside: List<Balance> = if are_ends_joined(site, trace, capacity) { trace } else { [] }
  months = beside + trace + beside
  var droughts = List<(Drought, Int)>()
  for at in beside.size..beside.size + trace.size {
    if months[at].supply == months[at].demand { continue }

    var first = at, last = at
    while first > 0 and months[first].start < capacity { first -= 1 }
    while last < months.size - 1 and months[last].end < capacity { last += 1 }
    if short_months(months[first..at]) > 0 { continue }

    drought = Drought {
      first_month: first % trace.size,
      dry_month: at % trace.size,
      last_month: last % trace.size,
      has_refilled: months[last].end == capacity,
      crosses_end: first / trace.size != last / trace.size,
    }

    droughts.push((drought, months[first..=last].sum(month => month.demand - month.supply)))
  }

  droughts.sorted_by(((drought, unmet)) => (-unmet, drought.first_month))
}

fn plain_drought(site: Site, trace: [Balance], capacity: Int) -> Drought? {
  plain_droughts(site, trace, capacity).first()?.0
}

fn random_storage(edit rng: random.Rng, largest: Int) -> Storage {
  capacity = rng.below(largest + 1)
  Storage { capacity, initial: if rng.below(2) == 0 { capacity } else { rng.below(capacity + 1) } }
}

// Makes the record repeat, by adding its own first months until it's whole years.
fn repeating(site: Site) -> Site {
  inflows =
    List.filled_by(site.inflows.size.round_up(12), at => site.inflows[at % site.inflows.size])
  Site { ..site, inflows, is_run_once: false }
}

fn of_each_kind(site: Site) -> Site {
  if each(true, false) { site } else { repeating(site) }
}

// Runs the record again and again, until a run would begin as an earlier one did.
fn every_run(
  site: Site,
  storage: Storage,
  run: fn(Storage) -> List<Balance>,
) -> List<List<Balance>> {
  var runs = List<List<Balance>>(), starts = Set<Int>(), initial = storage.initial
  while not starts.has(initial) {
    starts.add(initial)
    trace = run(Storage { ..storage, initial })
    if not site.is_run_once { initial = trace[trace.size - 1].end }
    runs.push(trace)
  }

  runs
}

fn plain_runs(site: Site, losses: [List<Int>], storage: Storage, draw: Int) -> List<List<Balance>> {
  every_run(site, storage, start => plain_trace(site, losses, start, draw))
}

fn large_runs(site: Site, storage: Storage, draw: Int) -> List<List<Balance>> {
  every_run(site, storage, start => large_trace(site, start, draw))
}

fn lowest(runs: [List<Balance>]) -> List<Balance> {
  runs.min_by(trace => trace[0].start) else panic("there's at least one")
}

// Leaves out the months that have no share.
fn months_that_ask(site: Site, trace: [Balance]) -> List<Balance> {
  var asking = List<Balance>()
  for at, month in trace {
    if site.shares[(site.first_month - 1 + at) % 12] > 0 { asking.push(month) }
  }

  asking
}

fn keeps_count(target: Reliability, site: Site, trace: [Balance]) -> Bool {
  if not target.counts_years {
    asking = months_that_ask(site, trace)
    return (asking.size - short_months(asking)) * target.out_of >= target.met * asking.size
  }

  years = plain_years(site, trace)
  allowed = years.count(year => year.months == 12) * (target.out_of - target.met) / target.out_of
  years.count(year => year.short_months > 0) <= allowed
}

fn keeps_limit(target: Reliability, site: Site, trace: [Balance]) -> Bool {
  limit = target.limit else return true
  plain_years(site, trace).all(year => shortfall(year) <= limit)
}

fn is_met(target: Reliability, site: Site, runs: [List<Balance>]) -> Bool {
  runs.all(trace => keeps_count(target, site, trace) and keeps_limit(target, site, trace))
}

// Compares an entry with the runs at one unit more than its yield.
fn expect_plain_stop(found: Yield, target: Reliability, site: Site, runs: [List<Balance>]) {
  expect found.is_stopped_by_count == runs.any(trace => not keeps_count(target, site, trace))
  expect found.is_stopped_by_limit == runs.any(trace => not keeps_limit(target, site, trace))
}

// Lays the runs end to end, with the last one twice, and follows the calendar through them.
fn expect_limit_across_joins(target: Reliability, site: Site, runs: [List<Balance>]) {
  limit = target.limit else return
  again: List<Balance> = if site.is_run_once { [] } else { runs[runs.size - 1] }
  var lacking = 0
  for at, month in runs.join([]) + again {
    if begins_year(site, at) { lacking = 0 }
    lacking += month.demand - month.supply
    expect lacking <= limit
  }
}

// Makes a target of either kind, with a limit that's less than `most`.
fn random_limited(edit rng: random.Rng, most: Int) -> Reliability {
  counts_years = rng.below(2) == 0
  Reliability { met: 1 + rng.below(10), out_of: 10, counts_years, limit: rng.below(most) }
}

test "a trace matches the plain version" (seed: Int) {
  var rng = random.new(seed)
  site = of_each_kind(random_site(edit rng, small))
  storage = random_storage(edit rng, small)
  draw = rng.below(200)
  expect site.trace(storage, draw) == lowest(plain_runs(site, plain_losses(site), storage, draw))
}

test "a replay by year matches the plain version, and adds up to the trace" (seed: Int) {
  var rng = random.new(seed)
  site = of_each_kind(random_site(edit rng, small))
  storage = random_storage(edit rng, small)
  draw = rng.below(200)
  (years, trace) = (site.years(storage, draw), site.trace(storage, draw))
  expect years == plain_years(site, lowest(plain_runs(site, plain_losses(site), storage, draw)))
  expect years.sum(year => year.months) == trace.size
  expect years.sum(year => year.demand) == trace.sum(month => month.demand)
  expect years.sum(year => year.supply) == trace.sum(month => month.supply)
  expect years.sum(year => year.short_months) == short_months(trace)
}

test "a yield and its drought match those found by trying every draw" (seed: Int) {
  var rng = random.new(seed)
  site = of_each_kind(random_site(edit rng, small))
  storage = random_storage(edit rng, small)
  expect_plain_search(site, storage, Reliability { met: 10 - rng.below(10), out_of: 10 })
}

test "a yield by the year matches the one found by trying every draw" (seed: Int) {
  var rng = random.new(seed)
  inflows = List.filled_by(1 + rng.below(60), _ => rng.below(small))
  site = of_each_kind(Site { ..random_site(edit rng, small), inflows })
  target = Reliability { met: 1 + rng.below(10), out_of: 10, counts_years: true }
  expect_plain_search(site, random_storage(edit rng, small), target)
}

test "a yield with a limit matches the one found by trying every draw" (seed: Int) {
  var rng = random.new(seed)
  inflows = List.filled_by(1 + rng.below(48), _ => rng.below(small))
  site = of_each_kind(Site { ..random_site(edit rng, small), inflows })
  target = random_limited(edit rng, small)
  expect_plain_search(site, random_storage(edit rng, small), target)
}

fn expect_plain_search(site: Site, storage: Storage, target: Reliability) {
  losses = plain_losses(site)

  // From this draw on, each month with a share asks for more water than there can be, and lacks
  // more than any limit.
  hopeless = (2 * small + (target.limit else 0)) * site.shares.sum()
  var draw = hopeless
  while not is_met(target, site, plain_runs(site, losses, storage, draw)) { draw -= 1 }

  if draw == hopeless {
    expect site.yields([storage], [target]) fails :unbounded_yield(0)
    return
  }

  found = site.yields([storage], [target])[0]
  expect found.draw == draw and found.rounded_draw == draw
  expect found.short_months == short_months(site.trace(storage, draw))

  at_yield = plain_runs(site, losses, storage, draw)
  expect_plain_years(found, plain_years(site, lowest(at_yield)))
  expect_limit_across_joins(target, site, at_yield)

  above_yield = plain_runs(site, losses, storage, draw + 1)
  expect_plain_stop(found, target, site, above_yield)
  expect plain_drought(site, lowest(above_yield), storage.capacity) == found.drought
}

// Replays each entry's yield, and one unit more, with the plain version.
fn expect_plain_table(site: Site, storages: [Storage], targets: [Reliability]) {
  for at, found in site.yields(storages, targets) {
    (storage, target) = (storages[at / targets.size], targets[at % targets.size])
    at_yield = large_runs(site, storage, found.draw)
    expect site.trace(storage, found.draw) == lowest(at_yield)
    expect is_met(target, site, at_yield) and found.short_months == short_months(lowest(at_yield))
    expect_plain_years(found, plain_years(site, lowest(at_yield)))
    expect_limit_across_joins(target, site, at_yield)

    above_yield = large_runs(site, storage, found.draw + 1)
    expect not is_met(target, site, above_yield)
    expect_plain_stop(found, target, site, above_yield)
    expect plain_drought(site, lowest(above_yield), storage.capacity) == found.drought
  }
}

test "a real dam's traces, yields and droughts match the plain version" (seed: Int) {
  var rng = random.new(seed)
  largest = each(100_000, 480_000_000, 10_000_000_000)
  inflows = List.filled_by(120, _ => rng.below(largest) / (1 + rng.below(20)))
  site = of_each_kind(Site { ..random_site(edit rng, largest), inflows })
  storages = List.filled_by(2, _ => random_storage(edit rng, largest))

  // At least ten months have a demand, so these targets are all above 0.
  out_of = 10 * site.shares.count(share => share > 0)
  targets = [0, 1 + rng.below(4), 5 + rng.below(5)].map(short => Reliability {
    met: out_of - short,
    out_of,
  })

  yearly = Reliability { met: 1 + rng.below(10), out_of: 10, counts_years: true }
  expect_plain_table(site, storages, targets + [yearly, random_limited(edit rng, largest / 2)])
}

test "the critical drought is the same wherever the record's ends fall" (seed: Int) {
  var rng = random.new(seed)
  site = repeating(Site { ..random_site(edit rng, small), water_year_start: 1 + rng.below(12) })
  (size, capacity) = (site.inflows.size, rng.below(small + 1))

  // The limit gives the target a largest draw, whatever the shares are.
  target = Reliability { met: 10 - rng.below(5), out_of: 10, limit: 1000 }
  found = site.yields([full(capacity)], [target])[0]
  trace = site.trace(full(capacity), found.draw + 1)
  if not are_ends_joined(site, trace, capacity) { return }

  // Where droughts tie, the ends decide which is earliest.
  droughts = plain_droughts(site, trace, capacity)
  worst = droughts.filter(((_, unmet)) => unmet == droughts[0].1).map(((drought, _)) => drought)
  for turn in 0..size {
    inflows = site.inflows[turn..] + site.inflows[..turn]
    turned = Site { ..site, inflows, first_month: (site.first_month - 1 + turn) % 12 + 1 }
    drought = turned.yields([full(capacity)], [target])[0].drought
    expect worst.any(
      other => other.first_month == (drought.first_month + turn) % size
        and other.dry_month == (drought.dry_month + turn) % size
        and other.last_month == (drought.last_month + turn) % size
    )
    expect drought.has_refilled
  }
}

test "a storage that takes many runs to settle matches the plain version" (seed: Int) {
  var rng = random.new(seed)

  // The inflow is small beside the storage, and the lake loses little or nothing.
  largest = 2000
  areas = [AreaRow { volume: 0, area: 0 }, AreaRow { volume: largest, area: rng.below(3) * 50 }]
  inflows = List.filled_by(12, _ => rng.below(40))
  site = repeating(Site { ..random_site(edit rng, largest), inflows, areas })

  out_of = site.shares.count(share => share > 0)
  targets = [out_of, out_of - rng.below(out_of)].map(met => Reliability { met, out_of })
  expect_plain_table(site, [random_storage(edit rng, largest)], targets)
}

test "years and limits match the plain version, where storage is slow to settle" (seed: Int) {
  var rng = random.new(seed)
  largest = 2000
  areas = [AreaRow { volume: 0, area: 0 }, AreaRow { volume: largest, area: rng.below(3) * 50 }]
  inflows = List.filled_by(48, _ => rng.below(40))
  site = repeating(Site { ..random_site(edit rng, largest), inflows, areas })
  target = Reliability { met: 1 + rng.below(4), out_of: 4, counts_years: true }
  targets = [target, random_limited(edit rng, 100)]
  expect_plain_table(site, [random_storage(edit rng, largest)], targets)
}

test "rounded yields match the plain version, and steps change nothing else" (seed: Int) {
  var rng = random.new(seed)
  site = of_each_kind(random_site(edit rng, small))
  storages = List.filled_by(2, _ => random_storage(edit rng, small))
  plain = List.filled_by(3, _ => random_limited(edit rng, small))
  targets = plain.map(target => {
    step: Int? = if rng.below(4) == 0 { none } else { 1 + rng.below(100) }
    Reliability { ..target, step }
  })

  // If no month has a demand, every draw meets every target.
  losses = plain_losses(site)
  if plain_trace(site, losses, storages[0], 1).all(month => month.demand == 0) {
    expect site.yields(storages, plain) fails :unbounded_yield(0)
    expect site.yields(storages, targets) fails :unbounded_yield(0)
    return
  }

  exact = site.yields(storages, plain)
  for at, found in site.yields(storages, targets) {
    (storage, target) = (storages[at / targets.size], targets[at % targets.size])
    expect Yield { ..found, rounded_draw: found.draw } == exact[at]

    // This takes the nearest multiple that meets the target, or the lower of two that tie.
    step = target.step else 1
    nearest = List
      .filled_by(found.draw / step + 2, times => times * step)
      .sorted_by(multiple => (multiple - found.draw).abs())
      .first_where(multiple => is_met(target, site, plain_runs(site, losses, storage, multiple)))
    expect nearest == found.rounded_draw
    expect_limit_across_joins(target, site, plain_runs(site, losses, storage, found.rounded_draw))
  }
}
