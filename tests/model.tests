// Compares the library with a slow, plain version that shares none of its code.

import /src/balance { Balance }
import /src/drought { Drought }
import /src/reliability { Reliability }
import /src/study { Storage }
import /src/surface { AreaRow }
import ./helpers { Site }

import random

const largest = 30

// Makes a small site. Its area table often has shelves that dry up within a month.
fn random_site(edit rng: random.Rng) -> Site {
  var areas: List<AreaRow> = [AreaRow { volume: 0, area: rng.below(2) * rng.below(10) }]
  while areas[areas.size - 1].volume < largest {
    below = areas[areas.size - 1]
    rise = if rng.below(4) == 0 { rng.below(60) } else { rng.below(8) }
    areas.push(AreaRow { volume: below.volume + 1 + rng.below(15), area: below.area + rise })
  }

  var shares = [0; 12], evaporation = [0; 12]
  for month in 0..12 {
    shares[month] = rng.below(3)
    evaporation[month] = rng.below(250)
  }

  shares[rng.below(12)] = 3
  inflows = List.filled_by(1 + rng.below(30), _ => rng.below(largest))
  Site { inflows, first_month: 1 + rng.below(12), shares, evaporation, areas }
}

// The depth times the area, as one exact fraction that's rounded up.
fn plain_loss(areas: [AreaRow], depth: Int, stored: Int) -> Int {
  upper = areas.find_where(row => row.volume > 0 and row.volume >= stored) else panic("no row")
  (a, b) = (areas[upper - 1], areas[upper])
  weighted = a.area * (b.volume - stored) + b.area * (stored - a.volume)
  (depth * weighted).ceil_div(1000 * (b.volume - a.volume))
}

// For each month and storage, the loss that leaves as much as any smaller storage is left with.
fn plain_losses(site: Site) -> List<List<Int>> {
  site.evaporation.map(depth => List.filled_by(largest + 1, stored => {
    left = List.filled_by(stored + 1, less => less - plain_loss(site.areas, depth, less))
    stored - (left.max() else panic("there's at least one"))
  }))
}

fn plain_trace(site: Site, losses: [List<Int>], storage: Storage, draw: Int) -> List<Balance> {
  var trace = List<Balance>(), water = storage.initial
  for at, inflow in site.inflows {
    month = (site.first_month - 1 + at) % 12
    start = water
    demand = (draw * site.shares[month]).ceil_div(site.shares.sum())
    water += inflow
    evaporation = min(losses[month][start], water)
    water -= evaporation
    supply = min(demand, water)
    water -= supply
    spill = max(water - storage.capacity, 0)
    water -= spill
    trace.push(Balance { start, inflow, demand, supply, evaporation, spill, end: water })
  }

  trace
}

fn short_months(trace: [Balance]) -> Int { trace.count(month => month.supply < month.demand) }

// Grows a drought outward from each short month, and keeps the first of the worst.
fn plain_drought(trace: [Balance], capacity: Int) -> Drought? {
  var worst: Drought? = none, most = 0
  for dry_month, month in trace {
    if month.supply == month.demand { continue }

    var first_month = dry_month, last_month = dry_month
    while first_month > 0 and trace[first_month].start < capacity { first_month -= 1 }
    while last_month < trace.size - 1 and trace[last_month].end < capacity { last_month += 1 }

    shortfall = trace[first_month..=last_month].sum(each => each.demand - each.supply)
    if shortfall > most {
      has_refilled = trace[last_month].end == capacity
      (worst, most) = (Drought { first_month, dry_month, last_month, has_refilled }, shortfall)
    }
  }

  worst
}

fn random_storage(edit rng: random.Rng) -> Storage {
  capacity = rng.below(largest + 1)
  Storage { capacity, initial: if rng.below(2) == 0 { capacity } else { rng.below(capacity + 1) } }
}

test "a trace matches the plain version" (seed: Int) {
  var rng = random.new(seed)
  site = random_site(edit rng)
  storage = random_storage(edit rng)
  draw = rng.below(200)
  expect site.trace(storage, draw) == plain_trace(site, plain_losses(site), storage, draw)
}

test "a yield and its drought match those found by trying every draw" (seed: Int) {
  var rng = random.new(seed)
  site = random_site(edit rng)
  storage = random_storage(edit rng)
  target = Reliability { met: 10 - rng.below(6), out_of: 10 }
  losses = plain_losses(site)

  // From this draw on, each month with a share asks for more water than there can be.
  hopeless = 2 * largest * site.shares.sum()
  var draw = hopeless
  loop {
    met = site.inflows.size - short_months(plain_trace(site, losses, storage, draw))
    if met * target.out_of >= target.met * site.inflows.size { break }
    draw -= 1
  }

  if draw == hopeless {
    expect site.yields([storage], [target]) fails :unbounded_yield(0)
    return
  }

  found = site.yields([storage], [target])[0]
  expect found.draw == draw
  expect found.short_months == short_months(site.trace(storage, draw))
  expect plain_drought(plain_trace(site, losses, storage, draw + 1), storage.capacity)
    == found.drought
}
