// Compares the library with its plain version, on random sites.

import /src/balance { Balance }
import /src/reliability { Reliability }
import /src/study { Storage }
import /src/tally { WorstYear }
import /src/year_totals { WaterYear }
import /src/yields { Yield }
import ./helpers { Site, area_table, full }
import ./plain_model {
  are_ends_joined, begins_year, every_run_meets, keeps_count, keeps_limit, large_runs, lowest,
  plain_drought, plain_droughts, plain_losses, plain_runs, plain_trace, plain_years, short_months,
  shortfall, small,
}
import ./random_sites { of_each_kind, random_limited, random_site, random_storage, repeating }

import random

// Compares an entry with the years of its yield's trace.
fn expect_plain_years(found: Yield, years: [WaterYear]) {
  short = years.filter(year => year.short_months > 0)
  expect found.short_years == short.size

  worst = short.first_where(year => short.all(other => shortfall(other) <= shortfall(year)))
  expect found.worst_year == worst.map(year => WorstYear {
    first_month: year.first_month,
    shortfall: shortfall(year),
    joins_ends: year.joins_ends,
  })
}

// Compares an entry with the runs at one unit more than its yield.
fn expect_plain_stop(found: Yield, target: Reliability, site: Site, runs: [List<Balance>]) {
  expect found.is_stopped_by_count == runs.any(trace => not keeps_count(target, site, trace))
  expect found.is_stopped_by_limit == runs.any(trace => not keeps_limit(target, site, trace))
}

// Lays the runs end to end, with the last one twice, and follows the calendar through them.
fn expect_limit_across_joins(target: Reliability, site: Site, runs: [List<Balance>]) {
  limit = target.limit else return
  again: List<Balance> = if site.is_run_once { [] } else { runs[runs.size - 1] }
  var lacking = 0
  for at, month in runs.join([]) + again {
    if begins_year(site, at) { lacking = 0 }
    lacking += month.demand - month.supply
    expect lacking <= limit
  }
}

// Replays an entry's yield, and one unit more. `runs_at` gives the plain version's runs for a draw.
fn expect_plain_entry(
  found: Yield,
  site: Site,
  storage: Storage,
  target: Reliability,
  runs_at: fn(Int) -> List<List<Balance>>,
) {
  at_yield = runs_at(found.draw)
  expect every_run_meets(target, site, at_yield)
  expect site.trace(storage, found.draw) == lowest(at_yield)
  expect found.short_months == short_months(lowest(at_yield))
  expect_plain_years(found, plain_years(site, lowest(at_yield)))
  expect_limit_across_joins(target, site, at_yield)

  above_yield = runs_at(found.draw + 1)
  expect not every_run_meets(target, site, above_yield)
  expect_plain_stop(found, target, site, above_yield)
  expect plain_drought(site, lowest(above_yield), storage.capacity) == found.drought
}

// Finds a small reservoir's yield by trying every draw, and compares the library's entry with it.
fn expect_plain_search(site: Site, storage: Storage, target: Reliability) {
  losses = plain_losses(site)

  // From this draw on, each month with a share asks for more water than there can be, and lacks
  // more than any limit.
  hopeless = (2 * small + (target.limit else 0)) * site.shares.sum()
  var draw = hopeless
  while not every_run_meets(target, site, plain_runs(site, losses, storage, draw)) { draw -= 1 }

  if draw == hopeless {
    expect site.yields([storage], [target]) fails :unbounded_yield(0)
    return
  }

  found = site.yields([storage], [target])[0]
  expect found.draw == draw and found.rounded_draw == draw
  expect_plain_entry(found, site, storage, target, at => plain_runs(site, losses, storage, at))
}

// Replays each entry of a table whose reservoirs are too large to try every draw.
fn expect_plain_table(site: Site, storages: [Storage], targets: [Reliability]) {
  for at, found in site.yields(storages, targets) {
    (storage, target) = (storages[at / targets.size], targets[at % targets.size])
    expect_plain_entry(found, site, storage, target, draw => large_runs(site, storage, draw))
  }
}

test "a trace matches the plain version" (seed: Int) {
  var rng = random.new(seed)
  site = of_each_kind(random_site(edit rng, small))
  storage = random_storage(edit rng, small)
  draw = rng.below(200)
  expect site.trace(storage, draw) == lowest(plain_runs(site, plain_losses(site), storage, draw))
}

test "a replay by year matches the plain version, and adds up to the trace" (seed: Int) {
  var rng = random.new(seed)
  site = of_each_kind(random_site(edit rng, small))
  storage = random_storage(edit rng, small)
  draw = rng.below(200)
  (years, trace) = (site.years(storage, draw), site.trace(storage, draw))
  expect years == plain_years(site, lowest(plain_runs(site, plain_losses(site), storage, draw)))
  expect years.sum(year => year.months) == trace.size
  expect years.sum(year => year.demand) == trace.sum(month => month.demand)
  expect years.sum(year => year.supply) == trace.sum(month => month.supply)
  expect years.sum(year => year.short_months) == short_months(trace)
}

test "a yield and its drought match those found by trying every draw" (seed: Int) {
  var rng = random.new(seed)
  site = of_each_kind(random_site(edit rng, small))
  storage = random_storage(edit rng, small)
  expect_plain_search(site, storage, Reliability { met: 10 - rng.below(10), out_of: 10 })
}

test "a yield by the year matches the one found by trying every draw" (seed: Int) {
  var rng = random.new(seed)
  inflows = List.filled_by(1 + rng.below(60), _ => rng.below(small))
  site = of_each_kind(Site { ..random_site(edit rng, small), inflows })
  target = Reliability { met: 1 + rng.below(10), out_of: 10, counts_years: true }
  expect_plain_search(site, random_storage(edit rng, small), target)
}

test "a yield with a limit matches the one found by trying every draw" (seed: Int) {
  var rng = random.new(seed)
  inflows = List.filled_by(1 + rng.below(48), _ => rng.below(small))
  site = of_each_kind(Site { ..random_site(edit rng, small), inflows })
  target = random_limited(edit rng, small)
  expect_plain_search(site, random_storage(edit rng, small), target)
}

test "a real dam's traces, yields and droughts match the plain version" (seed: Int) {
  var rng = random.new(seed)
  largest = each(100_000, 480_000_000, 10_000_000_000)
  inflows = List.filled_by(120, _ => rng.below(largest) / (1 + rng.below(20)))
  site = of_each_kind(Site { ..random_site(edit rng, largest), inflows })
  storages = List.filled_by(2, _ => random_storage(edit rng, largest))

  // At least ten months have a demand, so these targets are all above 0.
  out_of = 10 * site.shares.count(share => share > 0)
  targets = [0, 1 + rng.below(4), 5 + rng.below(5)].map(short => Reliability {
    met: out_of - short,
    out_of,
  })

  yearly = Reliability { met: 1 + rng.below(10), out_of: 10, counts_years: true }
  expect_plain_table(site, storages, targets + [yearly, random_limited(edit rng, largest / 2)])
}

test "the critical drought is the same wherever the record's ends fall" (seed: Int) {
  var rng = random.new(seed)
  site = repeating(Site { ..random_site(edit rng, small), water_year_start: 1 + rng.below(12) })
  (size, capacity) = (site.inflows.size, rng.below(small + 1))

  // The limit gives the target a largest draw, whatever the shares are.
  target = Reliability { met: 10 - rng.below(5), out_of: 10, limit: 1000 }
  found = site.yields([full(capacity)], [target])[0]
  trace = site.trace(full(capacity), found.draw + 1)
  if not are_ends_joined(site, trace, capacity) { return }

  // Where droughts tie, the ends decide which is earliest.
  droughts = plain_droughts(site, trace, capacity)
  worst = droughts.filter(((_, unmet)) => unmet == droughts[0].1).map(((drought, _)) => drought)
  for turn in 0..size {
    inflows = site.inflows[turn..] + site.inflows[..turn]
    turned = Site { ..site, inflows, first_month: (site.first_month - 1 + turn) % 12 + 1 }
    drought = turned.yields([full(capacity)], [target])[0].drought
    expect worst.any(
      other => other.first_month == (drought.first_month + turn) % size
        and other.dry_month == (drought.dry_month + turn) % size
        and other.last_month == (drought.last_month + turn) % size
    )
    expect drought.has_refilled
  }
}

test "a storage that takes many runs to settle matches the plain version" (seed: Int) {
  var rng = random.new(seed)

  // The inflow is small beside the storage, and the lake loses little or nothing.
  largest = 2000
  areas = area_table([(0, 0), (largest, rng.below(3) * 50)])
  inflows = List.filled_by(12, _ => rng.below(40))
  site = repeating(Site { ..random_site(edit rng, largest), inflows, areas })

  out_of = site.shares.count(share => share > 0)
  targets = [out_of, out_of - rng.below(out_of)].map(met => Reliability { met, out_of })
  expect_plain_table(site, [random_storage(edit rng, largest)], targets)
}

test "years and limits match the plain version, where storage is slow to settle" (seed: Int) {
  var rng = random.new(seed)
  largest = 2000
  areas = area_table([(0, 0), (largest, rng.below(3) * 50)])
  inflows = List.filled_by(48, _ => rng.below(40))
  site = repeating(Site { ..random_site(edit rng, largest), inflows, areas })
  target = Reliability { met: 1 + rng.below(4), out_of: 4, counts_years: true }
  targets = [target, random_limited(edit rng, 100)]
  expect_plain_table(site, [random_storage(edit rng, largest)], targets)
}

test "rounded yields match the plain version, and steps change nothing else" (seed: Int) {
  var rng = random.new(seed)
  site = of_each_kind(random_site(edit rng, small))
  storages = List.filled_by(2, _ => random_storage(edit rng, small))
  plain = List.filled_by(3, _ => random_limited(edit rng, small))
  targets = plain.map(target => {
    step: Int? = if rng.below(4) == 0 { none } else { 1 + rng.below(100) }
    Reliability { ..target, step }
  })

  // If no month has a demand, every draw meets every target.
  losses = plain_losses(site)
  if plain_trace(site, losses, storages[0], 1).all(month => month.demand == 0) {
    expect site.yields(storages, plain) fails :unbounded_yield(0)
    expect site.yields(storages, targets) fails :unbounded_yield(0)
    return
  }

  exact = site.yields(storages, plain)
  for at, found in site.yields(storages, targets) {
    (storage, target) = (storages[at / targets.size], targets[at % targets.size])
    expect Yield { ..found, rounded_draw: found.draw } == exact[at]

    // This takes the nearest multiple that meets the target, or the lower of two that tie.
    step = target.step else 1
    nearest = List
      .filled_by(found.draw / step + 2, times => times * step)
      .sorted_by(multiple => (multiple - found.draw).abs())
      .first_where(
        multiple => every_run_meets(target, site, plain_runs(site, losses, storage, multiple))
      )
    expect nearest == found.rounded_draw
    expect_limit_across_joins(target, site, plain_runs(site, losses, storage, found.rounded_draw))
  }
}
