import /reservoir
import /src/reliability { Reliability }
import /src/study { Storage }
import /src/units { max_area, max_volume }
import ./helpers { Site, area_table, blank_yield, dry_spell, full, percent, vast_lake }

test "the table has a row for each storage, in the order given" {
  table = dry_spell.yields([full(90), full(0)], [percent(100), percent(50), percent(80)])
  expect table.map(entry => entry.draw / 12) == [40, 90, 50, 0, 90, 10]
  expect table.map(entry => entry.short_months) == [0, 2, 1, 0, 3, 1]
}

test "a reservoir that begins low promises less" {
  site = Site { inflows: [10, 10, 90] }
  table = site.yields([full(60), Storage { capacity: 60, initial: 20 }], [percent(100)])
  expect table.map(entry => entry.draw / 12) == [40, 20]
}

test "a part of a year counts just its own months that ask for water" {
  // Six of these eighteen months do, so one may be short.
  site = Site {
    inflows: [100, 40, 70] + List.filled(9, 0) + [90, 100, 100, 0, 0, 0],
    shares: [1, 1, 1, 0, 0, 0, 0, 0, 0, 0, 0, 0],
  }

  entry = site.yields([full(0)], [Reliability { met: 5, out_of: 6 }])[0]
  expect (entry.draw, entry.short_months) == (210, 1)
}

test "a table with no storages or no targets is empty" {
  expect dry_spell.yields([], [percent(100)]) == []
  expect dry_spell.yields([full(90)], []) == []
}

test "a bad storage or target is refused by its index" {
  target = each(percent(0), percent(101), percent(-5), Reliability { met: 0, out_of: 0 })
  expect dry_spell.yields([full(90)], [percent(100), target]) fails :bad_target(1)
  expect dry_spell.yields([full(90), full(1001)], [percent(100)]) fails :bad_capacity(1)
}

test "a bad initial volume is refused by its storage's index" {
  var storages = [full(90); 3]
  at = each(0..3)
  storages[at].initial = each(-1, 91)
  expect dry_spell.yields(storages, [percent(100), percent(80)]) fails :bad_initial(at)
}

test "a bad storage is refused before any yield is searched for" {
  // A search would find that the first entry has no largest draw, and refuse that instead.
  site = Site { ..dry_spell, shares: [0, 0, 0, 0, 0, 0, 0, 0, 0, 0, 0, 1] }
  overfull = Storage { capacity: 90, initial: 91 }
  expect site.yields([full(90)], [percent(50)]) fails :unbounded_yield(0)
  expect site.yields([full(90), full(1001)], [percent(50)]) fails :bad_capacity(1)
  expect site.yields([full(90), overfull], [percent(50)]) fails :bad_initial(1)
}

test "a yield with no limit is refused by its index in the table, and not in its row" {
  // Only the full reservoir can supply the largest draw for a month, which is enough for 50%.
  site = Site { inflows: [0, 0], areas: vast_lake }
  storages = [full(0), full(90), full(max_volume / 10)]
  expect site.yields(storages, [percent(100), percent(50), percent(90)]) fails :unbounded_yield(7)
}

test "a refusal leaves the whole table alone" {
  // The first month can supply any draw, which is enough for 50%.
  study = Site { inflows: [max_volume, 0] }.study()
  targets = [percent(100), percent(50)]
  var table = [blank_yield; 2]
  expect reservoir.fill_yield_table(study, [full(90)], targets, edit table) fails :unbounded_yield(
    1
  )
  expect reservoir.fill_yield_table(study, [full(90)], targets[..1], edit table) fails :wrong_size
  expect table == [blank_yield; 2]
}

test "the largest volumes give exact answers" {
  areas = area_table([(0, 0), (max_volume, max_area)])
  site = Site { inflows: List.filled(24, 0), areas }
  expect site.yields([full(max_volume)], [percent(100)])[0].draw == max_volume / 24 * 12

  flooded = Site { ..site, inflows: List.filled(24, max_volume) }
  expect flooded.yields([full(max_volume)], [percent(100)]) fails :unbounded_yield(0)
}

test "a river that never flows promises nothing" {
  site = Site { inflows: List.filled(12, 0), evaporation: [1000; 12] }
  expect site.yields([full(0), full(100)], [percent(100)]).map(entry => entry.draw) == [0, 0]
}
