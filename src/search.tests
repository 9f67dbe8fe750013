import /tests/helpers { Site, area_table, dry_spell }
import ./runs { find_lowest_run }

// Returns the largest draw and its short months, for a reservoir that begins full.
fn search(site: Site, capacity: Volume, allowed: Size) -> (Int, Int)? {
  (study, dam) = (site.study(), Dam { capacity, initial: capacity })
  best = try largest_draw(study, dam, Allowance { short_periods: allowed })
  (best, run(study, find_lowest_run(study, dam, best), best).tally.short_months)
}

test "the firm yield spreads the storage over the dry spell" {
  expect search(dry_spell, 0, 0) == (0, 0)
  expect search(dry_spell, 30, 0) == (20 * 12, 0)
  expect search(dry_spell, 90, 0) == (40 * 12, 0)
}

test "each short month that's allowed buys a larger draw" {
  expect search(dry_spell, 90, 1) == (50 * 12, 1)
  expect search(dry_spell, 90, 2) == (90 * 12, 2)
}

test "evaporation comes out of the yield" {
  areas = area_table([(0, 50), (90, 50)])
  expect search(Site { ..dry_spell, areas, evaporation: [100; 12] }, 90, 0) == (35 * 12, 0)
}

test "there's no largest draw if every month with a demand may be short" {
  site = Site { ..dry_spell, shares: [1, 1, 0, 0, 0, 0, 0, 0, 0, 0, 0, 0] }
  expect search(site, 90, 1) == (180 * 2, 1)
  expect search(site, 90, 2) is none
}
