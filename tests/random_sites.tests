// Makes random sites, storages and targets.

import /src/reliability { Reliability }
import /src/study { Storage }
import /src/surface { AreaRow }
import ./helpers { Site }

import random

// Makes a site for storages up to `largest`. Its area table often has shelves that dry up within a
// month.
pub fn random_site(edit rng: random.Rng, largest: Int) -> Site {
  var areas: List<AreaRow> = [AreaRow { volume: 0, area: rng.below(2) * rng.below(largest / 3) }]
  while areas[areas.size - 1].volume < largest {
    below = areas[areas.size - 1]
    rise = if rng.below(4) == 0 { rng.below(2 * largest) } else { rng.below(largest * 4 / 15) }
    volume = below.volume + 1 + rng.below(largest / 2)
    areas.push(AreaRow { volume, area: below.area + rise })
  }

  var shares = [0; 12], evaporation = [0; 12]
  for month in 0..12 {
    shares[month] = rng.below(3)
    evaporation[month] = rng.below(250)
  }

  shares[rng.below(12)] = 3
  inflows = List.filled_by(1 + rng.below(30), _ => rng.below(largest))
  first_month = 1 + rng.below(12)
  water_year_start: Int? = if rng.below(4) == 0 { none } else { 1 + rng.below(12) }
  Site { inflows, first_month, shares, evaporation, areas, water_year_start }
}

pub fn random_storage(edit rng: random.Rng, largest: Int) -> Storage {
  capacity = rng.below(largest + 1)
  Storage { capacity, initial: if rng.below(2) == 0 { capacity } else { rng.below(capacity + 1) } }
}

// Makes the record repeat, by adding its own first months until it's whole years.
pub fn repeating(site: Site) -> Site {
  inflows =
    List.filled_by(site.inflows.size.round_up(12), at => site.inflows[at % site.inflows.size])
  Site { ..site, inflows, is_run_once: false }
}

pub fn of_each_kind(site: Site) -> Site {
  if each(true, false) { site } else { repeating(site) }
}

// Makes a target of either kind, with a limit that's less than `most`.
pub fn random_limited(edit rng: random.Rng, most: Int) -> Reliability {
  counts_years = rng.below(2) == 0
  Reliability { met: 1 + rng.below(10), out_of: 10, counts_years, limit: rng.below(most) }
}
