// Spreads a year's draw over its months.

import ./refusal { Refusal }
import ./units { CalendarMonth, Volume, max_volume }

// How demand varies through the year. A month's part of the draw is its share over the total.
pub type Season { pub readonly shares: [Volume; 12], pub readonly total: Int }
  where total > 0 and shares.all(share => share <= total)
  claim @total == @shares.sum()

pub fn read_season(shares: [Int; 12]) -> Season fails Refusal {
  claim succeeds == are_valid_shares(shares)
  claim if succeeds {
    every month in 0..12 { result.shares[month] == shares[month] }
  }

  claim if fails refusal { is_share_fault(refusal, shares) }

  var checked = [Volume(0); 12]
  for at, share in shares { checked[at] = Volume.of(share) else fail :bad_share(at) }

  total: Int = checked.sum()
  if total == 0 { fail :no_demand }
  Season { shares: checked, total }
}

pub spec fn are_valid_shares(shares: [Int; 12]) -> Bool {
  shares.all(share => 0 <= share <= max_volume) and shares.any(share => share > 0)
}

// Whether the refusal names the first share that's out of range, or rightly says that all are 0.
pub spec fn is_share_fault(refusal: Refusal, shares: [Int; 12]) -> Bool {
  match refusal {
    :bad_share(at) => shares.find_where(share => not 0 <= share <= max_volume) == at
    :no_demand => shares.all(share => share == 0)
    else => false
  }
}

// Returns a month's part of a year's draw, rounded up.
//
// Carrying remainders from month to month would make the year add up exactly. But a larger draw
// could then ask less of some month, and the search for the yield relies on that never happening.
pub fn Season.demand(self, draw: Volume, month: CalendarMonth) -> Volume {
  claim (result - 1) * @total < draw * @shares[month] <= result * @total

  draw.mul_div(@shares[month], @total, :ceiling) else never
}

pub proof fn more_draw_asks_more(season: Season, less: Volume, more: Volume, month: CalendarMonth) {
  require less <= more
  claim season.demand(less, month) <= season.demand(more, month)
}

// A year's demands cover the draw that was promised, and overshoot it by less than 12.
pub proof fn year_covers_the_draw(season: Season, draw: Volume) {
  claim draw <= range_list(0, 12).sum(month => season.demand(draw, month)) < draw + 12

  months_cover_their_shares(season, draw, 12)
}

proof fn months_cover_their_shares(season: Season, draw: Volume, count: Int) {
  require 0 <= count <= 12

  spec asked = range_list(0, count).sum(month => season.demand(draw, month))
  spec due = draw * season.shares[..count].sum()
  claim due <= asked * season.total <= due + count * (season.total - 1)

  if count > 0 { months_cover_their_shares(season, draw, count - 1) }
}
