// States what a month's evaporation should take, in terms of the numbers that the caller gave.
// evaporation.stet is proved against this, so the two mustn't share any code or constant.

part proofs/loss_rule

import ./surface { AreaRow, is_valid_table }

// The depth in millimetres times the area at this storage, rounded up to a whole cubic metre. The
// area lies on a straight line between the rows on either side.
pub spec fn depth_times_area(areas: [AreaRow], depth: Int, storage: Int) -> Int {
  below = areas.last_where(row => row.volume <= storage) else return 0
  above =
    areas.first_where(row => row.volume > storage) else return (depth * below.area).ceil_div(1000)

  loss_between(below, above, depth, storage)
}

pub spec fn loss_between(below: AreaRow, above: AreaRow, depth: Int, storage: Int) -> Int {
  require below.volume < above.volume

  weighted = below.area * (above.volume - storage) + above.area * (storage - below.volume)
  (depth * weighted).ceil_div(1000 * (above.volume - below.volume))
}

// The depth times the area, cut where that would leave less than one cubic metre less in storage
// would be left with.
pub spec fn due_loss(areas: [AreaRow], depth: Int, storage: Int) -> Int {
  uncut = depth_times_area(areas, depth, storage)
  if storage <= 0 { uncut } else { min(uncut, due_loss(areas, depth, storage - 1) + 1) }
}

// Whether no cubic metre of storage adds more than a cubic metre to the loss. That's so unless the
// lake has a shelf that's shallower than the month's evaporation.
pub spec fn has_no_shelf(areas: [AreaRow], depth: Int) -> Bool {
  every at in 1..areas.size {
    depth * (areas[at].area - areas[at - 1].area)
      <= 1000 * (areas[at].volume - areas[at - 1].volume)
  }
}

// Cutting the loss would flatter a yield, so it never happens to an ordinary lake.
pub proof fn only_a_shelf_is_cut(areas: [AreaRow], depth: Int, storage: Int) {
  require is_valid_table(areas), depth >= 0, has_no_shelf(areas, depth), storage >= 0
  claim due_loss(areas, depth, storage) == depth_times_area(areas, depth, storage)

  if storage > 0 {
    only_a_shelf_is_cut(areas, depth, storage - 1)
    loss_grows_gently(areas, depth, storage - 1)
  }
}
