part of evaporation

import ../loss_rule { depth_times_area, loss_between }

// Starting with more water never leaves less after evaporation, whatever the reservoir's shape.
pub proof fn more_leaves_more(evaporation: Evaporation, less: Volume, more: Volume) {
  require less <= more
  claim less - evaporation.loss(less) <= more - evaporation.loss(more)

  spec at = evaporation.point_below(less)
  if at + 1 < evaporation.points.size {
    spec below = evaporation.points[at]
    spec above = evaporation.points[at + 1]
    if more < above.volume {
      is_gentle_or_steep(below, above, less, more)
    } else {
      is_gentle_or_steep(below, above, less, less)
    }
  }
}

// Starting with more water never loses less, since the area never falls as the volume rises.
pub proof fn more_loses_more(evaporation: Evaporation, less: Volume, more: Volume) {
  require less <= more
  claim evaporation.loss(less) <= evaporation.loss(more)

  if less < more { more_loses_more(evaporation, less, more - 1) }
}

// Between two rows, either the loss grows no faster than the storage, or it grows so fast that the
// lower row is left with the most.
proof fn is_gentle_or_steep(below: Point, above: Point, less: Volume, more: Volume) {
  require below.volume <= less <= more < above.volume, below.litres <= above.litres

  spec at_less = litres_between(below, above, less)
  spec at_more = litres_between(below, above, more)
  claim if above.litres - below.litres <= litres_per_cubic_metre * (above.volume - below.volume) {
    at_more - at_less <= litres_per_cubic_metre * (more - less)
      and above.litres - at_less <= litres_per_cubic_metre * (above.volume - less)
  } else {
    at_less - below.litres >= litres_per_cubic_metre * (less - below.volume)
  }

  spec rise = above.litres - below.litres
  spec height = above.volume - below.volume
  if rise <= litres_per_cubic_metre * height {
    prove (at_more - at_less - 1) * height < litres_per_cubic_metre * (more - less) * height
  }
}

// Whether each point was worked out from the row at the same index.
spec fn are_points_of(points: [Point], areas: [AreaRow], depth: Int) -> Bool {
  points.size <= areas.size and every at, point in points {
    point.volume == areas[at].volume and point.litres == areas[at].area * depth
  }
}

// The code only looks at the rows below a storage, where the rule looks at every smaller storage.
proof fn loses_what_is_due(
  evaporation: Evaporation,
  areas: [AreaRow],
  depth: Int,
  storage: Volume,
) {
  require evaporation.points.size == areas.size, are_points_of(evaporation.points, areas, depth)
  claim evaporation.loss(storage) == due_loss(areas, depth, storage)

  loses_depth_times_area(evaporation, areas, depth, storage)
  if storage > 0 {
    loses_what_is_due(evaporation, areas, depth, storage - 1)
    more_leaves_more(evaporation, storage - 1, storage)
  }
}

proof fn loses_depth_times_area(
  evaporation: Evaporation,
  areas: [AreaRow],
  depth: Int,
  storage: Volume,
) {
  require evaporation.points.size == areas.size, are_points_of(evaporation.points, areas, depth)

  spec at = evaporation.point_below(storage)
  spec below = evaporation.points[at]
  spec uncut = depth_times_area(areas, depth, storage)
  claim evaporation.loss(storage) == min(uncut, storage - below.most_left)
  claim if storage == below.volume { uncut == to_volume(below.litres) }

  prove areas.last_where(row => row.volume <= storage) == areas[at]
  prove areas.first_where(row => row.volume > storage) == areas.get(at + 1)
  if at + 1 < areas.size {
    rounding_twice_is_exact(
      below,
      evaporation.points[at + 1],
      areas[at],
      areas[at + 1],
      depth,
      storage,
    )
  }
}

// Rounding up to a litre and then to a cubic metre is the same as rounding up once.
proof fn rounding_twice_is_exact(
  below: Point,
  above: Point,
  lower: AreaRow,
  upper: AreaRow,
  depth: Int,
  storage: Volume,
) {
  require below.volume <= storage < above.volume, below.litres <= above.litres
  require below.volume == lower.volume, below.litres == lower.area * depth
  require above.volume == upper.volume, above.litres == upper.area * depth
  claim to_volume(litres_between(below, above, storage))
    == loss_between(lower, upper, depth, storage)

  spec height = above.volume - below.volume
  spec litres = litres_between(below, above, storage)
  spec exact = below.litres * height + (above.litres - below.litres) * (storage - below.volume)
  prove (litres - 1) * height < exact <= litres * height
  spec volume = to_volume(litres)
  prove volume == exact.ceil_div(1000 * height)
}
