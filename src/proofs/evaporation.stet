part of evaporation

// Starting with more water never leaves less after evaporation, whatever the reservoir's shape.
pub proof fn more_leaves_more(evaporation: Evaporation, less: Volume, more: Volume) {
  require less <= more
  claim less - evaporation.loss(less) <= more - evaporation.loss(more)

  spec at = evaporation.point_below(less)
  if at + 1 < evaporation.points.size {
    spec below = evaporation.points[at]
    spec above = evaporation.points[at + 1]
    if more < above.volume {
      is_gentle_or_steep(below, above, less, more)
    } else {
      is_gentle_or_steep(below, above, less, less)
    }
  }
}

// Between two rows, either the loss grows no faster than the storage, or it grows so fast that the
// lower row is left with the most.
proof fn is_gentle_or_steep(below: Point, above: Point, less: Volume, more: Volume) {
  require below.volume <= less <= more < above.volume, below.litres <= above.litres

  spec at_less = litres_between(below, above, less)
  spec at_more = litres_between(below, above, more)
  claim if above.litres - below.litres <= litres_per_cubic_metre * (above.volume - below.volume) {
    at_more - at_less <= litres_per_cubic_metre * (more - less)
      and above.litres - at_less <= litres_per_cubic_metre * (above.volume - less)
  } else {
    at_less - below.litres >= litres_per_cubic_metre * (less - below.volume)
  }

  spec rise = above.litres - below.litres
  spec height = above.volume - below.volume
  if rise <= litres_per_cubic_metre * height {
    prove (at_more - at_less - 1) * height < litres_per_cubic_metre * (more - less) * height
  }
}
