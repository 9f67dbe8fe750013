// Works out what a month's evaporation takes from storage.

part proofs/evaporation

import ./loss_rule { due_loss }
import ./refusal { Refusal }
import ./surface { AreaRow, Surface }
import ./units { Depth, Volume, max_area, max_evaporation, max_volume }

// A millimetre over a square metre is a litre.
type Litres = Int where 0 <= it <= max_area * max_evaporation
const litres_per_cubic_metre = 1000

// The storage that's left after evaporation. It's negative if the loss runs into the month's
// inflow.
type Remainder = Int where -max_volume <= it <= max_volume

// What evaporates at one row of the area table.
data Point {
  volume: Volume,
  litres: Litres,
  // The most that's left of this row's volume, or of any lower row's.
  most_left: Remainder,
}

// The losses of one calendar month.
pub type Evaporation { points: List<Point> }
  claim @points.size > 0 and @points[0].volume == 0
  claim are_in_order(@points)

spec fn are_in_order(points: [Point]) -> Bool {
  every upper, point in points {
    left = point.volume - to_volume(point.litres)
    left <= point.most_left <= point.volume
      and point.most_left
        == (if upper == 0 { left } else { max(points[upper - 1].most_left, left) })
      and every lower in 0..upper {
        points[lower].volume < point.volume
          and points[lower].litres <= point.litres
          and points[lower].most_left <= point.most_left
      }
  }
}

// Rounds up, so that rounding never flatters a yield.
fn to_volume(litres: Litres) -> Volume { litres.ceil_div(litres_per_cubic_metre) }

// Whether the loss at every storage is the one that's due for this area table and depth.
pub spec fn Evaporation.is_for(self, areas: [AreaRow], depth: Int) -> Bool {
  every storage in 0..=max_volume { @loss(storage) == due_loss(areas, depth, storage) }
}

pub fn Evaporation.new(surface: Surface, depth: Depth) -> Evaporation {
  claim result.is_for(surface.rows(), depth)

  var points = List<Point>(), most_left: Remainder = -max_volume
  for at, level in surface.levels {
    invariant points.size == at and are_in_order(points)
    invariant most_left == if at == 0 { -max_volume } else { points[at - 1].most_left }

    // This is what ties the points to the caller's table.
    invariant are_points_of(points, surface.rows(), depth)

    litres = level.area * depth
    most_left = max(most_left, level.volume - to_volume(litres))
    points.push(Point { volume: level.volume, litres, most_left })
  }

  evaporation = Evaporation { points }
  prove every storage in 0..=max_volume {
    evaporation.loss(storage) == due_loss(surface.rows(), depth, storage)
  } by {
    loses_what_is_due(evaporation, surface.rows(), depth, storage)
  }

  evaporation
}

// Returns each calendar month's losses, given its evaporation in millimetres.
pub fn read_evaporation(surface: Surface, depths: [Int; 12]) -> List<Evaporation> fails Refusal {
  claim succeeds == are_valid_depths(depths)
  claim if succeeds { result.size == 12 }
  claim if succeeds {
    every month in 0..12 { result[month].is_for(surface.rows(), depths[month]) }
  }

  claim if fails refusal { is_depth_fault(refusal, depths) }

  var months = List<Evaporation>()
  for at, depth in depths {
    months.push(Evaporation(surface, Depth.of(depth) else fail :bad_evaporation(at)))
  }

  months
}

pub spec fn are_valid_depths(depths: [Int; 12]) -> Bool {
  depths.all(depth => 0 <= depth <= max_evaporation)
}

// Whether the refusal names the first depth that's out of range.
pub spec fn is_depth_fault(refusal: Refusal, depths: [Int; 12]) -> Bool {
  refusal is :bad_evaporation(at)
    and depths.find_where(depth => not 0 <= depth <= max_evaporation) == at
}

// Returns the month's depth of evaporation times the surface area at this storage.
//
// A shallow shelf can dry up before the month is over, and then stops losing water. So the loss
// never leaves less than a smaller storage would be left with.
pub fn Evaporation.loss(self, storage: Volume) -> Volume {
  at = @point_below(storage)
  below = @points[at]
  litres = if @points.get(at + 1) is some(above) {
    litres_between(below, above, storage)
  } else {
    below.litres
  }

  min(to_volume(litres), storage - below.most_left)
}

// Returns the index of the last point whose volume is no more than `storage`.
fn Evaporation.point_below(self, storage: Volume) -> Int {
  claim 0 <= result < @points.size and @points[result].volume <= storage
  claim result + 1 == @points.size or storage < @points[result + 1].volume

  @points.partition_point(point => point.volume <= storage) - 1
}

fn litres_between(below: Point, above: Point, storage: Volume) -> Litres {
  require below.volume <= storage < above.volume, below.litres <= above.litres

  rise = above.litres - below.litres
  below.litres
    + (rise.mul_div(storage - below.volume, above.volume - below.volume, :ceiling) else never)
}
