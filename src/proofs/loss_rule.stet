part of loss_rule

proof fn loss_grows_gently(areas: [AreaRow], depth: Int, storage: Int) {
  require is_valid_table(areas), depth >= 0, has_no_shelf(areas, depth), storage >= 0
  claim depth_times_area(areas, depth, storage + 1) <= depth_times_area(areas, depth, storage) + 1

  prove every upper in 0..areas.size {
    every lower in 0..upper { areas[lower].volume < areas[upper].volume }
  }

  if areas.find_where(row => row.volume > storage) is some(at) {
    spec below = areas[at - 1]
    spec above = areas[at]
    prove areas.last_where(row => row.volume <= storage) == below
    prove depth_times_area(areas, depth, storage) == loss_between(below, above, depth, storage)
    if storage + 1 == above.volume {
      prove areas.last_where(row => row.volume <= storage + 1) == above
      prove areas.first_where(row => row.volume > storage + 1) == areas.get(at + 1)
      line_meets_its_rows(below, above, depth)
      if at + 1 < areas.size { line_meets_its_rows(above, areas[at + 1], depth) }
    } else {
      prove areas.last_where(row => row.volume <= storage + 1) == below
      prove areas.first_where(row => row.volume > storage + 1) == above
    }

    prove depth_times_area(areas, depth, storage + 1)
      == loss_between(below, above, depth, storage + 1)
    line_is_gentle(below, above, depth, storage)
  }
}

proof fn line_meets_its_rows(below: AreaRow, above: AreaRow, depth: Int) {
  require below.volume < above.volume
  claim loss_between(below, above, depth, below.volume) == (depth * below.area).ceil_div(1000)
  claim loss_between(below, above, depth, above.volume) == (depth * above.area).ceil_div(1000)
}

proof fn line_is_gentle(below: AreaRow, above: AreaRow, depth: Int, storage: Int) {
  require below.volume < above.volume
  require depth * (above.area - below.area) <= 1000 * (above.volume - below.volume)
  claim loss_between(below, above, depth, storage + 1)
    <= loss_between(below, above, depth, storage) + 1
}
