// Checks the table that relates a reservoir's volume to its surface area.

import ./refusal { Refusal }
import ./units { Area, Volume, max_area, max_volume }

// One row of the area table. Between rows, the area lies on a straight line.
pub data AreaRow {
  // Cubic metres in storage.
  volume: Int,
  // Square metres of water surface.
  area: Int,
}

// A row that has been checked.
pub data Level { volume: Volume, area: Area }

pub type Surface { pub readonly levels: List<Level> }
  claim @levels.size > 0 and @levels[0].volume == 0
  claim is_rising(@levels)

spec fn is_rising(levels: [Level]) -> Bool {
  every upper in 0..levels.size {
    every lower in 0..upper {
      levels[lower].volume < levels[upper].volume and levels[lower].area <= levels[upper].area
    }
  }
}

pub spec fn is_valid_table(rows: [AreaRow]) -> Bool {
  rows.size > 0 and rows[0].volume == 0 and every at, row in rows {
    0 <= row.volume <= max_volume
      and 0 <= row.area <= max_area
      and (at == 0 or (rows[at - 1].volume < row.volume and rows[at - 1].area <= row.area))
  }
}

// Whether the refusal names the table's first bad row, and something that's wrong with it.
pub spec fn is_area_fault(refusal: Refusal, rows: [AreaRow]) -> Bool {
  match refusal {
    :no_empty_row => rows.size == 0 or rows[0].volume != 0
    :bad_area_row(at) => is_valid_before(rows, at)
      and not (0 <= rows[at].volume <= max_volume and 0 <= rows[at].area <= max_area)
    :area_out_of_order(at) => is_valid_before(rows, at)
      and at > 0
      and (rows[at].volume <= rows[at - 1].volume or rows[at].area < rows[at - 1].area)
    else => false
  }
}

// Whether `at` is a row of the table, and there's nothing wrong before it.
spec fn is_valid_before(rows: [AreaRow], at: Int) -> Bool {
  0 <= at < rows.size and (at == 0 or is_valid_table(rows[..at]))
}

pub fn read_surface(rows: [AreaRow]) -> Surface fails Refusal {
  claim succeeds == is_valid_table(rows)
  claim if succeeds { result.rows() == rows }
  claim if fails refusal { is_area_fault(refusal, rows) }

  if rows.first()?.volume != 0 { fail :no_empty_row }

  var levels = List<Level>()
  for at, row in rows {
    volume = Volume.of(row.volume) else fail :bad_area_row(at)
    area = Area.of(row.area) else fail :bad_area_row(at)
    if levels.last() is some(below) and (volume <= below.volume or area < below.area) {
      fail :area_out_of_order(at)
    }

    levels.push(Level { volume, area })
  }

  Surface { levels }
}

// The table as the caller gave it.
pub spec fn Surface.rows(self) -> [AreaRow] {
  @levels.map(level => AreaRow { volume: level.volume, area: level.area })
}

// Returns the largest volume that the table covers.
pub fn Surface.top(self) -> Volume { @levels[@levels.size - 1].volume }
