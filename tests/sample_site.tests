// The record in hosts/c/sample.csv, with the site and the largest dam of hosts/c/plan.c.

import ./helpers { Site, area_table, full }

const sample_file: [u8] = embed "../hosts/c/sample.csv"

pub const dam = full(480_000_000)

// A month's index in the sample.
pub fn month(year: Int, number: Int) -> Int { (year - 2009) * 12 + number - 1 }

// The sample from the start of one year to the end of another.
pub fn sample(first_year: Int, last_year: Int) -> Site {
  rows = sample_file.utf8_lossy().lines()[1..]
  inflows = rows[month(first_year, 1)..=month(last_year, 12)].map(
    row => row.cut_last(',').1?.to_int() else panic("each row ends in its inflow")
  )
  areas = area_table([
    (0, 0),
    (50_000_000, 11_000_000),
    (200_000_000, 29_000_000),
    (480_000_000, 51_000_000),
    (800_000_000, 70_000_000),
  ])

  Site {
    inflows,
    shares: [12, 11, 10, 8, 7, 6, 6, 6, 7, 8, 9, 10],
    evaporation: [230, 190, 160, 100, 60, 45, 45, 60, 85, 135, 185, 220],
    areas,
    is_run_once: false,
  }
}
