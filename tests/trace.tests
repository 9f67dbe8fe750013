import /reservoir
import /src/balance { Balance, blank_balance }
import /src/study { Storage }
import ./helpers { Site, area_table, full }

test "a trace follows the calendar from the record's first month" {
  site = Site {
    inflows: [500, 0, 10],
    first_month: 11,
    shares: [5, 0, 0, 0, 0, 0, 0, 0, 0, 0, 1, 4],
    evaporation: [100, 0, 0, 0, 0, 0, 0, 0, 0, 0, 50, 200],
  }

  expect site.trace(Storage { capacity: 300, initial: 200 }, 400) == [
    Balance {
      start: 200,
      inflow: 500,
      demand: 40,
      supply: 40,
      evaporation: 10,
      spill: 350,
      end: 300,
    },
    Balance { start: 300, inflow: 0, demand: 160, supply: 160, evaporation: 60, spill: 0, end: 80 },
    Balance { start: 80, inflow: 10, demand: 200, supply: 82, evaporation: 8, spill: 0, end: 0 },
  ]
}

test "with no storage, each month lives on its own inflow" {
  expect Site { inflows: [30, 4] }.trace(full(0), 120).map(month => (month.supply, month.spill))
    == [(10, 20), (4, 0)]
}

test "a storage or a draw that's out of range is refused" {
  site = Site { inflows: [1] }
  expect site.trace(full(each(-1, 1001)), 0) fails :bad_capacity(0)
  expect site.trace(Storage { capacity: 10, initial: each(-1, 11) }, 0) fails :bad_initial(0)
  expect site.trace(full(1000), each(-1, Int.max_value())) fails :bad_draw
}

test "an array of the wrong size is refused, and left alone" {
  var months = List.filled(each(0, 1, 3), blank_balance)
  study = Site { inflows: [1, 2] }.study()
  expect reservoir.fill_trace(study, full(10), 0, edit months) fails :wrong_size
  expect months.all(month => month == blank_balance)
}

test "a real dam's evaporation matches one worked out by hand" {
  areas = area_table([(0, 0), (200_000_000, 29_000_000), (480_000_000, 51_000_000)])
  site = Site {
    inflows: [0, 0],
    first_month: 12,
    evaporation: [230, 0, 0, 0, 0, 0, 0, 0, 0, 0, 0, 220],
    areas,
  }

  // December loses 0.22 m over 51 km². January begins 268,780,000 / 280,000,000 of the way up the
  // last row, where the area is 50,118,428.57 m², and 0.23 m over that is 11,527,238.57 m³.
  expect site.trace(full(480_000_000), 0).map(month => month.evaporation)
    == [11_220_000, 11_527_239]
}
