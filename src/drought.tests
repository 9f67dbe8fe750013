import ./balance { blank_balance }
import ./units { max_volume }

test "shortfalls that add up to more than 64 bits hold are still compared exactly" {
  dry = Balance { ..blank_balance, demand: max_volume }
  refilled = Balance { ..blank_balance, inflow: 1, end: 1 }
  trace = List.filled(10_000, dry) + [refilled] + List.filled(10_001, dry)
  expect worst_drought(trace, 1, is_run_once: true)?.first_month == 10_001
}

expect worst_drought([blank_balance], 1, is_run_once: true) is none
