// A sensor with a range of expected periods, as a user sees it.
import sim
import tasks
import wobble { PeriodRange, Sensor }

fn is_allowed(shortest: F64, longest: F64) -> Bool {
  _ = tasks.isolated(() => PeriodRange { shortest, longest }) catch _ { return false }
  true
}

test "a range is optional, and a bad one panics in the code that makes it" {
  sim.allow_panics(3)
  expect Sensor { noise: 0.01 }.expected_periods is none
  expect is_allowed(100.0, 400.0) and is_allowed(100.0, 100.0) and is_allowed(2.01, 1.0e14)
  expect not is_allowed(100.0, 99.9)
  expect not is_allowed(each(2.0, F64.nan()), 400.0)
  expect not is_allowed(100.0, each(1.1e14, F64.infinity(), F64.nan()))
}
