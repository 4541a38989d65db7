// An axis that learns and cancels two swings, as a user sees it.
import sim
import tasks
import wobble { PeriodRange, Sensor }

const slow_range = PeriodRange { shortest: 80.0, longest: 400.0 }

fn is_allowed(expected_periods: PeriodRange?, shortest: F64, longest: F64) -> Bool {
  fast_periods = PeriodRange { shortest, longest }
  _ = tasks.isolated(() => Sensor { noise: 0.01, expected_periods, fast_periods }) catch _ {
    return false
  }

  true
}

test "a fast range has to end below a slow one, or it panics in the code that sets it" {
  sim.allow_panics(4)
  expect Sensor { noise: 0.01, expected_periods: slow_range }.fast_periods is none
  expect is_allowed(slow_range, 30.0, 60.0) and is_allowed(slow_range, 30.0, 79.999)
  expect not is_allowed(slow_range, 30.0, 80.0)
  expect not is_allowed(slow_range, 30.0, 500.0) and not is_allowed(slow_range, 500.0, 600.0)
  expect not is_allowed(none, 30.0, 60.0)
}
