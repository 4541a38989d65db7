// Sensors, axes and checks that the tests in this folder share. Readings are in signals.tests.
import wobble { Axis, Estimate, Lesson, Outcome, PeriodRange, Sensor }

pub const slow_range = PeriodRange { shortest: 80.0, longest: 400.0 }
pub const fast_range = PeriodRange { shortest: 30.0, longest: 60.0 }

pub const no_range = Sensor { noise: 0.01 }
pub const one_range = Sensor { ..no_range, expected_periods: slow_range }
pub const two_ranges = Sensor { ..one_range, fast_periods: fast_range }

pub fn expecting(shortest: F64, longest: F64, noise: F64 = 0.01) -> Sensor {
  Sensor { noise, expected_periods: PeriodRange { shortest, longest } }
}

// What `observe` returns on a new axis.
pub fn observed(readings: [F64], sensor: Sensor) -> Outcome {
  var axis = Axis(0, sensor)
  axis.observe(readings)
}

// What `observe_swings` returns on a new axis.
pub fn taught(readings: [F64], sensor: Sensor) -> Lesson {
  var axis = Axis(0, sensor)
  axis.observe_swings(readings)
}

pub fn supply(edit axis: Axis, periods: [F64], decay: F64 = 0.0) {
  for period in periods { axis.remember(Estimate { period, decay }) }
}

// A new axis that has been given estimates with these periods.
pub fn supplied(periods: [F64], sensor: Sensor, decay: F64 = 0.0, memory: Int = 5) -> Axis {
  var axis = Axis(0, sensor, memory: memory)
  supply(edit axis, periods, decay)
  axis
}

pub fn is_about(learned: Estimate?, period: F64, within: F64 = 0.01) -> Bool {
  learned is some(swing) and (swing.period / period - 1.0).abs() < within
}

pub fn periods_of(estimates: [Estimate]) -> List<F64> { estimates.map(swing => swing.period) }

// Commands, given as so many of each.
pub fn runs(counts: [(Int, Int)]) -> List<Int> {
  counts.flat_map(((count, command)) => List.filled(count, command))
}
