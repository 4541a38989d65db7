// Sensors, axes and checks that the tests in this folder share. Readings are in signals.tests.
import wobble { Axis, Estimate, Lesson, Outcome, PeriodRange, Sensor }

pub const slow_range = PeriodRange { shortest: 80.0, longest: 400.0 }
pub const fast_range = PeriodRange { shortest: 30.0, longest: 60.0 }

pub const quiet = Sensor { noise: 0.0 }
pub const no_range = Sensor { noise: 0.01 }
pub const one_range = Sensor { ..no_range, expected_periods: slow_range }
pub const two_ranges = Sensor { ..one_range, fast_periods: fast_range }

pub fn expecting(shortest: F64, longest: F64, noise: F64 = 0.01) -> Sensor {
  Sensor { noise, expected_periods: PeriodRange { shortest, longest } }
}

// What `observe` returns on a new axis.
pub fn observed(readings: [F64], sensor: Sensor) -> Outcome {
  var axis = Axis(0, sensor)
  axis.observe(readings)
}

// The estimate from readings that have to teach one.
pub fn learned(readings: [F64], sensor: Sensor) -> Estimate {
  outcome = observed(readings, sensor)
  :learned(estimate) = outcome else panic("the outcome was {outcome}")
  estimate
}

// What `observe_swings` returns on a new axis.
pub fn taught(readings: [F64], sensor: Sensor) -> Lesson {
  var axis = Axis(0, sensor)
  axis.observe_swings(readings)
}

pub fn supply(edit axis: Axis, periods: [F64], decay: F64 = 0.0) {
  for period in periods { axis.remember(Estimate { period, decay }) }
}

// A new axis that has been given estimates with these periods.
pub fn supplied(periods: [F64], sensor: Sensor, decay: F64 = 0.0, memory: Int = 5) -> Axis {
  var axis = Axis(0, sensor, memory: memory)
  supply(edit axis, periods, decay)
  axis
}

// Says that there's an estimate, whose period is off by less than this share.
pub fn is_about(found: Estimate?, period: F64, within: F64 = 0.01) -> Bool {
  found is some(swing) and (swing.period / period - 1.0).abs() < within
}

// This also checks the decay, which may be off by ten times `within`.
pub fn is_close(swing: Estimate, period: F64, decay: F64, within: F64) -> Bool {
  (swing.period / period - 1.0).abs() <= within and (swing.decay - decay).abs() <= 10.0 * within
}

// Says that nothing was learned, or else this swing: one of about its period, whose shaper leaves
// at most a tenth of its ringing.
pub fn is_swing_or_nothing(found: Estimate?, period: F64, decay: F64) -> Bool {
  swing = found else return true
  var axis = Axis(0, no_range)
  axis.remember(swing)
  is_about(swing, period, within: if decay > 1.0 { 0.09 } else { 0.03 })
    and axis.shaper().residual(Estimate { period, decay }) <= 0.1
}

pub fn periods_of(estimates: [Estimate]) -> List<F64> { estimates.map(swing => swing.period) }

// Commands, given as so many of each.
pub fn runs(counts: [(Int, Int)]) -> List<Int> {
  counts.flat_map(((count, command)) => List.filled(count, command))
}
