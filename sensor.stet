// Describes the sensor that the readings come from, and converts between the two units of time.
//
// An Estimate, a Period, a PeriodRange and Ticks are in ticks. A Wave, a Window, an index and any
// other time are in readings. Averages count as the readings of a slower sensor.
import ./estimate { Decay, Estimate, Period, PeriodRange, Ticks }
import ./wave { Wave }

pub type Noise = F64 where 0.0 <= it <= F64.max_value()
pub type Interval = F64 where 0.0 < it <= F64.max_value()

// `noise` is the most that a reading may be off by, in the readings' own unit. `ticks_per_reading`
// is 0.5 for a sensor that's read twice for each command. `expected_periods` is in ticks, whatever
// the sensor's rate. So is `fast_periods`, which is for a second, faster swing.
pub data Sensor {
  noise: Noise,
  ticks_per_reading: Interval = 1.0,
  expected_periods: PeriodRange? = none,
  fast_periods: PeriodRange? = none,
}
  where fast_periods is not some(fast)
    or (expected_periods is some(slow) and fast.longest < slow.shortest)

// These methods are `internal` because the package's users can see a Sensor's `pub` ones.
internal fn Sensor.in_ticks(self, readings: F64) -> Ticks { readings * @ticks_per_reading }

internal fn Sensor.in_readings(self, ticks: Ticks) -> F64 { ticks / @ticks_per_reading }

pub fn wave_of(swing: Estimate, ticks_per_reading: Interval) -> Wave {
  Wave {
    half_period: swing.period / ticks_per_reading / 2.0,
    fade: swing.decay / swing.period * ticks_per_reading,
  }
}

// Returns none if the period in ticks isn't a Period. A steady swing that seemed to grow has no
// decay.
pub fn estimate_of(wave: Wave, ticks_per_reading: Interval) -> Estimate? {
  Estimate {
    period: try Period.of(2.0 * wave.half_period * ticks_per_reading),
    decay: try Decay.of(max(wave.decay(), 0.0)),
  }
}
