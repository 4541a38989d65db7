// Describes the sensor that the readings come from.
import ./estimate { PeriodRange }

pub type Noise = F64 where 0.0 <= it <= F64.max_value()
pub type Interval = F64 where 0.0 < it <= F64.max_value()

// `noise` is the most that a reading may be off by, in the readings' own unit. `ticks_per_reading`
// is 0.5 for a sensor that's read twice for each command. `expected_periods` is in ticks, whatever
// the sensor's rate. So is `fast_periods`, which is for a second, faster swing.
pub data Sensor {
  noise: Noise,
  ticks_per_reading: Interval = 1.0,
  expected_periods: PeriodRange? = none,
  fast_periods: PeriodRange? = none,
}
  where fast_periods is not some(fast)
    or (expected_periods is some(slow) and fast.longest < slow.shortest)
