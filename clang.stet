// Averages a clang out of the readings, so that the swing under it can be measured.
import ./estimate { Period }
import ./sensor { Interval, Noise, Sensor }
import ./smoothing
import ./span { extremes }

// Averages out what's much faster than `shortest`, and describes the averages as a sensor would.
pub fn averaged_out(readings: [F64], sensor: Sensor, shortest: Period) -> (List<F64>, Sensor)? {
  claim if result is some((_, averaged)) { averaged.noise >= sensor.noise }

  // What's left of the clang counts as noise. At the averages' slower rate it can look like a swing
  // of any period, and it could lift faint ringing over the limit.
  (low, high) = try extremes(readings)
  leftover = smoothing.leak * (high / 2.0 - low / 2.0).abs()
  averaged = Sensor {
    noise: try Noise.of(sensor.noise + leftover),
    ticks_per_reading: try Interval.of(shortest / smoothing.averages_per_period),
  }

  (smoothing.averages(readings, sensor.in_readings(shortest)), averaged)
}
