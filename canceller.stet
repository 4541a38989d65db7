// Cancels one swing in some readings, by shaping them as if they were commands. Time is counted in
// readings here. To the shaper, each of those is a tick, so its Estimates never leave this module.
import ./estimate { Estimate, Period }
import ./sensor { Sensor, estimate_of }
import ./shaper { Shaper, whole }
import ./wave { Wave }

pub type Canceller { shaper: Shaper }

// Returns none if this sensor is too slow to cancel the swing, whose period is in ticks as usual.
pub fn Canceller.of(swing: Estimate, sensor: Sensor) -> Canceller? {
  period = try Period.of(sensor.in_readings(swing.period))
  Canceller { shaper: Shaper(:zv, Estimate { period, decay: swing.decay }) }
}

// A swing that's twice as slow as the one that's cancelled keeps seven tenths of its height. No
// weight is negative, so what's faint stays so.
pub fn Canceller.applied_to(self, readings: [F64]) -> List<F64> {
  List.filled_by(max(readings.size - @shaper.length, 0), at => {
    var sum = 0.0
    for impulse in @shaper.impulses {
      sum += F64(impulse.weight) / F64(whole) * readings[at + @shaper.length - impulse.delay]
    }

    sum
  })
}

// A wave that isn't cancelled comes out `lead` readings sooner, and `gain` times as high.
pub data Effect { lead: F64, gain: F64 }

pub fn Canceller.effect_on(self, wave: Wave) -> Effect? {
  swing = try estimate_of(wave, ticks_per_reading: 1.0)
  (cosine, sine) = shaper.ringing_left(@shaper, swing)
  lead = sine.atan2(cosine) / swing.frequency()
  Effect { lead, gain: cosine.hypot(sine) / swing.left_after(lead) }
}
