// Turns the vibration that was measured after a move into an estimate, or says why it can't.
import ./checks { Confirmed, fewest_peaks }
import ./estimate { Decay, Estimate, Period }
import ./lesson { Outcome }
import ./opening
import ./peaks
import ./sensor { Interval, Noise, Sensor }
import ./smoothing
import ./span { extremes, within_one }
import ./wave { Wave, loosest_fit }

// What counts as a swing, as a share of the readings' whole span. The first looks past the ripple
// of a faster vibration, and the later ones follow ringing that dies quickly or starts with a jolt.
const swing_shares = [1.0 / 2.0, 1.0 / 4.0, 1.0 / 8.0, 1.0 / 16.0, 1.0 / 64.0, 1.0 / 256.0]

// Noise alone spans up to twice `noise`, and ringing that's no larger than the noise adds as much.
pub const faint_span = 4.0

// A fit that leaves no more of the readings' variance unexplained needs no later start.
const close_fit = 0.01

pub spec fn is_faint(readings: [F64], noise: F64) -> Bool {
  every a in readings {
    every b in readings { a - b <= 4.0 * noise }
  }
}

// Averages out what's much faster than `shortest`, and describes the averages as a sensor would.
pub fn without_clang(readings: [F64], sensor: Sensor, shortest: Period) -> (List<F64>, Sensor)? {
  claim if result is some((_, averaged)) { averaged.noise >= sensor.noise }

  // What's left of the clang counts as noise. At the averages' slower rate it can look like a swing
  // of any period, and it could lift faint ringing over the limit.
  (low, high) = try extremes(readings)
  leftover = smoothing.leak * (high / 2.0 - low / 2.0).abs()
  averaged = Sensor {
    noise: try Noise.of(sensor.noise + leftover),
    ticks_per_reading: try Interval.of(shortest / smoothing.averages_per_period),
  }

  (smoothing.averages(readings, shortest / sensor.ticks_per_reading), averaged)
}

// Measures the vibration that's highest when the readings begin, whatever its period.
pub fn highest_swing(readings: [F64], sensor: Sensor) -> Attempt {
  claim if is_faint(readings, sensor.noise) { result.outcome is :too_faint }

  found = clearest_swing(readings, sensor)
  match found.verdict(readings, sensor, 0.0) {
    :as_found => found
    :starts_later => Attempt { outcome: :irregular }
    :blended(size) => {
      first = clearest_swing(readings.first_items(size), sensor)
      if first.outcome is :learned(_) { first } else { Attempt { outcome: :irregular } }
    }
  }
}

// Says whether these readings begin with the swing, which may have been found in their averages.
// Ringing that's faster than `shortest` ticks doesn't count against it.
pub fn Attempt.opens(self, readings: [F64], sensor: Sensor, shortest: F64 = 0.0) -> Bool {
  @verdict(readings, sensor, shortest) is :as_found
}

fn Attempt.verdict(self, readings: [F64], sensor: Sensor, shortest: F64) -> opening.Verdict {
  :learned(swing) = @outcome else return :as_found
  (scaled, scale) = within_one(readings)
  rate = sensor.ticks_per_reading
  found = Wave { half_period: swing.period / rate / 2.0, fade: swing.decay / swing.period * rate }
  to = min(@to / rate, F64(readings.size))
  opening.verdict(scaled, sensor.noise / scale, found, @from / rate, to, shortest / rate)
}

// Measures the highest vibration, which may be one that starts later.
pub fn clearest_swing(readings: [F64], sensor: Sensor) -> Attempt {
  claim if is_faint(readings, sensor.noise) { result.outcome is :too_faint }

  var best = first_swing(readings, sensor), start = 1
  if best.outcome is :too_faint { return best }

  // A jolt as the move stops makes false peaks, or bends the true ones. So this starts later and
  // later, by up to a period, and one of the starts is past any jolt in the first quarter of one.
  // Each is another chance for noise to pass for a swing, so it has to fit far better to count.
  while best.unexplained > close_fit and start <= readings.size / 3 {
    decreases readings.size - start

    later = first_swing(readings[start..], sensor)
    is_early =
      later.outcome is :learned(swing) and F64(start) * sensor.ticks_per_reading <= swing.period
    if is_early and later.unexplained < best.unexplained / 3.0 {
      best = later.delayed(F64(start) * sensor.ticks_per_reading)
    }

    start *= 4
  }

  best
}

// With no swing, it counts as the loosest fit. `height` is the swing's, in the readings' unit. It
// was measured between `from` and `to`, which are in ticks.
pub data Attempt {
  outcome: Outcome,
  unexplained: F64 = loosest_fit,
  height: F64 = 0.0,
  from: F64 = 0.0,
  to: F64 = 0.0,
}

fn Attempt.delayed(self, ticks: F64) -> Attempt {
  Attempt { ..self, from: @from + ticks, to: @to + ticks }
}

// The swing, if it can't be faint ringing that something else has lifted. Noise that keeps time
// with ringing as large as itself makes a wave of up to 1 + 4/π times `noise`.
pub fn Attempt.clear_swing(self, noise: Noise) -> Estimate? {
  // Over a few periods, some of another vibration counts toward the height, and the rest is left
  // unexplained. Rounding can take that share just below 0.
  borrowed = @unexplained.abs().sqrt() / 2.0
  if @height * (1.0 - borrowed) > 2.5 * noise and @outcome is :learned(swing) {
    swing
  } else {
    none
  }
}

// Measures the swing that the readings begin with.
pub fn first_swing(readings: [F64], sensor: Sensor) -> Attempt {
  claim if is_faint(readings, sensor.noise) { result.outcome is :too_faint }

  (low, high) = extremes(readings) else return Attempt { outcome: :too_faint }
  faint = faint_span * sensor.noise
  if high - low <= faint { return Attempt { outcome: :too_faint } }

  (scaled, scale) = within_one(readings)
  first_clear = peaks.find(scaled, faint / scale).first()
    else return Attempt { outcome: :too_few_peaks }

  var outcome = Outcome.too_few_peaks
  for share in swing_shares {
    min_swing = max(2.0 * share, faint / scale)
    found = peaks.find(scaled, min_swing)
    if found.size < fewest_peaks { continue }
    outcome = :irregular
    Confirmed { fit, unexplained, height } =
      checks.confirmed_wave(scaled, found, sensor.noise / scale) else continue

    lead_in = scaled[min(first_clear.at, found[0].at)..found[0].at]
    if checks.starts_late(fit.wave, min_swing, lead_in) { continue }

    return Attempt {
      outcome: in_ticks(fit.wave, sensor),
      unexplained,
      height: height * scale,
      from: fit.window.from * sensor.ticks_per_reading,
      to: fit.window.to * sensor.ticks_per_reading,
    }
  }

  Attempt { outcome }
}

pub fn in_ticks(fitted: Wave, sensor: Sensor) -> Outcome {
  readings_per_period = 2.0 * fitted.half_period
  period = Period.of(readings_per_period * sensor.ticks_per_reading) else return :out_of_range

  // A steady swing that seemed to grow has no decay.
  decay = Decay.of(max(fitted.fade * readings_per_period, 0.0)) else return :irregular
  :learned(Estimate { period, decay })
}
