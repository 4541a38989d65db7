// Measures one swing in some readings, whatever its period. Each search builds on the next:
//
// - `with_opening_checked` makes sure that the swing is the one that the readings begin with.
// - `past_jolt` tries again from later starts, in case a jolt hid the swing or bent it.
// - `once` takes the first peaks that make a free swing.
import ./checks { Confirmed, fewest_peaks }
import ./estimate { Estimate, PeriodRange, Ticks, ratio_apart }
import ./faint { clear_height, faint_span, is_faint }
import ./opening
import ./peaks
import ./sensor { Noise, Sensor, estimate_of, wave_of }
import ./span { extremes, within_one }
import ./wave { loosest_fit }

pub type Attempt =
  | found(Sighting)
  | too_faint
  | too_few_peaks
  | irregular
  | unshapeable(F64)  // A swing whose period isn't a Period, with the share it left unexplained.

// A swing, and what's known of it from where it was found.
pub data Sighting {
  swing: Estimate,
  unexplained: F64,  // The share of the variance that it left there.
  height: F64,       // Halfway through its periods, in the readings' unit.
  from: Ticks,
  to: Ticks,
}

// Measures the vibration that's highest when the readings begin.
pub fn with_opening_checked(readings: [F64], sensor: Sensor) -> Attempt {
  claim if is_faint(readings, sensor.noise) { result is :too_faint }

  attempt = past_jolt(readings, sensor)
  :found(sighting) = attempt else return attempt
  match sighting.verdict(readings, sensor, :nothing) {
    :as_found => attempt
    :starts_later => :irregular
    :blended(size) => {
      first = past_jolt(readings.first_items(size), sensor)
      if first is :found(_) { first } else { :irregular }
    }
  }
}

// A fit that leaves no more of the readings' variance unexplained needs no later start.
const close_fit = 0.01

// Each later start is another chance for noise to pass for a swing, so it counts only if it fits
// this many times as well.
const far_better = 3.0

// Measures the highest vibration, which may be one that starts later.
pub fn past_jolt(readings: [F64], sensor: Sensor) -> Attempt {
  claim if is_faint(readings, sensor.noise) { result is :too_faint }

  var best = once(readings, sensor), start = 1
  if best is :too_faint { return best }

  // A jolt as the move stops makes false peaks, or bends the true ones. So this starts later and
  // later, by up to a period, and one of the starts is past any jolt in the first quarter of one.
  while best.unexplained() > close_fit and start <= readings.size / 3 {
    decreases readings.size - start

    delay = sensor.in_ticks(F64(start))
    if once(readings[start..], sensor) is :found(later)
        and delay <= later.swing.period
        and later.unexplained < best.unexplained() / far_better {
      best = :found(Sighting { ..later, from: later.from + delay, to: later.to + delay })
    }

    start *= 4
  }

  best
}

// What counts as a swing, as a share of the readings' whole span. The first looks past the ripple
// of a faster vibration, and the later ones follow ringing that dies quickly or starts with a jolt.
const swing_shares = [1.0 / 2.0, 1.0 / 4.0, 1.0 / 8.0, 1.0 / 16.0, 1.0 / 64.0, 1.0 / 256.0]

// Measures the swing that the first peaks belong to, with no second try if a jolt made them.
pub fn once(readings: [F64], sensor: Sensor) -> Attempt {
  claim if is_faint(readings, sensor.noise) { result is :too_faint }

  (low, high) = extremes(readings) else return :too_faint
  least_span = faint_span * sensor.noise
  if high - low <= least_span { return :too_faint }

  (scaled, scale) = within_one(readings)
  first_clear = peaks.find(scaled, least_span / scale).first() else return :too_few_peaks

  var refusal = Attempt.too_few_peaks
  for share in swing_shares {
    min_swing = max(2.0 * share, least_span / scale)
    found = peaks.find(scaled, min_swing)
    if found.size < fewest_peaks { continue }
    refusal = :irregular
    Confirmed { fit, unexplained, height } =
      checks.confirmed_wave(scaled, found, sensor.noise / scale) else continue

    lead_in = scaled[min(first_clear.at, found[0].at)..found[0].at]
    if checks.starts_late(fit.wave, min_swing, lead_in) { continue }

    swing = estimate_of(fit.wave, sensor.ticks_per_reading) else return :unshapeable(unexplained)
    return :found(Sighting {
      swing,
      unexplained,
      height: height * scale,
      from: sensor.in_ticks(fit.window.from),
      to: sensor.in_ticks(fit.window.to),
    })
  }

  refusal
}

// With no swing, it counts as the loosest fit.
fn Attempt.unexplained(self) -> F64 {
  match self {
    :found(sighting) => sighting.unexplained
    :unshapeable(share) => share
    :too_faint | :too_few_peaks | :irregular => loosest_fit
  }
}

// What was found, if it stands clear of the noise.
pub fn Attempt.if_clear(self, noise: Noise) -> Sighting? {
  if self is :found(sighting) and sighting.is_clear(noise) { sighting } else { none }
}

// Says that it can't be faint ringing that something else has lifted.
pub fn Sighting.is_clear(self, noise: Noise) -> Bool {
  // Over a few periods, some of another vibration counts toward the height, and the rest is left
  // unexplained. Rounding can take that share just below 0.
  borrowed = @unexplained.abs().sqrt() / 2.0
  @height * (1.0 - borrowed) > clear_height(noise)
}

// The ringing at the start of the readings that doesn't count against a swing. For a moment under a
// clang, the other of two swings can undo this one as if it hadn't started.
pub type Excused =
  | nothing                        // There's no other swing to allow for.
  | clangs_for_range(PeriodRange)  // The fast swing is somewhere in this range, if there is one.
  | clangs_for_swing(Estimate)     // The fast swing has been measured.

// A clang is at least five times as fast as the range. Its peaks give its period only roughly, so
// this leaves some to spare.
const clang_ratio = 4.0

// Ringing is excused if its period is under this. The fast swing itself never is, so a clang has to
// be apart from it.
fn Excused.below(self) -> Ticks {
  match self {
    :nothing => 0.0
    :clangs_for_range(range) => range.shortest / clang_ratio
    :clangs_for_swing(fast) => fast.period / ratio_apart
  }
}

// Says whether these readings begin with the swing, which may have been found in their averages.
pub fn Sighting.opens(self, readings: [F64], sensor: Sensor, excused: Excused) -> Bool {
  @verdict(readings, sensor, excused) is :as_found
}

fn Sighting.verdict(self, readings: [F64], sensor: Sensor, excused: Excused) -> opening.Verdict {
  (scaled, scale) = within_one(readings)
  found = wave_of(@swing, sensor.ticks_per_reading)
  (from, to) = (sensor.in_readings(@from), min(sensor.in_readings(@to), F64(readings.size)))
  shortest = sensor.in_readings(excused.below())
  opening.verdict(scaled, sensor.noise / scale, found, from, to, shortest)
}
