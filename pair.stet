// Tells two swings apart in one set of readings. Each is measured as a lone swing would be, once
// the other has been taken out.
//
// The fast swing is cancelled by a shaper, since a wave that was subtracted would fall out of step
// with it over the slow swing's periods. The slow swing is subtracted, since a filter that kept
// only the fast one would make hiss look like it.
import ./canceller { Canceller, Effect }
import ./clang
import ./estimate { Estimate, Period, PeriodRange, Ticks, alike_decays, ratio_apart }
import ./search { Attempt, Sighting }
import ./sensor { Sensor }
import ./span { within_one }
import ./window { Window }

pub data Pair { slow: Estimate, fast: Estimate }

pub fn Pair.is_apart(self) -> Bool { @slow.period >= ratio_apart * @fast.period }

// Each guess at the fast swing is this many times as slow as the last. The nearest then leaves
// under a tenth of a swing that fades about as the guess does.
const guess_step = 1.06
const guessed_decay = 0.1

// A wide fast range is searched in bands, each this many times as slow as the next.
const band_step = 4.0

// Returns two clear swings, of which the slow one is beyond the fast range.
pub fn find(readings: [F64], sensor: Sensor, fast_range: PeriodRange) -> Pair? {
  // Four slow periods hold at least eight fast ones.
  longest = min(fast_range.longest, sensor.in_ticks(F64(readings.size)) / 8.0)

  // The slowest band comes first, since it has the fewest averages to search.
  for band in reverse 0..max(steps(fast_range.shortest, longest, band_step), 1) {
    shortest = Period.of(fast_range.shortest * band_step.pow(F64(band))) else continue
    (values, source) = try averaged(readings, sensor, shortest)
    for guess in guesses(values, source, shortest, min(longest, shortest * band_step)) {
      (rough, _) = separated(values, source, guess) else continue

      // The fast swing has now been measured, so it's cancelled far better than by the guess.
      (close, slow) = separated(values, source, rough.fast) else continue

      // One that's too fast for these averages is measured wrongly, so it's left to a later band.
      is_in_band = band == 0 or close.fast.period >= shortest
      if not (is_in_band and close.slow.period > fast_range.longest) { continue }

      // The slow one can't be told from a later vibration while the fast one is cancelled.
      return if slow.opens(readings, sensor, :clangs_for_swing(close.fast)) { close } else { none }
    }
  }

  none
}

// How many steps of this factor it takes to get from one period to another.
fn steps(from: Ticks, to: Ticks, factor: F64) -> Int {
  ((to / from).ln() / factor.ln()).ceil().to_int(low: 0) else 0
}

fn averaged(readings: [F64], sensor: Sensor, shortest: Period) -> (List<F64>, Sensor)? {
  (averages, source) = try clang.averaged_out(readings, sensor, shortest)
  if not averages.is_empty() { return (averages, source) }

  // The sensor is too slow to average. A loud swing's rounding errors still count as noise.
  (copy readings, Sensor { ..sensor, noise: source.noise })
}

fn guesses(readings: [F64], sensor: Sensor, shortest: Period, longest: Ticks) -> List<Estimate> {
  // No other guess is close enough for a fast swing that's much the higher, but it stands out. If a
  // long jolt hides it, that's over within a sixteenth of the four slow periods.
  var all = List<Estimate>()
  for part in [readings, readings[readings.size / 16..]] {
    if search.past_jolt(part, sensor) is :found(found) { all.push(found.swing) }
  }

  // A swing needs four readings a period.
  from = max(shortest, sensor.in_ticks(4.0))
  if from > longest { return all }
  for step in 0..=steps(from, longest, guess_step) {
    period = Period.of(from * guess_step.pow(F64(step))) else break
    all.push(Estimate { period, decay: guessed_decay })
  }

  all
}

// Measures the slow swing with the guess cancelled, and then the fast one without the slow one.
// Also returns the sighting of the slow one.
fn separated(readings: [F64], sensor: Sensor, guess: Estimate) -> (Pair, Sighting)? {
  canceller = try Canceller.of(guess, sensor)
  shaped = canceller.applied_to(readings)
  sighting = try search.past_jolt(shaped, sensor).if_clear(sensor.noise)
  slow = sighting.swing
  if not Pair { slow, fast: guess }.is_apart() { return none }

  rest = try without_slow(readings, sensor.in_readings(slow.period) / 2.0, canceller, shaped)
  found = Pair { slow, fast: try fast_swing(rest, sensor, slow.period) }
  if found.is_apart() { (found, sighting) } else { none }
}

// Periods that differ by less than this share, which is half of the 2% that either of two swings
// may be off by, aren't worth choosing between.
const least_fast_bend = 0.01

// A jolt can last for a quarter of the slow period, which may be several fast ones. So the swing is
// also measured from there on, and that's the one that counts if it differs and fits better.
fn fast_swing(rest: [F64], sensor: Sensor, slow: Period) -> Estimate? {
  skipped = (sensor.in_readings(slow) / 4.0).ceil().to_int_clamped(0, rest.size)
  from_start = if_prompt(search.with_opening_checked(rest, sensor), sensor, slow)
  from_later = if_prompt(search.once(rest[skipped..], sensor), sensor, slow)
  later = from_later else return from_start?.swing
  all = from_start else return later.swing

  (before, after) = (all.swing, later.swing)
  differs = (before.period / after.period - 1.0).abs() > least_fast_bend
    or (before.decay - after.decay).abs() > alike_decays
  if differs and later.unexplained < all.unexplained { after } else { before }
}

// With the slow swing taken out, a vibration that starts later looks like one that follows a rest.
// So the fast swing has to begin within this many slow periods.
const latest_start = 1.5

// What was found, if it's clear of the noise and begins soon enough.
fn if_prompt(attempt: Attempt, sensor: Sensor, slow: Period) -> Sighting? {
  found = try attempt.if_clear(sensor.noise)
  if found.from <= latest_start * slow { found } else { none }
}

// The readings from the slow swing's first four periods, less that swing. `shaped` is what the
// canceller made of them, and `half_period` is roughly the swing's, in readings.
fn without_slow(
  readings: [F64],
  half_period: F64,
  canceller: Canceller,
  shaped: [F64],
) -> List<F64>? {
  size = (8.0 * half_period).to_int_clamped(0, readings.size)

  // A loud fast swing would bend a fit to the readings. So this fits the shaped ones, past any
  // jolt, and undoes what shaping did to the slow swing.
  (scaled, scale) = within_one(shaped.first_items(size))
  window = Window { from: 0.0, to: F64(scaled.size), ramp: half_period }
  fit = try window.best_fit(scaled, half_period)
  Effect { lead, gain } = try canceller.effect_on(fit.wave)

  List.filled_by(size, at => readings[at] - fit.at(F64(at) - lead) / gain * scale)
}
