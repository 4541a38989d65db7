// Turns the vibration that was measured after a move into an estimate, or says why it can't.
import ./estimate { Decay, Estimate, Period, PeriodRange }
import ./jolt
import ./opening
import ./peaks { Peak }
import ./smoothing
import ./wave { Wave, loosest_fit }
import ./window { Fit }

pub type Noise = F64 where 0.0 <= it <= F64.max_value()
pub type Interval = F64 where 0.0 < it <= F64.max_value()

// `noise` is the most that a reading may be off by, in the readings' own unit. `ticks_per_reading`
// is 0.5 for a sensor that's read twice for each command. `expected_periods` is in ticks, whatever
// the sensor's rate. So is `fast_periods`, which is for a second, faster swing.
pub data Sensor {
  noise: Noise,
  ticks_per_reading: Interval = 1.0,
  expected_periods: PeriodRange? = none,
  fast_periods: PeriodRange? = none,
}
  where fast_periods is not some(fast)
    or (expected_periods is some(slow) and fast.longest < slow.shortest)

pub type Outcome =
  | learned(Estimate)
  | too_faint      // The readings could be noise alone.
  | too_few_peaks  // The readings end, or the ringing dies, before four clear peaks.
  | irregular      // There are peaks, but not those of one swing that's been left to itself.
  | out_of_range   // The period isn't an expected one, or isn't a Period at all.

// The reading at this index is infinite or NaN.
pub data NotFinite { index: Size }

NotFinite is Shown {
  fn text(self) -> Text { "reading {@index} isn't a finite number" }
}

// With four, the period and the decay are each seen twice: from the crests and from the troughs.
const fewest_peaks = 4

// What counts as a swing, as a share of the readings' whole span. The first looks past the ripple
// of a faster vibration, and the later ones follow ringing that dies quickly or starts with a jolt.
const swing_shares = [1.0 / 2.0, 1.0 / 4.0, 1.0 / 8.0, 1.0 / 16.0, 1.0 / 64.0, 1.0 / 256.0]

// Noise alone spans up to twice `noise`, and ringing that's no larger than the noise adds as much.
const faint_span = 4.0

// A fit that leaves no more of the readings' variance unexplained needs no later start.
const close_fit = 0.01

pub spec fn is_faint(readings: [F64], noise: F64) -> Bool {
  every a in readings {
    every b in readings { a - b <= 4.0 * noise }
  }
}

pub fn measure(readings: [F64], sensor: Sensor) -> Outcome fails NotFinite {
  claim fails == readings.any(reading => not reading.is_finite())
  claim if succeeds and is_faint(readings, sensor.noise) { result is :too_faint }
  claim if succeeds and result is :learned(swing) and sensor.expected_periods is some(range) {
    range.has(swing.period)
  }

  // However the readings are looked at, it's never with less noise than the caller said.
  claim before first_swing(_, assumed) { assumed.noise >= sensor.noise }
  claim never panics
  claim terminates

  check_finite(readings)
  highest = highest_swing(readings, sensor).outcome
  range = sensor.expected_periods else return highest
  if highest is :too_faint { return :too_faint }
  if highest is :learned(swing) and range.has(swing.period) { return highest }

  hidden = swing_under_clang(readings, sensor, range.shortest)
  if hidden is some(swing) and range.has(swing.period) { return :learned(swing) }
  if highest is :learned(_) { :out_of_range } else { highest }
}

pub fn check_finite(readings: [F64]) fails NotFinite {
  claim fails == readings.any(reading => not reading.is_finite())

  if readings.find_where(reading => not reading.is_finite()) is some(index) {
    fail NotFinite { index }
  }
}

// Measures the swing that's left when what's much faster than `shortest` has been averaged out.
fn swing_under_clang(readings: [F64], sensor: Sensor, shortest: Period) -> Estimate? {
  (averages, averaged) = try without_clang(readings, sensor, shortest)

  // More is left of a slower clang, and it lifts the peaks, so the swing has to be clear by itself.
  found = highest_swing(averages, averaged)
  is_clear = 2.0 * found.height > faint_span * averaged.noise
  if is_clear and found.outcome is :learned(swing) and found.opens(readings, sensor) {
    swing
  } else {
    none
  }
}

// Averages out what's much faster than `shortest`, and describes the averages as a sensor would.
pub fn without_clang(readings: [F64], sensor: Sensor, shortest: Period) -> (List<F64>, Sensor)? {
  claim if result is some((_, averaged)) { averaged.noise >= sensor.noise }

  // What's left of the clang counts as noise. At the averages' slower rate it can look like a swing
  // of any period, and it could lift faint ringing over the limit.
  (low, high) = try extremes(readings)
  leftover = smoothing.leak * (high / 2.0 - low / 2.0).abs()
  averaged = Sensor {
    noise: try Noise.of(sensor.noise + leftover),
    ticks_per_reading: try Interval.of(shortest / smoothing.averages_per_period),
  }

  (smoothing.averages(readings, shortest / sensor.ticks_per_reading), averaged)
}

// Measures the vibration that's highest when the readings begin, whatever its period.
pub fn highest_swing(readings: [F64], sensor: Sensor) -> Attempt {
  claim if is_faint(readings, sensor.noise) { result.outcome is :too_faint }

  found = clearest_swing(readings, sensor)
  match found.verdict(readings, sensor, 0.0) {
    :as_found => found
    :starts_later => Attempt { outcome: :irregular }
    :blended(size) => {
      first = clearest_swing(readings.first_items(size), sensor)
      if first.outcome is :learned(_) { first } else { Attempt { outcome: :irregular } }
    }
  }
}

// Says whether these readings begin with the swing, which may have been found in their averages.
// Ringing that's faster than `shortest` ticks doesn't count against it.
pub fn Attempt.opens(self, readings: [F64], sensor: Sensor, shortest: F64 = 0.0) -> Bool {
  @verdict(readings, sensor, shortest) is :as_found
}

fn Attempt.verdict(self, readings: [F64], sensor: Sensor, shortest: F64) -> opening.Verdict {
  :learned(swing) = @outcome else return :as_found
  (scaled, scale) = within_one(readings)
  rate = sensor.ticks_per_reading
  found = Wave { half_period: swing.period / rate / 2.0, fade: swing.decay / swing.period * rate }
  to = min(@to / rate, F64(readings.size))
  opening.verdict(scaled, sensor.noise / scale, found, @from / rate, to, shortest / rate)
}

// Measures the highest vibration, which may be one that starts later.
pub fn clearest_swing(readings: [F64], sensor: Sensor) -> Attempt {
  claim if is_faint(readings, sensor.noise) { result.outcome is :too_faint }

  var best = first_swing(readings, sensor), start = 1
  if best.outcome is :too_faint { return best }

  // A jolt as the move stops makes false peaks, or bends the true ones. So this starts later and
  // later, by up to a period, and one of the starts is past any jolt in the first quarter of one.
  // Each is another chance for noise to pass for a swing, so it has to fit far better to count.
  while best.unexplained > close_fit and start <= readings.size / 3 {
    decreases readings.size - start

    later = first_swing(readings[start..], sensor)
    is_early =
      later.outcome is :learned(swing) and F64(start) * sensor.ticks_per_reading <= swing.period
    if is_early and later.unexplained < best.unexplained / 3.0 {
      best = later.delayed(F64(start) * sensor.ticks_per_reading)
    }

    start *= 4
  }

  best
}

// With no swing, it counts as the loosest fit. `height` is the swing's, in the readings' unit. It
// was measured between `from` and `to`, which are in ticks.
pub data Attempt {
  outcome: Outcome,
  unexplained: F64 = loosest_fit,
  height: F64 = 0.0,
  from: F64 = 0.0,
  to: F64 = 0.0,
}

fn Attempt.delayed(self, ticks: F64) -> Attempt {
  Attempt { ..self, from: @from + ticks, to: @to + ticks }
}

// The swing, if it can't be faint ringing that something else has lifted. Noise that keeps time
// with ringing as large as itself makes a wave of up to 1 + 4/π times `noise`.
pub fn Attempt.clear_swing(self, noise: Noise) -> Estimate? {
  // Over a few periods, some of another vibration counts toward the height, and the rest is left
  // unexplained. Rounding can take that share just below 0.
  borrowed = @unexplained.abs().sqrt() / 2.0
  if @height * (1.0 - borrowed) > 2.5 * noise and @outcome is :learned(swing) {
    swing
  } else {
    none
  }
}

// Measures the swing that the readings begin with.
pub fn first_swing(readings: [F64], sensor: Sensor) -> Attempt {
  claim if is_faint(readings, sensor.noise) { result.outcome is :too_faint }

  (low, high) = extremes(readings) else return Attempt { outcome: :too_faint }
  faint = faint_span * sensor.noise
  if high - low <= faint { return Attempt { outcome: :too_faint } }

  (scaled, scale) = within_one(readings)
  first_clear = peaks.find(scaled, faint / scale).first()
    else return Attempt { outcome: :too_few_peaks }

  var outcome = Outcome.too_few_peaks
  for share in swing_shares {
    min_swing = max(2.0 * share, faint / scale)
    found = peaks.find(scaled, min_swing)
    if found.size < fewest_peaks { continue }
    outcome = :irregular
    (swing, unexplained, height) = free_swing(scaled, found, sensor.noise / scale) else continue
    lead_in = scaled[min(first_clear.at, found[0].at)..found[0].at]
    if starts_late(swing.wave, min_swing, lead_in) { continue }

    return Attempt {
      outcome: in_ticks(swing.wave, sensor),
      unexplained,
      height: height * scale,
      from: swing.window.from * sensor.ticks_per_reading,
      to: swing.window.to * sensor.ticks_per_reading,
    }
  }

  Attempt { outcome }
}

// Brings the readings within -1 to 1, so that no unit can overflow the sums of their squares, and
// says what they were divided by.
pub fn within_one(readings: [F64]) -> (List<F64>, F64) {
  (low, high) = extremes(readings) else return ([], 1.0)
  middle = low / 2.0 + high / 2.0
  scale = max(high - middle, middle - low)
  (readings.map(reading => (reading - middle) / scale), scale)
}

fn extremes(readings: [F64]) -> (F64, F64)? {
  claim if result is some((low, high)) {
    readings.any(reading => identical(reading, low))
      and readings.any(reading => identical(reading, high))
  }

  (try readings.min_by(reading => reading), try readings.max_by(reading => reading))
}

// The swing that has these peaks, if the readings bear it out. With it come the share that's left
// unexplained of a stretch that runs to a quarter of a period beyond the peaks, and the swing's
// height halfway through that.
fn free_swing(readings: [F64], found: [Peak], noise: F64) -> (Fit, F64, F64)? {
  proved require found.size >= fewest_peaks
  proved require every peak in found { found[0].at <= peak.at <= found[found.size - 1].at }
  proved require found[found.size - 1].at < readings.size

  (first, last) = (found[0], found[found.size - 1])
  margin = (last.at - first.at).ceil_div(2 * (found.size - 1))
  from = max(first.at - margin, 0)
  stretch = readings[from..min(last.at + margin + 1, readings.size)]

  fitted = wave.through_peaks(stretch, found.map(peak => Peak { ..peak, at: peak.at - from }))
  overall = fitted.quick_fit(stretch)
  if not overall.is_free_swing() { return none }
  swing = try jolt.borne_out(fitted, readings, first.at, from + stretch.size, noise)
  if rides_on_slower_swing(swing, span_of(stretch), readings) { return none }

  // A jolt can add to the height of the wave that suits the whole stretch.
  middle = F64(stretch.size - 1) / 2.0
  (swing, overall.unexplained, min(overall.height_at(middle), swing.height_at(F64(from) + middle)))
}

// Says whether the wave was missing for a whole period between the first peak that's clear of the
// noise and its own first. The ringing that a move leaves is largest at first, so one that stands
// out only later has been driven, or started by something else. A sensor that's still settling can
// hide the first peaks too, but then the readings are no stiller than the wave.
fn starts_late(fitted: Wave, min_swing: F64, lead_in: [F64]) -> Bool {
  whole_periods(fitted, lead_in).any(period => span_of(period) <= min_swing)
}

// Says whether the level that the wave swings about goes out and back, by over half of the wave's
// own span. Near the top of a slow swing, a ripple on it fits a wave well, so it takes all the
// readings to show this. A drift only goes one way, and doesn't count.
fn rides_on_slower_swing(swing: Fit, span: F64, readings: [F64]) -> Bool {
  levels = whole_periods(swing.wave, readings).map(period => level(period))
  if not peaks.find(levels, span / 2.0).is_empty() { return true }

  // A slower swing that dies quickly comes only a little of the way back. If it starts twice as
  // high as the wave, it still takes the level about as far from its rest as the wave is high.
  height = swing.height_at(swing.window.from + swing.wave.half_period / 2.0)
  if peaks.find(levels, height / 4.0).is_empty() { return false }
  rest = level(levels)
  levels.any(one => (one - rest).abs() > 0.7 * height)
}

fn whole_periods(fitted: Wave, readings: [F64]) -> List<[F64]> {
  size = (2.0 * fitted.half_period).round().to_int(low: 1) else return []
  readings.chunks(size).filter(period => period.size == size)
}

fn span_of(readings: [F64]) -> F64 {
  (low, high) = extremes(readings) else return 0.0
  high - low
}

// The mean of the middle half of the readings, which a stray one doesn't move.
fn level(readings: [F64]) -> F64 {
  quarter = readings.size / 4
  middle = readings.sorted_by(reading => reading)[quarter..readings.size - quarter]
  middle.sum() / F64(middle.size)
}

pub fn in_ticks(fitted: Wave, sensor: Sensor) -> Outcome {
  readings_per_period = 2.0 * fitted.half_period
  period = Period.of(readings_per_period * sensor.ticks_per_reading) else return :out_of_range

  // A steady swing that seemed to grow has no decay.
  decay = Decay.of(max(fitted.fade * readings_per_period, 0.0)) else return :irregular
  :learned(Estimate { period, decay })
}
