// Follows one set of readings to what they teach. Start here to read the learning code.
//
// 1. The highest vibration is measured. With no range of expected periods, that's the lesson.
// 2. With a fast range, pair.stet looks for two swings at once.
// 3. Otherwise each range is searched by itself, for the highest vibration or a swing under it.
//
// Every swing is measured by search.stet, whether in the readings, in their averages or in what's
// left of them without the other swing.
import ./clang
import ./estimate { Estimate, Period, PeriodRange }
import ./faint { faint_span }
import ./lesson { Lesson, NotFinite }
import ./pair { Pair }
import ./search { Attempt, Excused, Sighting }
import ./sensor { Noise, Sensor }

pub fn lesson_from(readings: [F64], sensor: Sensor) -> Lesson fails NotFinite {
  claim fails == readings.any(reading => not reading.is_finite())
  claim if succeeds and faint.is_faint(readings, sensor.noise) { result.outcome is :too_faint }
  claim if succeeds { result.is_consistent() and result.is_within(sensor) }

  // However the readings are looked at, it's never with less noise than the caller said.
  claim before search.once(_, assumed) { assumed.noise >= sensor.noise }
  claim never panics
  claim terminates

  if readings.find_where(reading => not reading.is_finite()) is some(index) {
    fail NotFinite { index }
  }

  highest = search.with_opening_checked(readings, sensor)
  if highest is :too_faint { return Lesson { outcome: :too_faint } }
  slow_range = sensor.expected_periods else return lesson_of(highest)

  // Of two swings that are both in the slow range, it's the highest that counts, as with one range.
  if sensor.fast_periods is some(fast_range)
      and pair.find(readings, sensor, fast_range) is some(both)
      and not slow_range.has(both.fast.period) {
    (slow, fast) = (within(slow_range, both.slow), within(fast_range, both.fast))
    if teaching(slow, fast) is some(taught) { return taught }
  }

  slow = lone_swing(slow_range, highest, readings, sensor)
  fast = if sensor.fast_periods is some(range) {
    lone_swing(range, highest, readings, sensor)
  } else {
    none
  }

  if teaching(slow, fast) is some(taught) { return taught }
  :found(Sighting { swing, .. }) = highest else return lesson_of(highest)

  // One that's within a range was turned away because it didn't stand clear of the noise.
  is_expected =
    slow_range.has(swing.period) or (sensor.fast_periods is some(range) and range.has(swing.period))

  Lesson { outcome: if is_expected { :too_few_peaks } else { :out_of_range } }
}

// What the highest vibration teaches, when no range has a say.
fn lesson_of(highest: Attempt) -> Lesson {
  match highest {
    :found(sighting) => Lesson { outcome: :learned(sighting.swing), slow: sighting.swing }
    :too_faint => Lesson { outcome: :too_faint }
    :too_few_peaks => Lesson { outcome: :too_few_peaks }
    :irregular => Lesson { outcome: :irregular }
    :unshapeable(_) => Lesson { outcome: :out_of_range }
  }
}

// Returns none if neither swing was found. Two that aren't apart may be one vibration, measured on
// either side of where the ranges meet, so only one of them is taught.
fn teaching(slow: Estimate?, fast: Estimate?) -> Lesson? {
  swing = slow else return Lesson { outcome: :learned(try fast), fast }
  is_apart = fast is some(other) and Pair { slow: swing, fast: other }.is_apart()
  Lesson { outcome: :learned(swing), slow, fast: if is_apart { fast } else { none } }
}

// Looks for one swing within the range: it's the highest vibration, or else under a faster one.
fn lone_swing(range: PeriodRange, highest: Attempt, readings: [F64], sensor: Sensor) -> Estimate? {
  rules = Rules.for_sensor(sensor)
  if highest is :found(found)
      and rules.accepted(range, rules.bar, found, readings, sensor) is some(swing) {
    return swing
  }

  for share in averaging_shares.first_items(rules.averaging_tries) {
    shortest = try Period.of(share * range.shortest)
    (averages, averaged) = try clang.averaged_out(readings, sensor, shortest)
    attempt = search.with_opening_checked(averages, averaged)
    if attempt is :irregular { continue }

    :found(found) = attempt else return none
    swing = try rules.accepted(range, rules.bar_for_averages, found, averages, averaged)
    return if found.opens(readings, sensor, rules.excused) { swing } else { none }
  }

  none
}

// Each try at averaging keeps periods down to this share of the range's shortest, and so has more
// averages than the last.
const averaging_shares = [1.0, 0.85, 0.7]

// All that differs between searching a sensor's only range and searching one of its two.
type Rules {
  bar: Bar,
  bar_for_averages: Bar,
  averaging_tries: Size,
  excused: Excused,
  tries_passed_over: Bool,
}

fn Rules.for_sensor(sensor: Sensor) -> Rules {
  match sensor.fast_periods {
    none => Rules {
      // The highest vibration is learned just as it would be with no range.
      bar: :any_height,

      // More is left of a slower clang, and it lifts the peaks.
      bar_for_averages: :not_faint,
      averaging_tries: 1,
      excused: :nothing,
      tries_passed_over: false,
    }
    some(fast_range) => Rules {
      // The other swing can lift a faint one's peaks, and add to its height.
      bar: :clear,
      bar_for_averages: :clear,

      // With a weak swing left in them, the usual averages can be too few to rule out chance.
      averaging_tries: averaging_shares.size,
      excused: :clangs_for_range(fast_range),

      // A fast swing that dies quickly can be passed over as a jolt, for a weak, slow one.
      tries_passed_over: true,
    }
  }
}

// The swing that was found, if it's within the range and over the bar. Failing that, the rules may
// allow one that the search passed over as a jolt.
fn Rules.accepted(
  self,
  range: PeriodRange,
  bar: Bar,
  found: Sighting,
  readings: [F64],
  sensor: Sensor,
) -> Estimate? {
  if range.has(found.swing.period) and bar.is_met(found, sensor.noise) { return found.swing }
  if @tries_passed_over { passed_over(range, found.swing, readings, sensor) } else { none }
}

// This is twice the decay that README.md allows either of two swings. Beyond it, a fit from the
// start is often a blend of the two.
const most_passed_over_decay = 1.0

// The fast swing that the readings begin with, if a search went past it and found this slow one.
fn passed_over(range: PeriodRange, slow: Estimate, readings: [F64], sensor: Sensor) -> Estimate? {
  first = try search.once(readings, sensor).if_clear(sensor.noise)
  fast = try within(range, first.swing)
  if not first.opens(readings, sensor, :nothing) { return none }
  if Pair { slow, fast }.is_apart() and fast.decay <= most_passed_over_decay { fast } else { none }
}

// How high a swing has to be by itself, besides having peaks that stand clear of the noise.
type Bar = any_height | not_faint | clear

fn Bar.is_met(self, found: Sighting, noise: Noise) -> Bool {
  match self {
    :any_height => true
    :not_faint => 2.0 * found.height > faint_span * noise
    :clear => found.is_clear(noise)
  }
}

fn within(range: PeriodRange, swing: Estimate) -> Estimate? {
  if range.has(swing.period) { swing } else { none }
}
