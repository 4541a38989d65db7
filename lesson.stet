// Works out what one set of readings teaches each of the two swings.
import ./estimate { Estimate, Period, PeriodRange }
import ./pair { Pair }
import ./ringing { Attempt, NotFinite, Outcome }
import ./sensor { Sensor }

// The outcome is `:learned` if either swing was taught, and holds the slow one if both were. With
// no fast range, the only swing is the slow one.
pub data Lesson { outcome: Outcome, slow: Estimate? = none, fast: Estimate? = none }

pub spec fn Lesson.is_consistent(self) -> Bool {
  match @outcome {
    :learned(swing) => identical(some(swing), if @slow is none { @fast } else { @slow })
    else => @slow is none and @fast is none
  }
}

// Says that each swing that was taught is within its own range.
pub spec fn Lesson.is_within(self, sensor: Sensor) -> Bool {
  (if @slow is some(swing) and sensor.expected_periods is some(range) {
    range.shortest <= swing.period <= range.longest
  })
    and (if @fast is some(swing) {
      sensor.fast_periods is some(range) and range.shortest <= swing.period <= range.longest
    })
}

pub fn measure(readings: [F64], sensor: Sensor) -> Lesson fails NotFinite {
  claim fails == readings.any(reading => not reading.is_finite())
  claim if succeeds and ringing.is_faint(readings, sensor.noise) { result.outcome is :too_faint }
  claim if succeeds { result.is_consistent() and result.is_within(sensor) }

  // However the readings are looked at, it's never with less noise than the caller said.
  claim before ringing.first_swing(_, assumed) { assumed.noise >= sensor.noise }
  claim never panics
  claim terminates

  (some(slow_range), some(fast_range)) = (sensor.expected_periods, sensor.fast_periods) else {
    outcome = ringing.measure(readings, sensor)
    return Lesson { outcome, slow: if outcome is :learned(swing) { swing } else { none } }
  }

  ringing.check_finite(readings)
  highest = ringing.highest_swing(readings, sensor)
  if highest.outcome is :too_faint { return Lesson { outcome: :too_faint } }

  // Of two swings that are both in the slow range, it's the highest that counts, as with one range.
  if pair.find(readings, sensor, fast_range) is some(both)
      and not slow_range.has(both.fast.period) {
    (slow, fast) = (within(slow_range, both.slow), within(fast_range, both.fast))
    if teaching(slow, fast) is some(taught) { return taught }
  }

  slow = lone_swing(readings, sensor, highest, slow_range)
  fast = lone_swing(readings, sensor, highest, fast_range)
  if teaching(slow, fast) is some(taught) { return taught }

  :learned(swing) = highest.outcome else return Lesson { outcome: highest.outcome }

  // One that's within a range was turned away because it didn't stand clear of the noise.
  is_expected = slow_range.has(swing.period) or fast_range.has(swing.period)
  Lesson { outcome: if is_expected { :too_few_peaks } else { :out_of_range } }
}

// Looks for a swing as if this were the only range: it's the highest vibration, or else under a
// faster one.
fn lone_swing(readings: [F64], sensor: Sensor, highest: Attempt, range: PeriodRange) -> Estimate? {
  if clear_within(range, highest, readings, sensor) is some(swing) { return swing }

  // With a weak swing left in them, the usual averages can be too few to show that the fit isn't
  // chance. So each later try has more.
  for share in [1.0, 0.85, 0.7] {
    shortest = try Period.of(share * range.shortest)
    (averages, averaged) = try ringing.without_clang(readings, sensor, shortest)
    found = ringing.highest_swing(averages, averaged)
    if found.outcome is :irregular { continue }

    // For a moment under a clang, the other swing can undo this one as if it hadn't started.
    clang = (try sensor.fast_periods).shortest / 4.0
    if not found.opens(readings, sensor, clang) { return none }
    return clear_within(range, found, averages, averaged)
  }

  none
}

// The other swing can lift a faint one's peaks, so what was found has to be clear by itself.
fn clear_within(range: PeriodRange, found: Attempt, readings: [F64], sensor: Sensor) -> Estimate? {
  if within(range, found.clear_swing(sensor.noise)) is some(swing) { return swing }

  // A fast swing that dies quickly can be passed over as a jolt, for a weak, slow one behind it.
  :learned(slow) = found.outcome else return none
  first = ringing.first_swing(readings, sensor)
  fast = try within(range, first.clear_swing(sensor.noise))
  if not first.opens(readings, sensor) { return none }

  // If it dies much faster than the limits allow, the first fit is often a blend of the two.
  if Pair { slow, fast }.is_apart() and fast.decay <= 1.0 { fast } else { none }
}

fn within(range: PeriodRange, found: Estimate?) -> Estimate? {
  if found is some(swing) and range.has(swing.period) { swing } else { none }
}

// Returns none if neither swing was found. Two that aren't apart may be one vibration, measured on
// either side of where the ranges meet, so only one of them is taught.
fn teaching(slow: Estimate?, fast: Estimate?) -> Lesson? {
  swing = slow else return Lesson { outcome: :learned(try fast), fast }
  is_apart = fast is some(other) and Pair { slow: swing, fast: other }.is_apart()
  Lesson { outcome: :learned(swing), slow, fast: if is_apart { fast } else { none } }
}
