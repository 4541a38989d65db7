// An axis that learns and cancels two swings, as a user sees it.
import sim
import tasks
import wobble { Axis, Estimate, Lesson, PeriodRange, Sensor }
import ../signals { Clang, between, hiss, plus, ring, times }
import ./helpers { is_about, no_range, periods_of, runs, slow_range, supplied, taught, two_ranges }

fn is_allowed(expected_periods: PeriodRange?, shortest: F64, longest: F64) -> Bool {
  fast_periods = PeriodRange { shortest, longest }
  _ = tasks.isolated(() => Sensor { noise: 0.01, expected_periods, fast_periods }) catch _ {
    return false
  }

  true
}

test "a fast range has to end below a slow one, or it panics in the code that sets it" {
  sim.allow_panics(4)
  expect Sensor { noise: 0.01, expected_periods: slow_range }.fast_periods is none
  expect is_allowed(slow_range, 30.0, 60.0) and is_allowed(slow_range, 30.0, 79.999)
  expect not is_allowed(slow_range, 30.0, 80.0)
  expect not is_allowed(slow_range, 30.0, 500.0) and not is_allowed(slow_range, 500.0, 600.0)
  expect not is_allowed(none, 30.0, 60.0)
}

test "a supplied estimate is the fast swing's up to its range's longest, and is never refused" {
  axis = supplied([10.0, 60.0, 70.0, 500.0], two_ranges, decay: 0.05)
  expect periods_of(axis.fast_estimates) == [10.0, 60.0]
  expect periods_of(axis.estimates) == [70.0, 500.0]
}

test "a move goes through both shapers as one, and each command is rounded once" {
  var axis = supplied([100.0, 40.0], two_ranges)
  expect axis.shaper().length == 70
  expect axis.shaper().impulses.map(impulse => impulse.delay) == [0, 20, 50, 70]
  expect axis.shaper().impulses.all(impulse => impulse.weight == wobble.total_weight / 4)

  (command, shaped) =
    each((1000, runs([(20, 250), (30, 500), (20, 750), (1, 1000)])), (1, runs([(20, 0), (51, 1)])))

  expect axis.shape([command]) == shaped
}

test "each swing has its own memory, and its own kind" {
  axis = supplied([100.0, 36.0, 40.0, 48.0], two_ranges, decay: 0.05, memory: 2)
  shaper = axis.shaper()
  expect periods_of(axis.estimates) == [100.0] and shaper.kind == :zv
  expect periods_of(axis.fast_estimates) == [40.0, 48.0] and shaper.fast_kind == :zvd
  expect shaper.length == 94
  expect shaper.residual(Estimate { period: each(100.0, 40.0, 48.0), decay: 0.05 }) < 0.05
}

test "a swing that's supplied during a move waits for the next" {
  var axis = supplied([100.0], two_ranges)
  expect axis.push(1000) == 500
  axis.remember(Estimate { period: 40.0, decay: 0.0 })
  expect axis.shaper().fast_kind == :unshaped
  expect axis.finish() == runs([(49, 500), (1, 1000)])
  expect axis.shape([0]) == runs([(20, 750), (30, 500), (20, 250), (1, 0)])
}

test "each swing is kept and shaped as on an axis of its own" (
  swings: List<(u8, u8)>,
  memory: u8,
  strictness: u8,
) {
  tolerance = 0.1.pow(between(0.0, 5.9, strictness))
  var axis = Axis(0, two_ranges, tolerance, 1 + memory % 4)
  var slow = Axis(0, no_range, tolerance, 1 + memory % 4), fast = copy slow
  for (period, decay) in swings.first_items(12) {
    swing = Estimate { period: between(35.0, 95.0, period), decay: between(0.0, 0.5, decay) }
    axis.remember(swing)
    if swing.period <= 60.0 { fast.remember(swing) } else { slow.remember(swing) }
  }

  expect axis.estimates == slow.estimates and axis.fast_estimates == fast.estimates
  both = axis.shaper()
  expect (both.kind, both.fast_kind) == (slow.shaper().kind, fast.shaper().kind)
  expect both.length == slow.shaper().length + fast.shaper().length
  for alone in [slow, fast] {
    for swing in alone.estimates {
      expect both.residual(swing) <= alone.shaper().residual(swing) + 1.0e-6
    }
  }
}

test "a lone fast swing is learned, and shaped as on an axis with no ranges" {
  var axis = Axis(0, two_ranges), plain = Axis(0, no_range)
  :learned(swing) = axis.observe(ring(40.0, 0.05, 1.0)) else panic("it's clean ringing")
  expect is_about(swing, 40.0) and axis.fast_estimates == [swing]
  expect axis.estimates.is_empty() and axis.shaper().kind == :unshaped

  plain.remember(swing)
  expect axis.shaper().impulses == plain.shaper().impulses
  expect axis.shaper().length == plain.shaper().length
}

test "a lone swing outside both ranges, or between them, is out of range" {
  var axis = Axis(0, two_ranges)
  period = each(70.0, 20.0, 29.9, 60.1, 79.9, 401.0)
  expect axis.observe_swings(ring(period, 0.05, 1.0)) == Lesson { outcome: :out_of_range }
  expect axis.estimates.is_empty() and axis.fast_estimates.is_empty()
}

test "readings that teach neither swing say why, as they do with one range" {
  (readings, outcome) = each(
    (plus(ring(100.0, 0.0, 0.01), ring(40.0, 0.0, 0.01)), wobble.Outcome.too_faint),
    (List<F64>(), wobble.Outcome.too_faint),
    (ring(900.0, 0.0, 1.0), wobble.Outcome.too_few_peaks),
    (ring(40.0, -0.3, 1.0, size: 400), wobble.Outcome.irregular),
    (ring(100.0, -0.3, 1.0), wobble.Outcome.irregular),
  )

  expect taught(readings, two_ranges) == Lesson { outcome }
  expect taught(readings, Sensor { ..two_ranges, fast_periods: none }) == Lesson { outcome }
  expect taught(readings + [F64.nan()], two_ranges) fails wobble.NotFinite { index: readings.size }
}

test "with no fast range, what's learned is the slow swing's" {
  lesson = taught(ring(40.0, 0.05, 1.0), no_range)
  expect is_about(lesson.slow, 40.0) and lesson.fast is none
}

test "a lone swing is found under a clang, and isn't taken for the other as well" {
  clang = each(ring(6.0, 0.0, 30.0), ring(4.0, 0.3, 8.0))
  slow = taught(plus(ring(200.0, 0.05, 1.0), clang), two_ranges)
  expect is_about(slow.slow, 200.0) and slow.fast is none
  fast = taught(plus(ring(40.0, 0.05, 1.0), clang), two_ranges)
  expect fast.slow is none and is_about(fast.fast, 40.0)
}

test "one vibration where the ranges meet never teaches both" {
  fast_periods = PeriodRange { shortest: 30.0, longest: 79.999_999 }
  for seed in 0..20 {
    readings = plus(ring(80.0, 0.05, 1.0, size: 400), hiss(400, 0.1, seed))
    lesson = taught(readings, Sensor { ..two_ranges, noise: 0.1, fast_periods })
    expect (lesson.slow is none) != (lesson.fast is none)
  }
}

test "one set of readings teaches both swings, and the next move cancels both" {
  (fast, height) = each((45.0, 0.3), (37.0, 3.0))
  readings = plus(ring(100.0, 0.05, 1.0), ring(fast, 0.05, height))
  var axis = Axis(0, two_ranges), other = Axis(0, two_ranges)
  lesson = axis.observe_swings(readings)
  expect is_about(lesson.slow, 100.0) and is_about(lesson.fast, fast)
  expect axis.estimates.size == 1 and axis.estimates.last() == lesson.slow
  expect axis.fast_estimates.size == 1 and axis.fast_estimates.last() == lesson.fast

  expect (axis.shaper().kind, axis.shaper().fast_kind) == (:zv, :zv)
  for period in [100.0, fast] {
    expect axis.shaper().residual(Estimate { period, decay: 0.05 }) < 0.05
  }

  expect other.observe(readings) == :learned(axis.estimates[0])
  expect other.shaper() == axis.shaper()
}

test "both are learned from a slower sensor, or under a clang" {
  (readings, ticks_per_reading) = each(
    (plus(ring(100.0, 0.05, 1.0), ring(20.0, 0.05, 0.5)), 2.0),
    (plus(plus(ring(200.0, 0.05, 1.0), ring(40.0, 0.05, 0.5)), ring(5.0, 0.3, 8.0)), 1.0),
  )

  lesson = taught(readings, Sensor { ..two_ranges, ticks_per_reading })
  expect is_about(lesson.slow, 200.0) and is_about(lesson.fast, 40.0)
}

test "a swing that's outside its range isn't learned, and doesn't hide the other" {
  too_slow =
    taught(plus(ring(450.0, 0.05, 1.0, size: 2000), ring(40.0, 0.05, 1.0, size: 2000)), two_ranges)
  expect too_slow.slow is none and is_about(too_slow.fast, 40.0)
  too_fast = taught(plus(ring(200.0, 0.05, 1.0), ring(each(25.0, 62.0), 0.05, 1.0)), two_ranges)
  expect is_about(too_fast.slow, 200.0) and too_fast.fast is none
}

test "of two swings in one range, the highest is learned" {
  slow = taught(plus(ring(90.0, 0.05, 1.0), ring(270.0, 0.05, 0.2)), two_ranges)
  expect is_about(slow.slow, 90.0) and slow.fast is none
  fast = taught(plus(ring(58.0, 0.05, 1.0), ring(31.0, 0.05, 0.2)), two_ranges)
  expect fast.slow is none and is_about(fast.fast, 58.0)
}

test "two swings that are learned during a move wait for the next" {
  var axis = Axis(0, two_ranges)
  expect axis.push(1000) == 1000
  expect axis.observe(plus(ring(100.0, 0.0, 1.0), ring(40.0, 0.0, 1.0))) is :learned(_)
  expect axis.shape([500]) == [500]
  expect (axis.shaper().kind, axis.shaper().fast_kind) == (:zv, :zv)
}

// Two swings within README.md's limits, but for their heights. Times are in readings here.
data Load { fast: u8, ratio: u8, decays: (u8, u8), phases: (u8, u8), periods: u8, spare: (u8, u8) }

fn Load.fast_period(self) -> F64 { between(10.0, 50.0, @fast) }
fn Load.slow_period(self) -> F64 { @fast_period() * between(2.0, 6.0, @ratio) }
fn Load.shortest(self) -> F64 { @fast_period() / between(1.03, 2.0, @spare.0) }

fn Load.readings(self, slow_height: F64, fast_height: F64) -> List<F64> {
  size = (between(4.0, 6.0, @periods) * @slow_period()).ceil().to_int_clamped(0, 2000)
  slow = ring(@slow_period(), between(0.5, 0.0, @decays.0), 1.0, phase: F64(@phases.0), size: size)
  fast = ring(@fast_period(), between(0.5, 0.0, @decays.1), 1.0, phase: F64(@phases.1), size: size)
  plus(times(slow, slow_height), times(fast, fast_height))
}

// The most noise in which a swing is clear: a fifth of what's left after four periods.
fn most_noise(height: F64, decay: u8) -> F64 {
  height * (-4.0 * between(0.5, 0.0, decay)).exp() / 5.0
}

// The ranges nearly meet, anywhere between the two swings.
fn Load.sensor(self, noise: F64, ticks_per_reading: F64) -> Sensor {
  border = between(1.03 * @fast_period(), @slow_period() / 1.03, @spare.1) * ticks_per_reading
  Sensor {
    noise,
    ticks_per_reading,
    expected_periods: PeriodRange { shortest: border + 0.001, longest: 10.0 * border },
    fast_periods: PeriodRange { shortest: @shortest() * ticks_per_reading, longest: border },
  }
}

// Adds the clang, if the sensor is fast enough for there to be one within the limits.
fn Load.under(self, clang: Clang?, readings: [F64], lower_height: F64) -> List<F64> {
  faster = clang else return readings
  if @shortest() < 20.0 { return readings }
  plus(readings, faster.readings(readings.size, @shortest(), lower_height))
}

test "two clear swings within the limits are both learned" (
  load: Load,
  balance: u8,
  clang: Clang?,
  seed: Int,
) {
  height = 10.0.pow(between(-1.0, 1.0, balance))
  noise = min(most_noise(1.0, load.decays.0), most_noise(height, load.decays.1))
  clean = load.under(clang, load.readings(1.0, height), min(1.0, height))
  rate = each(0.5, 3.0)
  lesson = taught(plus(clean, hiss(clean.size, noise, seed)), load.sensor(noise, rate))
  expect is_about(lesson.slow, load.slow_period() * rate, within: 0.02)
  expect is_about(lesson.fast, load.fast_period() * rate, within: 0.02)
}

// An estimate that weak vibrations have bent further stands, if it's the one that one range gives.
test "a swing that's alone, or over ten times as high as the other, is learned" (
  load: Load,
  other: u8?,
  clang: Clang?,
  seed: Int,
) {
  lower = if other is some(drawn) { 0.1.pow(between(1.001, 4.0, drawn)) } else { 0.0 }
  is_slow = each(true, false)
  noise = most_noise(1.0, if is_slow { load.decays.0 } else { load.decays.1 })
  swings = if is_slow { load.readings(1.0, lower) } else { load.readings(lower, 1.0) }
  clean = load.under(clang, swings, if other is none { 1.0 } else { lower })
  (readings, both) = (plus(clean, hiss(clean.size, noise, seed)), load.sensor(noise, 1.0))
  lesson = taught(readings, both)
  (higher, weaker, period, expected_periods) = if is_slow {
    (lesson.slow, lesson.fast, load.slow_period(), both.expected_periods)
  } else {
    (lesson.fast, lesson.slow, load.fast_period(), both.fast_periods)
  }

  expect is_about(higher, period, within: 0.03)
    or (higher is not none and higher == taught(readings, Sensor { noise, expected_periods }).slow)
  expect lower > noise or weaker is none
}

test "a weak slow swing doesn't hide a fast one that's under a clang, at the end of its range" {
  swings =
    plus(ring(20.667, 0.5, 1.0, phase: 1.0, size: 166), ring(41.333, 0.318, 0.0998, size: 166))
  readings = plus(plus(swings, ring(4.013, 0.0, 2.99, size: 166)), hiss(166, 0.027, 0))
  fast_periods = PeriodRange { shortest: 20.065, longest: 21.3 }
  expect is_about(
    taught(readings, Sensor { ..two_ranges, noise: 0.027, fast_periods }).fast,
    20.667,
  )
}

test "a weak slow swing doesn't hide a fast one that dies within its first period, as jolts do" {
  fast = ring(39.2, 0.45, 14.9, phase: F64(each(0..4)) * 0.8, size: 1400)
  swings = plus(fast, ring(348.8, 0.0, 1.0, phase: F64(each(0..16)) * 0.4, size: 1400))
  readings = plus(swings, ring(5.6, 0.0, each(0.0, 16.0), size: 1400))
  expect is_about(taught(readings, Sensor { ..two_ranges, noise: 0.48 }).fast, 39.2)
}

test "at all of the limits at once, both estimates are close" {
  (fast, clang) = each((10.0, 0.0), (31.0, 30.0))
  (slow_decay, fast_decay, height) = (each(0.0, 0.5), each(0.0, 0.5), each(0.1, 1.0, 10.0))
  size = (8.0 * fast).to_int_clamped(0, 1000)
  swings = plus(
    ring(2.0 * fast, slow_decay, 1.0, phase: each(0.0, 1.6, 4.0), size: size),
    ring(fast, fast_decay, height, phase: each(0.0, 1.6, 4.0), size: size),
  )

  lesson = taught(plus(swings, ring(6.0, 0.0, clang * min(height, 1.0), size: size)), Sensor {
    noise: 0.002,
    expected_periods: PeriodRange { shortest: 1.9 * fast, longest: 400.0 },
    fast_periods: PeriodRange { shortest: 30.0 / 31.0 * fast, longest: 1.5 * fast },
  })

  expect is_about(lesson.slow, 2.0 * fast, within: 0.005)
    and is_about(lesson.fast, fast, within: 0.005)
  expect lesson.slow is some(swing) and (swing.decay - slow_decay).abs() < 0.02
  expect lesson.fast is some(swing) and (swing.decay - fast_decay).abs() < 0.02
}

test "the slow swing can be hundreds of times as slow, and the fast one can drift meanwhile" {
  decay = each(0.0, 0.5)
  fast = List.filled_by(40_000, at => {
    periods = F64(at) / 40.0 * (1.0 + 1.0e-7 * F64(at))
    (-decay * periods).exp() * (360.0 * periods).to_radians().cos()
  })

  expected_periods = PeriodRange { shortest: 80.0, longest: 20_000.0 }
  readings = plus(ring(10_000.0, 0.2, 1.0, size: 40_000), times(fast, each(0.1, 10.0)))
  lesson = taught(readings, Sensor { ..two_ranges, noise: 0.002, expected_periods })
  expect is_about(lesson.slow, 10_000.0) and is_about(lesson.fast, 40.0)
}

test "neither swing is hidden by a jolt, or the sensor's unit and bias" {
  both = plus(ring(100.0, 0.05, 1.0), ring(37.0, 0.05, 3.0))
  var jolted = copy both
  jolted[2] = 100.0
  readings = each(
    jolted,
    both.map(reading => reading - 1.0e6),
    times(both, 1.0e-300),
    times(both, F64.max_value() / 4.001),
  )

  lesson = taught(readings, Sensor { ..two_ranges, noise: 0.0 })
  expect is_about(lesson.slow, 100.0) and is_about(lesson.fast, 37.0)
}

test "a swing that's being driven isn't learned from beside a free one" {
  expect taught(plus(ring(100.0, -0.3, each(0.1, 1.0)), ring(40.0, 0.05, 1.0)), two_ranges).slow
    is none
  expect taught(plus(ring(100.0, 0.05, 1.0), ring(40.0, -0.15, each(0.1, 1.0))), two_ranges).fast
    is none
}

test "what's left when a lone swing is taken out isn't learned, even with no noise" (
  period: u8,
  decay: u8?,
  phase: u8,
) {
  actual = 2.0.pow(between(2.0, 8.0, period))
  readings = ring(actual, between(0.0, 0.5, decay else 0), 1.0, phase: F64(phase), size: 1000)
  lesson = taught(readings, Sensor { ..two_ranges, noise: 0.0 })
  expect lesson.slow is none or is_about(lesson.slow, actual)
  expect lesson.fast is none or is_about(lesson.fast, actual)
}

test "with two ranges, hiss teaches nothing, even from a sensor that's said to have none" {
  for seed in 0..100 {
    sensor = Sensor { ..two_ranges, noise: 0.0, ticks_per_reading: F64(1 + seed % 7) }
    expect taught(hiss(100 + 3 * seed, 1.0, seed), sensor).outcome is not :learned(_)
  }
}

// It's searched in bands that begin at 3, 12, 48 and 192 ticks.
test "the fast swing is found anywhere in a wide range" {
  wide = Sensor {
    noise: 0.002,
    expected_periods: PeriodRange { shortest: 400.0, longest: 1000.0 },
    fast_periods: PeriodRange { shortest: 3.0, longest: 300.0 },
  }

  fast = each(10.0, 12.0, 13.0, 20.0, 47.9, 48.0, 60.0, 191.0, 193.0, 250.0)
  readings =
    plus(ring(500.0, 0.3, 1.0, size: 2000), ring(fast, 0.3, each(0.1, 1.0, 10.0), size: 2000))
  lesson = taught(readings, wide)
  expect is_about(lesson.slow, 500.0) and is_about(lesson.fast, fast)
}

// Its errors repeat with the swing, so they make a clean, faster wave.
test "the rounding of a loud swing isn't learned as a fast one, even with no noise" {
  period = F64(each(14..40))
  readings = ring(period, 0.0, 1.0, size: 400).map(reading => (reading * 1.0e6).round())
  lesson = taught(readings, Sensor { ..two_ranges, noise: 0.0, ticks_per_reading: 6.0 })
  expect is_about(lesson.slow, 6.0 * period) and lesson.fast is none
}

test "a swing that dies far too quickly for the limits isn't learned badly beside the other" {
  slow = ring(140.0, each(1.5, 2.5), 1.0, phase: F64(each(0..8)) * 0.4)
  fast = ring(45.0, each(1.5, 2.0, 2.5), each(2.0, 4.0), phase: F64(each(0..4)) * 0.8)
  lesson = taught(plus(slow, fast), two_ranges)
  expect lesson.slow is none or lesson.fast is none or is_about(lesson.fast, 45.0, within: 0.05)
}

test "a slow swing is found under a fast one that's twice as fast and up to ten times as high" {
  (period, readings) = each(
    (110.0, plus(ring(110.0, 0.5, 1.0, phase: 4.1), ring(55.0, 0.3, 6.0, phase: 4.3))),
    (115.0, plus(ring(115.0, 0.4, 1.0, phase: 4.8), ring(55.0, 0.3, 10.0, phase: 4.8))),
  )

  lesson = taught(readings, two_ranges)
  expect is_about(lesson.slow, period) and is_about(lesson.fast, 55.0)
}

test "a range for each gets both a swing and a weaker, slower one that outlasts it" {
  (decay, period, height) = each((0.5, 300.0, 0.4), (1.0, 380.0, 0.1))
  lesson = taught(plus(ring(100.0, decay, 1.0), ring(period, 0.05, height)), Sensor {
    noise: 0.01,
    expected_periods: PeriodRange { shortest: 200.0, longest: 400.0 },
    fast_periods: PeriodRange { shortest: 80.0, longest: 150.0 },
  })

  expect is_about(lesson.slow, period) and is_about(lesson.fast, 100.0)
}
