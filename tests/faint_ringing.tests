// Ringing that's too faint to tell from noise teaches nothing, whatever else is in the readings.
import wobble { Axis, Estimate, Lesson, Sensor }
import ../signals { Clang, between, bump, cycle, hiss, plus, ring, starting_at, step, sum, times }
import ./draws { Draw }
import ./helpers {
  expecting, is_about, is_close, learned, no_range, observed, one_range, periods_of, quiet,
  slow_range, supplied, taught, two_ranges,
}

test "ringing no larger than the noise is too faint" (seed: Int, period: u8) {
  readings = plus(ring(2.0 + F64(period), 0.0, 1.0, size: 300), hiss(300, 1.0, seed))
  expect observed(readings, Sensor { noise: 1.0 }) == :too_faint
}

test "too faint means a span of at most four times the noise" {
  readings = ring(20.0, 0.0, 1.0, size: 200)
  expect observed(readings, Sensor { noise: 0.5 }) == :too_faint
  expect is_close(learned(readings, Sensor { noise: 0.49 }), 20.0, 0.0, 1.0e-4)
  expect observed(List.filled(each(0, 1, 50), 3.0), quiet) == :too_faint
}

test "a lone swing has to be over twice the noise, or two and a half times with two ranges" {
  expect observed(ring(100.0, 0.0, 0.019), each(no_range, one_range, two_ranges)) == :too_faint
  expect is_about(taught(ring(100.0, 0.0, 0.023), each(no_range, one_range)).slow, 100.0)
  expect observed(ring(100.0, 0.0, 0.023), two_ranges) == :too_few_peaks
  expect is_about(
    taught(ring(100.0, 0.0, 0.026), each(no_range, one_range, two_ranges)).slow,
    100.0,
  )
}

test "faint ringing isn't let in by a jolt or a drift that widens the span" (seed: Int) {
  var readings = plus(ring(20.0, 0.0, 1.0, size: 300), hiss(300, 1.0, seed))
  drifting = plus(readings, List.filled_by(300, at => F64(at) / 10.0))
  readings[seed.floor_mod(300)] = 50.0
  expect observed(each(readings, drifting), Sensor { noise: 1.0 }) == :too_few_peaks
}

test "passing over a jolt doesn't let in the faint ringing that's left" {
  var readings = ring(20.0, 0.0, 1.0, size: 200)
  readings[0] = 50.0
  expect observed(readings, Sensor { noise: 1.0 }) == :too_few_peaks
}

test "with a range, a jolt still doesn't let faint ringing in" {
  var readings = ring(20.0, 0.0, 1.0, size: 200)
  readings[0] = 50.0
  var axis = Axis(0, each(Sensor { noise: 1.0 }, expecting(10.0, 40.0, noise: 1.0)))
  expect axis.observe(readings) == :too_few_peaks
  expect axis.estimates.is_empty()
}

// With no hiss on top, the ringing can be nearly twice the noise and still be too faint by itself.
// It's then a perfect fit, so only the noise keeps it out.
test "no jolt lets in ringing that's too faint by itself" (
  period: u8,
  phase: u8,
  start: u8,
  jolt: (i8, [i8?; 3]),
  height: u8,
) {
  sensor = Sensor { noise: each(0.51, 1.0), ticks_per_reading: each(0.5, 3.0) }
  actual = between(8.0, 100.0, period)
  var readings = ring(actual, 0.0, 1.0, phase: F64(phase), size: 600)
  expect observed(readings, sensor) == :too_faint

  from = between(0.0, actual, start).to_int_clamped(0, 100)
  for at, step in [jolt.0] + jolt.1.filter_map(step => step) {
    readings[from + at] += F64(step) / 128.0 * 10.0.pow(between(0.5, 3.0, height))
  }

  expect observed(readings, sensor) is not :learned(_)
}

// The clang isn't faint, so it may be learned.
test "no clang lets in ringing that's no larger than the noise" (
  phase: u8,
  faster: u8,
  decay: u8,
  height: u8,
  seed: Int,
) {
  period = 100.0 / between(2.0, 25.0, faster)
  clang = ring(period, between(0.0, 3.0, decay), 10.0.pow(between(0.0, 3.0, height)), size: 800)
  faint = plus(ring(100.0, 0.0, 1.0, phase: F64(phase), size: 800), hiss(800, each(0.0, 1.0), seed))
  if observed(plus(faint, clang), Sensor { noise: 1.0 }) is :learned(estimate) {
    expect (estimate.period / period - 1.0).abs() < 0.2
  }
}

// This is the one exception that NOTES.md allows to the rule on faint ringing.
test "readings that are only just too faint can count once a clang widens them, as with no range" {
  wave = ring(40.0, 0.0, 1.0, size: 600)
  (faint, clang) = each(
    (plus(wave, wave.map(reading => reading.sign())), ring(8.0, 1.1, 14.2, size: 600)),
    (times(wave, 1.9), ring(7.0, 0.0, 0.5, size: 600)),
  )

  noisy = each(Sensor { noise: 1.0 }, expecting(30.0, 160.0, noise: 1.0))
  expect observed(faint, noisy) == :too_faint
  expect is_about(taught(plus(faint, clang), noisy).slow, 40.0)
}

// Averaging leaves some of a clang that's this slow, and that lifts the ringing's peaks.
test "faint ringing isn't learned from under a clang that's beyond the limits" (
  period: u8,
  faster: u8,
  height: u8,
) {
  faint = ring(between(42.0, 150.0, period), 0.0, 1.9, size: 600)
  expect observed(faint, Sensor { noise: 1.0 }) == :too_faint

  clang = ring(40.0 / between(2.0, 5.0, faster), 0.0, between(3.0, 30.0, height), size: 600)
  expect observed(plus(faint, clang), expecting(40.0, 160.0, noise: 1.0)) is not :learned(_)
}

test "faint ringing stays out under a clang that's only three times as fast as the range" {
  readings = plus(ring(64.4, 0.0, 1.9, size: 600), ring(13.55, 0.0, 6.07, size: 600))
  expect observed(readings, expecting(40.0, 160.0, noise: 1.0)) == :out_of_range
}

test "ringing that's three times the noise is clear under a clang, even at the shortest period" {
  readings = plus(
    ring(101.0, 0.0, 1.0, phase: F64(each(0..21)) * 0.3, size: 404),
    ring(20.0, 0.0, 30.0, size: 404),
  )
  expect is_about(taught(readings, expecting(100.0, 400.0, noise: 1.0 / 3.0)).slow, 101.0)
}

// Noise that keeps time with the ringing takes it right to the limit, where the least ripple makes
// it count with no range. That answer has to stand, but looking under the clang mustn't add to it.
test "faint ringing is never learned from under a clang and a jolt" (
  period: u8,
  phase: u8,
  clang: Clang,
  loudness: u8,
  jolt: (u8, i8)?,
  seed: Int,
) {
  faint = ring(between(40.0, 160.0, period), 0.0, 1.0, phase: F64(phase), size: 600)
  (noise, keeps_time) = each(
    (hiss(600, 1.0, seed), false),
    (times(faint, 0.99), true),
    (faint.map(reading => reading.sign()), true),
  )

  louder = times(clang.readings(600, 40.0), 10.0.pow(between(1.0, 7.0, loudness)))
  var readings = plus(plus(faint, noise), louder)
  if jolt is some((at, height)) { readings[at] += 10.0 * F64(height) }
  outcome = observed(readings, expecting(40.0, 160.0, noise: 1.0))
  expect outcome is not :learned(_)
    or (keeps_time and outcome == observed(readings, Sensor { noise: 1.0 }))
}

test "faint ringing under a jolt and a small clang leaves a true estimate alone" {
  (readings, clang) = each(
    (sum([ring(150.0, 0.05, 0.01, phase: 2.6), ring(5.0, 0.0, 0.1), step(19, 3.0)]), 5.0),
    (sum([ring(300.0, 0.05, 0.005, phase: 5.8), ring(6.0, 0.0, 0.02), step(66, 10.0)]), 6.0),
  )

  supplied = Estimate { period: 150.0, decay: 0.05 }
  var axis = Axis(0, each(one_range, two_ranges))
  axis.remember(supplied)
  expect axis.observe(readings) is not :learned(_)
  expect axis.estimates == [supplied] and axis.fast_estimates.is_empty()
  expect axis.shaper().kind == :zv and axis.shaper().length == 75

  learned = taught(readings, no_range).slow
  expect learned is none or is_about(learned, clang)
}

test "no jolt and clang together get faint ringing learned" {
  set_time_limit(120s)
  seed = each(0..1200)
  var draw = Draw(seed)
  (sensor, period, clang) = match seed % 3 {
    0 => (one_range, draw.between(82.0, 300.0), 16.0)
    1 => (two_ranges, draw.between(82.0, 300.0), 6.0)
    else => (two_ranges, draw.between(31.0, 59.0), 6.0)
  }

  readings = sum([
    draw.ring(period, draw.between(0.0, 0.1), draw.between(0.007, 0.01)),
    draw.jolt(period * draw.between(0.25, 0.6), 0.1, 30.0),
    draw.clang(clang, 0.01, 0.1),
    draw.hiss(0.01),
  ])

  expect taught(readings, sensor).outcome is not :learned(_)
}

test "a jolt doesn't let in a faint fast swing" {
  alone = sum([ring(40.0, 0.0, 0.01), ring(6.0, 0.05, 0.02), bump(10, 10.0)])
  expect taught(alone, two_ranges).outcome is not :learned(_)

  swings = [ring(200.0, 0.0, 1.0, phase: 0.7), ring(35.0, 0.0, 0.01, phase: 2.7)]
  lesson = taught(sum([swings[0], swings[1], starting_at(2, cycle(43, 5.0))]), two_ranges)
  expect is_about(lesson.slow, 200.0) and lesson.fast is none
}

test "a loud swing is learned, and a faint one beside it isn't" {
  var axis = supplied([100.0, 37.0], two_ranges, decay: 0.05)
  first = axis.observe_swings(plus(ring(120.0, 0.05, 50.0), ring(50.0, 0.05, 0.008)))
  expect is_about(first.slow, 120.0) and first.fast is none
  expect axis.estimates.size == 2 and axis.estimates.last() == first.slow
  expect periods_of(axis.fast_estimates) == [37.0]

  before = copy axis.estimates
  second = axis.observe_swings(plus(ring(200.0, 0.05, 0.008), ring(50.0, 0.05, 50.0)))
  expect second.slow is none and is_about(second.fast, 50.0)
  expect axis.estimates == before
  expect axis.fast_estimates.size == 2 and axis.fast_estimates.last() == second.fast
}

// Noise that keeps time with the ringing takes it right to the limit for `:too_faint`.
test "a swing that's no larger than the noise is never learned, however loud the other is" (
  periods: (u8, u8),
  phases: (u8, u8),
  decay: u8?,
  loudness: u8,
  seed: Int,
) {
  (slow, fast) = (between(82.0, 200.0, periods.0), between(31.0, 59.0, periods.1))
  is_slow_faint = each(true, false)
  faint = ring(if is_slow_faint { slow } else { fast }, 0.0, 1.0, phase: F64(phases.0), size: 800)
  noise = each(hiss(800, 1.0, seed), faint, faint.map(reading => reading.sign()))

  fading = between(0.0, 3.0, decay else 0)
  other =
    ring(if is_slow_faint { fast } else { slow }, fading, 1.0, phase: F64(phases.1), size: 800)
  readings = plus(plus(faint, noise), times(other, 10.0.pow(between(-1.0, 8.0, loudness))))
  lesson = taught(readings, Sensor { ..two_ranges, noise: 1.0 })
  expect (if is_slow_faint { lesson.slow } else { lesson.fast }) is none
}

test "with two ranges, a weak swing doesn't lift a faint one's peaks as it does with one" {
  faint = ring(100.0, 0.0, 1.0)
  readings = plus(plus(faint, faint.map(reading => reading.sign())), ring(33.0, 0.0, 0.5))
  expect is_about(taught(readings, Sensor { noise: 1.0, expected_periods: slow_range }).slow, 100.0)
  expect taught(readings, Sensor { ..two_ranges, noise: 1.0 }) == Lesson { outcome: :too_few_peaks }
}

test "a faint swing stays out when the other is so close that some of it passes for this one" {
  faint = ring(between(31.0, 59.0, 199), 0.0, 1.0, phase: 185.0, size: 800)
  other = ring(82.0, 0.0, 0.551, phase: 160.0, size: 800)
  readings = plus(plus(faint, faint.map(reading => reading.sign())), other)
  expect taught(readings, Sensor { ..two_ranges, noise: 1.0 }).fast is none
}

test "faint ringing stays out when noise keeps time with it and a weak swing is close by" {
  faint = ring(51.0, 0.0, 1.0, phase: 5.7)
  readings = sum([faint, faint.map(reading => reading.sign()), ring(81.0, 0.0, 0.87, phase: 5.0)])
  expect taught(readings[..800], Sensor { ..two_ranges, noise: 1.0 }).outcome is not :learned(_)
}

// With nothing averaged out, a weak clang lifts the faint swing's peaks once the loud one is gone.
test "a faint swing stays out when the sensor is too slow to average" {
  (faint_period, loud_period) = each((32.0, 8.0), (8.0, 32.0), (9.0, 21.0), (21.0, 9.0))
  faint = ring(faint_period, 0.0, 1.0, phase: each(0.0, 0.1, 1.0), size: 200)
  loud = ring(loud_period, 0.05, each(10.0, 100.0, 1000.0), size: 200)
  noise = faint.map(reading => reading.sign())
  readings = plus(plus(plus(faint, noise), loud), ring(2.3, 0.0, each(0.0, 0.5), size: 200))
  lesson = taught(readings, Sensor { ..two_ranges, noise: 1.0, ticks_per_reading: 6.0 })
  expect (lesson.slow is none, lesson.fast is none) == (faint_period > 10.0, faint_period < 10.0)
}
