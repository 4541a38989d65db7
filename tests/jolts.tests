// A jolt as the move stops is passed over, and doesn't hide or bend a swing.
import math { pi }
import wobble { Axis, Estimate, Sensor }
import ../signals { between, hiss, plus, ring, step, sum }
import ./draws { Draw }
import ./helpers {
  is_about, is_close, is_swing_or_nothing, learned, no_range, observed, one_range, quiet, taught,
  two_ranges,
}

test "a jolt as the move stops doesn't hide the swing" {
  var readings = ring(60.0, 0.1, 1.0, size: 600)
  readings[0] = each(3.0, 10.0, 30.0, 300.0)
  expect is_close(learned(readings, no_range), 60.0, 0.1, 1.0e-4)
}

test "a jolt is passed over if it comes a reading later, or at another point in the swing" {
  (at, phase) = each((1, 0.0), (2, 1.0), (0, 4.0))
  var readings = ring(60.0, 0.1, 1.0, phase: phase, size: 600)
  readings[at] = each(-30.0, 30.0)
  expect is_close(learned(readings, no_range), 60.0, 0.1, 1.0e-4)
}

test "starting partway through a jolt doesn't bend the swing" {
  var readings = ring(35.3, 0.32, 1.0, phase: 3.0, size: 600)
  for at, step in [-0.1, 0.65, 0.93, 0.92] { readings[at] += step }
  expect is_close(learned(readings, no_range), 35.3, 0.32, 0.01)
}

test "a jolt that's too small to hide the swing doesn't bend it" {
  (phase, from, height) = each((4.9, 1, 0.5), (6.0, 0, -1.0))
  var readings = ring(40.0, 0.3, 1.0, phase: phase, size: 600)
  for at in from..from + 4 { readings[at] += height }
  expect is_close(learned(readings, no_range), 40.0, 0.3, 1.0e-4)
}

// The jolt is one to four readings of anything, and may be far smaller or larger than the swing.
test "no jolt in the first quarter of a period hides the swing" (
  period: u8,
  decay: u8,
  phase: u8,
  start: u8,
  jolt: (i8, [i8?; 3]),
  height: u8,
) {
  actual = between(20.0, 120.0, period)
  var readings = ring(actual, between(0.0, 0.5, decay), 1.0, phase: F64(phase), size: 600)
  steps = [jolt.0] + jolt.1.filter_map(step => step)
  from = between(0.0, actual / 4.0 - F64(steps.size), start).to_int_clamped(0, 30)
  for at, step in steps {
    readings[from + at] += F64(step) / 128.0 * 10.0.pow(between(-1.0, 3.0, height))
  }

  expect (learned(readings, no_range).period / actual - 1.0).abs() < 0.03
}

// A second vibration has 7% of the variance at 0.28, and 9% at 0.32.
test "after a jolt, a swing has to explain eleven twelfths of the variance" {
  (height, is_learned) = each((0.28, true), (0.32, false))
  var readings = plus(ring(120.0, 0.0, 1.0), ring(7.0, 0.0, height))
  readings[1] = 30.0
  expect (observed(readings, quiet) is :learned(_)) == is_learned
}

test "no more than a period is passed over, whatever the sensor's rate" {
  sensor = Sensor { noise: 0.01, ticks_per_reading: each(0.25, 1.0, 4.0) }
  swing = ring(20.0, 0.0, 1.0, size: 600)
  expect observed(hiss(16, 30.0, 1) + swing, sensor) is :learned(_)
  expect observed(hiss(64, 30.0, 1) + swing, sensor) is :too_few_peaks | :irregular
}

test "a jolt and a weaker, faster vibration together don't hide the swing" {
  var readings = plus(ring(60.0, 0.1, 1.0, size: 600), ring(7.0, 0.01, 0.25, size: 600))
  readings[each(0, 1, 9)] = each(8.0, 16.0, -16.0)
  expect is_close(learned(readings, no_range), 60.0, 0.1, 0.01)
}

test "a jolt and a clang together don't bend the swing" {
  (period, decay, phase, clang, jolted) = each(
    (120.0, 0.1, 5.2, 1.0, step(24, 5.0)),
    (160.0, 0.05, 3.9, 1.0, step(40, 30.0)),
    (120.0, 0.3, 4.5, 0.5, step(30, 2.0)),
  )

  readings = sum([ring(period, decay, 1.0, phase: phase), ring(10.0, 0.05, clang), jolted])
  lesson = taught(readings, each(no_range, one_range, two_ranges))
  expect is_swing_or_nothing(lesson.slow, period, decay) and lesson.fast is none
}

test "a clear swing is learned under a jolt alone or a clang alone, or if it dies quickly" {
  (readings, period) = each(
    (plus(ring(150.0, 0.05, 0.1, phase: 2.6), step(19, 3.0)), 150.0),
    (plus(ring(160.0, 0.05, 1.0, phase: 3.9), step(40, 30.0)), 160.0),
    (plus(ring(160.0, 0.05, 1.0, phase: 3.9), ring(10.0, 0.05, 1.0)), 160.0),
    (ring(200.0, 2.0, 1.0, phase: 1.5 * pi), 200.0),
  )

  expect is_about(taught(readings, each(no_range, one_range, two_ranges)).slow, period)
}

// With no range, a louder clang would be learned, since it's the highest.
test "under any jolt and clang within the limits, it's the swing that's learned, or nothing" {
  set_time_limit(120s)
  var learned = 0
  for seed in 0..900 {
    var draw = Draw(seed)
    (sensor, clang, loudest) =
      [(no_range, 16.0, 0.5), (one_range, 16.0, 3.0), (two_ranges, 6.0, 3.0)][seed % 3]

    (period, decay) = (draw.between(82.0, 290.0), draw.scale(0.02, 2.0))
    noise = min(0.01, (-4.0 * decay).exp() / 5.0)
    readings = sum([
      draw.ring(period, decay, 1.0),
      draw.jolt(period / 4.0, 0.5, 30.0),
      draw.clang(clang, 0.2, loudest),
      draw.hiss(noise),
    ])

    lesson = taught(readings, Sensor { ..sensor, noise })
    expect is_swing_or_nothing(lesson.slow, period, decay) and lesson.fast is none
    if lesson.slow is not none { learned += 1 }
  }

  // Refusing all of them would be safe, but no use.
  expect learned > 700
}

test "a jolt is passed over for both of two swings, and the next move cancels both" {
  (slow, fast, readings) = each(
    (
      Estimate { period: 120.0, decay: 0.3 },
      Estimate { period: 50.0, decay: 0.3 },
      sum([ring(120.0, 0.3, 1.0, phase: 4.0), ring(50.0, 0.3, 0.5, phase: 5.3), step(12, 30.0)]),
    ),
    (
      Estimate { period: 100.0, decay: 0.05 },
      Estimate { period: 45.0, decay: 0.3 },
      sum([ring(100.0, 0.05, 1.0, phase: 2.9), ring(45.0, 0.3, 0.2, phase: 1.6), step(11, 10.0)]),
    ),
  )

  var axis = Axis(0, two_ranges)
  lesson = axis.observe_swings(readings)
  expect is_about(lesson.slow, slow.period, within: 0.02)
  expect is_about(lesson.fast, fast.period, within: 0.02)
  expect axis.shaper().residual(slow) <= 0.1 and axis.shaper().residual(fast) <= 0.1
}

// Two clear swings within README.md's limits, and their readings.
fn two_swings(edit draw: Draw) -> (Estimate, Estimate, List<F64>) {
  fast = Estimate { period: draw.between(31.0, 58.0), decay: draw.between(0.0, 0.5) }
  slow = Estimate {
    period: draw.between(max(82.0, 2.0 * fast.period), 300.0),
    decay: draw.between(0.0, 0.5),
  }

  heights = (draw.scale(0.4, 4.0), draw.scale(0.4, 4.0))
  (
    slow,
    fast,
    sum([
      draw.ring(slow.period, slow.decay, heights.0),
      draw.ring(fast.period, fast.decay, heights.1),
      draw.hiss(0.01),
    ]),
  )
}

test "two swings are both learned after any jolt in the first quarter of the fast period" {
  set_time_limit(120s)
  seed = each(0..300)
  var draw = Draw(seed)
  (slow, fast, readings) = two_swings(edit draw)
  lesson = taught(plus(readings, draw.jolt(fast.period / 4.0, 0.1, 400.0)), two_ranges)
  expect is_about(lesson.slow, slow.period, within: 0.02)
  expect is_about(lesson.fast, fast.period, within: 0.02)
}

test "a jolt in the first quarter of the slow period can lose the fast swing, but not bend it" {
  set_time_limit(120s)
  seed = each(0..300)
  var draw = Draw(seed)
  (slow, fast, readings) = two_swings(edit draw)
  lesson = taught(plus(readings, draw.jolt(slow.period / 4.0, 0.1, 100.0)), two_ranges)
  expect is_about(lesson.slow, slow.period, within: 0.02)
  expect is_swing_or_nothing(lesson.fast, fast.period, fast.decay)
}
