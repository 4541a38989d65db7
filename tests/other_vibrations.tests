// A hum or a slower vibration beside the swing, with no range of its own.
import math { pi }
import wobble { Sensor }
import ../signals { between, plus, ring, sum, times }
import ./draws { Draw }
import ./helpers {
  expecting, is_about, is_close, is_swing_or_nothing, learned, no_range, observed, one_range, quiet,
  taught, two_ranges,
}

test "a faster vibration on top doesn't hide the main swing" {
  readings = plus(ring(60.0, 0.1, 1.0, size: 600), ring(7.0, 0.01, 0.25, size: 600))
  expect is_close(learned(readings, no_range), 60.0, 0.1, 0.01)
}

test "a vibration that's a fifth as high, faster or slower, doesn't stop the swing being learned" (
  decay: u8,
  ratio: u8,
  phase: u8,
) {
  other = 100.0 * between(3.0, 20.0, ratio).pow(each(-1.0, 1.0))
  swing = ring(100.0, between(0.0, 0.2, decay), 1.0, phase: F64(phase), size: 2000)
  readings = plus(swing, ring(other, 0.0, 0.2, size: 2000))
  expect (learned(readings, Sensor { noise: 0.002 }).period / 100.0 - 1.0).abs() < 0.03
}

// A second vibration that's h times as high has h² / (1 + h²) of the variance, which is 24% at 0.56
// and 26% at 0.59.
test "a swing has to explain three quarters of the readings' variance" {
  (swing, other) = (ring(120.0, 0.0, 1.0), ring(7.0, 0.0, 1.0))
  expect is_close(learned(plus(swing, times(other, 0.56)), quiet), 120.0, 0.0, 0.001)
  expect observed(plus(swing, times(other, each(0.59, 0.9))), quiet) == :irregular
}

// Near each top of the main swing, the readings are little but the faster vibration.
test "a faster vibration isn't learned from a top of the main swing" {
  readings = each(
    plus(ring(300.0, 0.8, 1.0, phase: 1.0, size: 2400), ring(16.0, 0.01, 0.3, size: 2400)),
    plus(ring(300.0, 0.1, 1.0, phase: 5.8, size: 600), ring(7.0, 0.01, 0.25, size: 600)),
  )

  expect observed(readings, no_range) == :irregular
}

// The readings may be too short for the swing, or it may fade until the vibration is the larger.
// Learning nothing is right then, and learning the vibration never is.
test "a weaker vibration is never learned in place of the swing" (
  decay: u8,
  periods: u8,
  faster: u8,
  height: u8,
  phase: u8,
) {
  size = between(300.0, 1200.0, periods).to_int_clamped(300, 1200)
  swing = ring(200.0, between(0.0, 1.0, decay), 1.0, phase: F64(phase), size: size)
  vibration = ring(200.0 / between(5.0, 40.0, faster), 0.0, 1.0, size: size)
  readings = plus(swing, times(vibration, between(0.05, 0.45, height)))
  if observed(readings, Sensor { noise: 0.002 }) is :learned(estimate) {
    expect (estimate.period / 200.0 - 1.0).abs() < 0.1
  }
}

test "a weaker, much faster hum isn't learned in place of a swing that dies quickly" {
  (decay, hum) = each((1.0, 0.5), (2.0, 0.4))
  readings = plus(ring(200.0, decay, 1.0, phase: 1.5 * pi), ring(10.0, 0.0, hum))
  expect is_swing_or_nothing(taught(readings, no_range).slow, 200.0, decay)
}

test "a range finds a swing that dies quickly under a hum, and with none, a lone hum is learned" {
  hum = ring(10.0, 0.0, 0.5)
  expect is_about(taught(plus(ring(200.0, 1.0, 1.0, phase: 1.5 * pi), hum), one_range).slow, 200.0)
  expect is_about(taught(hum, no_range).slow, 10.0)
}

test "no hum that's five times as fast and half as high is learned in place of the swing" {
  set_time_limit(120s)
  seed = each(0..600)
  var draw = Draw(seed)
  period = draw.between(100.0, 400.0)

  // Half of the draws are at each of the limits.
  decay = min(draw.between(0.0, 4.0), 2.0)
  faster = max(draw.scale(1.0, 25.0), 5.0)
  height = min(draw.between(0.1, 0.9), 0.5)
  hum = draw.ring(period / faster, max(draw.between(-0.3, 0.3), 0.0), height)
  readings = sum([draw.ring(period, decay, 1.0), hum, draw.hiss(0.01)])
  expect is_swing_or_nothing(taught(readings, no_range).slow, period, decay)
}

// It's too slow to show within the periods that the estimate comes from.
test "a slower swing that's over half as high is irregular" {
  (swing, slower) = (ring(10.0, 0.0, 1.0, size: 4000), ring(2000.0, 0.0, 1.0, size: 4000))
  expect is_close(learned(plus(swing, times(slower, 0.48)), quiet), 10.0, 0.0, 0.001)
  expect observed(plus(swing, times(slower, 0.55)), quiet) == :irregular
}

test "a weaker, slower vibration that outlasts the highest is learned in its place" {
  readings = plus(ring(100.0, 0.5, 1.0), ring(300.0, 0.05, 0.4))
  lesson = taught(readings, each(no_range, one_range, two_ranges))
  expect is_about(lesson.slow, 300.0) and lesson.fast is none
  expect observed(readings, expecting(80.0, 200.0)) == :out_of_range
}
