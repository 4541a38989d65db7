// Readings that could teach the wrong swing, as a user sees them.
import math { pi }
import wobble { PeriodRange, Sensor }
import ../signals { plus, ring, starting_at, sum, usual_size }
import ./draws { Draw }
import ./helpers { is_about, is_swing_or_nothing, no_range, one_range, taught, two_ranges }

test "a weaker, much faster hum isn't learned in place of a swing that dies quickly" {
  (decay, hum) = each((1.0, 0.5), (2.0, 0.4))
  readings = plus(ring(200.0, decay, 1.0, phase: 1.5 * pi), ring(10.0, 0.0, hum))
  expect is_swing_or_nothing(taught(readings, no_range).slow, 200.0, decay)
}

test "a range still finds the swing under that hum, and with none, the hum is learned alone" {
  hum = ring(10.0, 0.0, 0.5)
  expect is_about(taught(plus(ring(200.0, 1.0, 1.0, phase: 1.5 * pi), hum), one_range).slow, 200.0)
  expect is_about(taught(hum, no_range).slow, 10.0)
}

test "no hum that's five times as fast and half as high is learned in place of the swing" {
  set_time_limit(120s)
  seed = each(0..600)
  var draw = Draw(seed)
  period = draw.between(100.0, 400.0)

  // Half of the draws are at each of the limits.
  decay = min(draw.between(0.0, 4.0), 2.0)
  faster = max(draw.scale(1.0, 25.0), 5.0)
  height = min(draw.between(0.1, 0.9), 0.5)
  hum = draw.ring(period / faster, max(draw.between(-0.3, 0.3), 0.0), height)
  readings = sum([draw.ring(period, decay, 1.0), hum, draw.hiss(0.01)])
  expect is_swing_or_nothing(taught(readings, no_range).slow, period, decay)
}

test "a slower vibration that starts later isn't learned in place of the swing" {
  (decay, later) = each(
    (0.3, starting_at(400, ring(200.0, 0.0, 1.5, phase: 1.5 * pi))),
    (0.05, starting_at(400, ring(200.0, 0.05, 3.0, phase: 1.5 * pi))),
    (0.1, starting_at(500, ring(250.0, 0.05, 8.0, phase: 1.5 * pi))),
  )

  lesson = taught(plus(ring(100.0, decay, 1.0), later), each(no_range, one_range, two_ranges))
  expect is_swing_or_nothing(lesson.slow, 100.0, decay) and lesson.fast is none
}

// The first swing may be in either range, or in none, and the later one may be close enough in
// period to blend with it.
test "after two and a half periods of a swing, nothing that starts is learned, in any range" {
  set_time_limit(120s)
  seed = each(0..450)
  var draw = Draw(seed)
  (period, decay) = (draw.scale(25.0, 200.0), draw.between(0.0, 0.7))
  start = (period * draw.scale(2.5, 6.0)).ceil().to_int_clamped(0, usual_size)
  later = draw.ring(period * draw.scale(0.25, 5.0), draw.between(0.0, 0.3), draw.scale(0.3, 30.0))
  readings = sum([draw.ring(period, decay, 1.0), starting_at(start, later), draw.hiss(0.01)])

  lesson = taught(readings, [no_range, one_range, two_ranges][seed % 3])
  for learned in [lesson.slow, lesson.fast] { expect is_swing_or_nothing(learned, period, decay) }
}

// Over those two and a half periods, a slower wave that dies quickly fits both of them together.
test "a loud vibration that starts just after two and a half periods isn't learned" {
  later = starting_at(145, ring(180.868, 0.5, 13.357, phase: 1.876))
  readings = plus(ring(57.883, 0.384, 1.0, phase: 1.575), later)
  expect is_swing_or_nothing(taught(readings, each(no_range, one_range)).slow, 57.883, 0.384)
}

test "a range for each gets both a swing and a weaker, slower one that outlasts it" {
  (decay, period, height) = each((0.5, 300.0, 0.4), (1.0, 380.0, 0.1))
  lesson = taught(plus(ring(100.0, decay, 1.0), ring(period, 0.05, height)), Sensor {
    noise: 0.01,
    expected_periods: PeriodRange { shortest: 200.0, longest: 400.0 },
    fast_periods: PeriodRange { shortest: 80.0, longest: 150.0 },
  })

  expect is_about(lesson.slow, period) and is_about(lesson.fast, 100.0)
}

test "a slow swing is found under a fast one that's twice as fast and up to ten times as high" {
  (period, readings) = each(
    (110.0, plus(ring(110.0, 0.5, 1.0, phase: 4.1), ring(55.0, 0.3, 6.0, phase: 4.3))),
    (115.0, plus(ring(115.0, 0.4, 1.0, phase: 4.8), ring(55.0, 0.3, 10.0, phase: 4.8))),
  )

  lesson = taught(readings, two_ranges)
  expect is_about(lesson.slow, period) and is_about(lesson.fast, 55.0)
}
