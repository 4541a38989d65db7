// A vibration that starts later, or builds up, isn't learned in place of the move's own ringing.
import math { pi }
import wobble { Sensor }
import ../signals { between, hiss, plus, ring, starting_at, sum, times, usual_size }
import ./draws { Draw }
import ./helpers {
  is_about, is_close, is_swing_or_nothing, learned, no_range, observed, one_range, quiet, taught,
  two_ranges,
}

test "a smaller vibration after the first nine periods makes no difference" {
  start = ring(20.0, 0.1, 1.0, size: 180)
  rest = each(ring(31.0, 0.0, 1.0, size: 400), hiss(400, 1.0, 1))
  expect learned(start + times(rest, 0.4), quiet) == learned(start, quiet)
}

test "a larger vibration that starts later isn't learned in place of the ringing" {
  readings = ring(20.0, 0.1, 1.0, size: 400) + ring(7.0, 0.0, 3.0, size: 400)
  expect is_close(learned(readings, no_range), 20.0, 0.1, 1.0e-4)
}

test "what's learned is the ringing that the readings begin with, whatever follows it" (
  decay: u8,
  phase: u8,
  later_period: u8,
  later_decay: u8,
  later_height: u8,
) {
  first = ring(40.0, between(0.0, 0.5, decay), 1.0, phase: F64(phase), size: 400)
  later = ring(between(4.0, 100.0, later_period), between(0.0, 0.5, later_decay), 1.0, size: 600)
  readings = first + times(later, between(0.1, 30.0, later_height))
  if observed(readings, Sensor { noise: 0.001 }) is :learned(estimate) {
    expect (estimate.period / 40.0 - 1.0).abs() < 0.03
  }
}

test "a slower vibration that starts later isn't learned in place of the swing" {
  (decay, later) = each(
    (0.3, starting_at(400, ring(200.0, 0.0, 1.5, phase: 1.5 * pi))),
    (0.05, starting_at(400, ring(200.0, 0.05, 3.0, phase: 1.5 * pi))),
    (0.1, starting_at(500, ring(250.0, 0.05, 8.0, phase: 1.5 * pi))),
  )

  lesson = taught(plus(ring(100.0, decay, 1.0), later), each(no_range, one_range, two_ranges))
  expect is_swing_or_nothing(lesson.slow, 100.0, decay) and lesson.fast is none
}

// Over those two and a half periods, a slower wave that dies quickly fits both of them together.
test "a loud vibration that starts just after two and a half periods isn't learned" {
  later = starting_at(145, ring(180.868, 0.5, 13.357, phase: 1.876))
  readings = plus(ring(57.883, 0.384, 1.0, phase: 1.575), later)
  expect is_swing_or_nothing(taught(readings, each(no_range, one_range)).slow, 57.883, 0.384)
}

// The first swing may be in either range, or in none, and the later one may be close enough in
// period to blend with it.
test "after two and a half periods of a swing, nothing that starts is learned, in any range" {
  set_time_limit(120s)
  seed = each(0..450)
  var draw = Draw(seed)
  (period, decay) = (draw.scale(25.0, 200.0), draw.between(0.0, 0.7))
  start = (period * draw.scale(2.5, 6.0)).ceil().to_int_clamped(0, usual_size)
  later = draw.ring(period * draw.scale(0.25, 5.0), draw.between(0.0, 0.3), draw.scale(0.3, 30.0))
  readings = sum([draw.ring(period, decay, 1.0), starting_at(start, later), draw.hiss(0.01)])

  lesson = taught(readings, [no_range, one_range, two_ranges][seed % 3])
  for learned in [lesson.slow, lesson.fast] { expect is_swing_or_nothing(learned, period, decay) }
}

test "if the period changes after three periods, it's the first that's learned" {
  readings = ring(100.0, 0.0, 1.0, size: 300) + ring(110.0, 0.0, 1.0, size: 900)
  expect is_about(taught(readings, each(no_range, one_range, two_ranges)).slow, 100.0)
}

test "a swing that's being driven is irregular" {
  expect observed(ring(20.0, -0.3, 1.0, size: 200), quiet) == :irregular
}

// It grows by this factor over the eight and a half periods that an estimate comes from.
fn growing(factor: F64) -> List<F64> { ring(100.0, -factor.ln() / 8.5, 1.0, size: 2000) }

test "a swing that grows by up to half has no decay, and one that grows more is irregular" {
  slight = growing(each(1.01, 1.2, 1.49))
  expect learned(slight, quiet).decay == 0.0
  expect is_close(learned(slight, quiet), 100.0, 0.0, 1.0e-4)
  expect observed(growing(1.51), quiet) == :irregular
}

// It grows from nothing, with its height in proportion to this power of the time.
fn building_up(size: Size, period: F64, power: F64) -> List<F64> {
  steady = ring(period, 0.0, 1.0, size: size)
  List.filled_by(size, at => steady[at] * (F64(at) / F64(size)).pow(power))
}

test "a swing that builds up over many periods is irregular" {
  expect observed(building_up(1000, 20.0, 1.0), no_range) == :irregular
}

test "a swing that builds up from nothing is never learned" (periods: u8, period: u8, power: u8) {
  readings_each = between(5.0, 30.0, period)
  size = (between(2.0, 120.0, periods) * readings_each).to_int_clamped(0, 3600)
  readings = building_up(size, readings_each, between(0.5, 3.0, power))
  expect observed(readings, quiet) is :too_few_peaks | :irregular
}
