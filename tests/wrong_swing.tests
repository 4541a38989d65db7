// Readings that could teach the wrong swing, as a user sees them.
import math { pi, tau }
import wobble { Axis, Estimate, Lesson, PeriodRange, Sensor }
import ../signals { plus, ringing, times }

const size = 1200
const no_range = Sensor { noise: 0.01 }

const one_range = Sensor {
  ..no_range,
  expected_periods: PeriodRange { shortest: 80.0, longest: 400.0 },
}

const two_ranges = Sensor {
  ..one_range,
  fast_periods: PeriodRange { shortest: 30.0, longest: 60.0 },
}

fn ring(period: F64, decay: F64, height: F64, phase: F64 = 0.0) -> List<F64> {
  times(ringing(size, period, decay, phase), height)
}

// A jolt that's `width` readings long. Its shape is given from 0 to 1.
fn jolt(width: Int, height: F64, shape: fn(F64) -> F64) -> List<F64> {
  List.filled_by(size, at => if at < width { height * shape(F64(at) / F64(width)) } else { 0.0 })
}

fn step(width: Int, height: F64) -> List<F64> { jolt(width, height, _ => 1.0) }
fn bump(width: Int, height: F64) -> List<F64> { jolt(width, height, part => (pi * part).sin()) }
fn cycle(width: Int, height: F64) -> List<F64> { jolt(width, height, part => (tau * part).sin()) }

fn starting_at(start: Int, readings: [F64]) -> List<F64> {
  List.filled_by(size, at => if at < start { 0.0 } else { readings[at - start] })
}

fn sum(parts: [List<F64>]) -> List<F64> {
  var total = List.filled(size, 0.0)
  for part in parts { total = plus(total, part) }
  total
}

fn taught(readings: [F64], sensor: Sensor) -> Lesson {
  var axis = Axis(0, sensor)
  axis.observe_swings(readings)
}

fn is_about(learned: Estimate?, period: F64, within: F64 = 0.01) -> Bool {
  learned is some(swing) and (swing.period / period - 1.0).abs() <= within
}

test "faint ringing under a jolt and a small clang leaves a true estimate alone" {
  (readings, clang) = each(
    (sum([ring(150.0, 0.05, 0.01, 2.6), ring(5.0, 0.0, 0.1), step(19, 3.0)]), 5.0),
    (sum([ring(300.0, 0.05, 0.005, 5.8), ring(6.0, 0.0, 0.02), step(66, 10.0)]), 6.0),
  )

  supplied = Estimate { period: 150.0, decay: 0.05 }
  var axis = Axis(0, each(one_range, two_ranges))
  axis.remember(supplied)
  expect axis.observe(readings) is not :learned(_)
  expect axis.estimates == [supplied] and axis.fast_estimates.is_empty()
  expect axis.shaper().kind == :zv and axis.shaper().length == 75

  learned = taught(readings, no_range).slow
  expect learned is none or is_about(learned, clang)
}

test "nor does a jolt let in a faint fast swing" {
  alone = sum([ring(40.0, 0.0, 0.01), ring(6.0, 0.05, 0.02), bump(10, 10.0)])
  expect taught(alone, two_ranges).outcome is not :learned(_)

  swings = [ring(200.0, 0.0, 1.0, 0.7), ring(35.0, 0.0, 0.01, 2.7)]
  lesson = taught(sum([swings[0], swings[1], starting_at(2, cycle(43, 5.0))]), two_ranges)
  expect is_about(lesson.slow, 200.0) and lesson.fast is none
}

test "faint ringing stays out when noise keeps time with it and a weak swing is close by" {
  faint = ring(51.0, 0.0, 1.0, 5.7)
  readings = sum([faint, faint.map(reading => reading.sign()), ring(81.0, 0.0, 0.87, 5.0)])
  expect taught(readings[..800], Sensor { ..two_ranges, noise: 1.0 }).outcome is not :learned(_)
}
