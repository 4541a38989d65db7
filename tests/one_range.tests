// A sensor with a range of expected periods, as a user sees it.
import sim
import tasks
import wobble { Axis, Estimate, PeriodRange, Sensor }
import ../signals { Clang, between, hiss, plus, ring, times }
import ./helpers { expecting, is_about, no_range, observed, taught }

const sensor = expecting(100.0, 400.0)
const sway = Estimate { period: 200.0, decay: 0.05 }

fn is_allowed(shortest: F64, longest: F64) -> Bool {
  _ = tasks.isolated(() => PeriodRange { shortest, longest }) catch _ { return false }
  true
}

test "a range is optional, and a bad one panics in the code that makes it" {
  sim.allow_panics(3)
  expect Sensor { noise: 0.01 }.expected_periods is none
  expect is_allowed(100.0, 400.0) and is_allowed(100.0, 100.0) and is_allowed(2.01, 1.0e14)
  expect not is_allowed(100.0, 99.9)
  expect not is_allowed(each(2.0, F64.nan()), 400.0)
  expect not is_allowed(100.0, each(1.1e14, F64.infinity(), F64.nan()))
}

test "once the sway is cancelled, the clang that's left isn't learned" {
  var axis = Axis(0, sensor)
  axis.remember(sway)
  expect axis.observe(plus(ring(200.0, 0.05, 0.005), ring(10.0, 0.3, 0.5))) == :out_of_range
  expect axis.estimates == [sway]
  expect axis.shaper().kind == :zv and axis.shaper().length == 100
}

test "a swing that's too slow isn't learned, but it can be remembered" {
  var axis = Axis(0, sensor)
  expect axis.observe(ring(500.0, 0.05, 1.0, size: 3000)) == :out_of_range
  expect axis.estimates.is_empty()

  axis.remember(Estimate { period: 500.0, decay: 0.05 })
  expect axis.estimates.size == 1
  expect axis.shaper().kind == :zv and axis.shaper().length == 250
}

test "the range is in ticks, whatever the sensor's rate" {
  var axis = Axis(0, Sensor { ..sensor, ticks_per_reading: 2.0 })
  expect axis.observe(ring(60.0, 0.05, 1.0)) is :learned(swing) and is_about(swing, 120.0)
  expect axis.observe(ring(240.0, 0.05, 1.0)) == :out_of_range
}

test "the range includes both ends, and an estimate isn't moved to fit it" {
  readings = ring(15.0, 0.05, 1.0)
  :learned(swing) = observed(readings, no_range) else panic("it's clean ringing")
  expect observed(readings, expecting(swing.period, swing.period)) == :learned(swing)
  expect observed(readings, each(expecting(15.001, 400.0), expecting(3.0, 14.999))) == :out_of_range
  expect observed(ring(each(99.99, 400.01), 0.05, 1.0), sensor) == :out_of_range
}

// The readings are two vibrations of any periods and heights.
test "a range keeps what's learned without it if that's within it, and nothing else gets in" (
  first: (u8, u8, u8),
  second: (u8, u8, u8),
  from: u8,
  ratio: u8,
) {
  var readings = List.filled(600, 0.0)
  for (period, decay, height) in [first, second] {
    vibration = ring(2.0.pow(between(2.0, 8.0, period)), between(0.0, 1.0, decay), 1.0, size: 600)
    readings = plus(readings, times(vibration, 10.0.pow(between(-2.5, 1.5, height))))
  }

  shortest = 2.0.pow(between(1.1, 8.0, from))
  longest = shortest * between(1.0, 10.0, ratio)
  ranged = Sensor { ..expecting(shortest, longest), ticks_per_reading: each(0.4, 1.0, 2.0) }
  with_range = observed(readings, ranged)
  without = observed(readings, Sensor { ..ranged, expected_periods: none })

  if without is :learned(swing) and shortest <= swing.period <= longest {
    expect with_range == without
  } else if with_range is :learned(swing) {
    expect shortest <= swing.period <= longest
  } else {
    expect with_range == if without is :learned(_) { :out_of_range } else { without }
  }
}

test "the sway is learned from under a clang, whether that dies away or keeps going" {
  var axis = Axis(0, sensor)
  clang = each(ring(10.0, 0.3, 8.0), ring(16.0, 0.0, 30.0))
  expect axis.observe(plus(ring(200.0, 0.05, 1.0), clang)) is :learned(swing)
    and is_about(swing, 200.0)
  expect axis.shaper().kind == :zv and axis.shaper().residual(sway) < 0.05
}

test "with no range, the clang is learned, since it's the highest" {
  readings = plus(ring(200.0, 0.05, 1.0), ring(10.0, 0.3, 8.0))
  expect is_about(taught(readings, no_range).slow, 10.0)
}

// The sensor has as much hiss as README.md allows: a fifth of what's left after four periods.
test "no faster vibration within the limits hides a clear swing" (
  rate: u8,
  period: u8,
  decay: u8,
  phase: u8,
  clang: Clang,
  seed: Int,
) {
  shortest = between(20.0, 60.0, rate)
  actual = shortest * between(1.03, 3.9, period)
  fading = between(0.0, 1.0, decay)
  size = (4.0 * actual).ceil().to_int_clamped(0, 1000)
  noise = (-4.0 * fading).exp() / 5.0
  swing = plus(ring(actual, fading, 1.0, phase: F64(phase), size: size), hiss(size, noise, seed))

  ticks_per_reading = each(0.25, 3.0)
  plain = Sensor { noise, ticks_per_reading }
  from = shortest * ticks_per_reading
  expected_periods = PeriodRange { shortest: from, longest: 4.0 * from }
  readings = plus(swing, clang.readings(size, shortest))
  outcome = observed(readings, Sensor { ..plain, expected_periods })

  // A weak clang can bend the decay that's learned with no range, and that answer has to stand.
  expect outcome is :learned(found)
    and (found.period / (actual * ticks_per_reading) - 1.0).abs() < 0.03
    and ((found.decay - fading).abs() < 0.15 or outcome == observed(readings, plain))
}

test "an estimate that a weak clang has bent is the same as with no range" {
  swing = plus(ring(92.938, 0.2549, 1.0, phase: 177.0, size: 372), hiss(372, 0.0721, 1))
  readings = plus(swing, ring(7.4526, 0.102, 0.888, phase: 179.0, size: 372))
  outcome = observed(readings, expecting(53.0, 212.0, noise: 0.0721))
  expect outcome is :learned(found) and (found.decay - 0.2549).abs() > 0.15
  expect outcome == observed(readings, Sensor { noise: 0.0721 })
}

test "at all of the limits at once, the estimate is close" {
  (shortest, faster) = each((20.0, 4.0), (20.7, 4.14), (100.0, 20.0), (100.0, 19.0), (100.0, 4.0))
  actual = shortest * each(1.002, 3.99)
  size = (4.0 * actual).ceil().to_int_clamped(0, 2000)
  swing = ring(actual, 0.05, 1.0, phase: each(0.0, 1.6, 3.0), size: size)
  readings = plus(swing, ring(faster, each(0.0, 0.3), 30.0, size: size))
  expect observed(readings, expecting(shortest, 4.0 * shortest)) is :learned(found)
    and (found.period / actual - 1.0).abs() < 0.001
    and (found.decay - 0.05).abs() < 0.005
}

test "a swing with a decay of 2 is found under the loudest clang" {
  actual = each(103.0, 200.0, 390.0)
  size = (4.0 * actual).to_int_clamped(0, 2000)
  swing = ring(actual, 2.0, 1.0, phase: F64(each(0..7)) * 0.45, size: size)
  readings = plus(swing, ring(each(20.0, 18.0), each(0.0, 0.3), 30.0, size: size))
  expect is_about(taught(readings, expecting(100.0, 400.0, noise: 6.0e-5)).slow, actual)
}

test "the sway isn't hidden by two clangs, a jolt as well, or the sensor's unit and bias" {
  clanging = plus(ring(200.0, 0.05, 1.0), ring(10.0, 0.3, 8.0))
  var jolted = copy clanging
  jolted[30] = 1000.0
  readings = each(
    plus(clanging, ring(17.0, 0.0, 12.0)),
    jolted,
    clanging.map(reading => reading - 1.0e6),
    times(clanging, 1.0e-300),
    times(clanging, F64.max_value() / 9.001),
  )

  expect is_about(taught(readings, expecting(100.0, 400.0, noise: 0.0)).slow, 200.0)
}

test "a swing that's under a clang has to be within the range too" {
  readings =
    plus(ring(each(90.0, 99.0, 404.0), 0.05, 1.0, size: 2400), ring(10.0, 0.0, 8.0, size: 2400))
  expect observed(readings, sensor) == :out_of_range
}

test "a clang alone teaches nothing, even from a sensor that's said to have no noise" (
  period: u8,
  decay: u8?,
) {
  readings = ring(between(2.0, 39.0, period), between(0.0, 0.3, decay else 0), 1.0, size: 600)
  expect observed(readings, expecting(40.0, 400.0, noise: 0.0)) is not :learned(_)
}

test "with a range, hiss teaches nothing, with or without a clang" {
  for seed in 0..500 {
    size = 60 + seed % 140
    readings = plus(hiss(size, 1.0, seed), ring(4.0, 0.1, F64(seed % 2 * 30), size: size))
    expect observed(readings, expecting(20.0, 200.0, noise: 0.0)) is not :learned(_)
  }
}

test "a swing that's being driven isn't learned from under a clang" {
  readings = plus(ring(200.0, -0.3, 1.0), ring(10.0, 0.0, 30.0))
  expect observed(readings, sensor) == :out_of_range
}
