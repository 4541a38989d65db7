// Learning one swing with no range of expected periods, as a user sees it.
import wobble { NotFinite, Sensor }
import ../signals { between, hiss, plus, ring, times }
import ./helpers { is_close, learned, observed, quiet }

test "clean ringing gives its period and decay" {
  period = each(4.6, 9.0, 37.3, 500.0)
  decay = each(0.0, 0.05, 0.6, 2.0)
  readings = ring(period, decay, 1.0, phase: each(0.0, 1.0, 2.5, 4.0), size: 2000)
  expect is_close(learned(readings, quiet), period, decay, 1.0e-4)
}

test "two and a half periods are enough, wherever they start" {
  readings = ring(40.0, 0.1, 1.0, phase: F64(each(0..63)) / 10.0, size: 101)
  expect is_close(learned(readings, quiet), 40.0, 0.1, 1.0e-4)
}

test "noise of a tenth of the swing moves the period by under 2%" (seed: Int, phase: u8) {
  readings = plus(ring(37.3, 0.2, 1.0, phase: F64(phase), size: 400), hiss(400, 0.1, seed))
  expect is_close(learned(readings, Sensor { noise: 0.1 }), 37.3, 0.2, 0.02)
}

test "the sensor's unit and bias make no difference" {
  unit = each(1.0e-300, -1.0, 1.0e300)
  bias = each(0.0, 9.81, -1.0e6)
  readings = times(ring(21.5, 0.1, 1.0, size: 200).map(reading => reading + bias), unit)
  expect is_close(learned(readings, quiet), 21.5, 0.1, 1.0e-4)
  expect is_close(learned(ring(21.5, 0.1, F64.max_value(), size: 200), quiet), 21.5, 0.1, 1.0e-4)
}

test "a faster vibration on top doesn't hide the main swing" {
  readings = plus(ring(60.0, 0.1, 1.0, size: 600), ring(7.0, 0.01, 0.25, size: 600))
  expect is_close(learned(readings, Sensor { noise: 0.01 }), 60.0, 0.1, 0.01)
}

test "nor does a sensor that clips, counts in steps or drifts" {
  clean = ring(60.0, 0.1, 1.0, size: 600)
  readings = each(
    clean.map(reading => reading.clamp(-0.9, 0.9)),
    clean.map(reading => (reading * 8.0).round() / 8.0),
    plus(clean, List.filled_by(600, at => F64(at) / 1000.0)),
  )

  expect is_close(learned(readings, Sensor { noise: 0.07 }), 60.0, 0.1, 0.005)
}

// Near each top of the main swing, the readings are little but the faster vibration.
test "a faster vibration isn't learned from a top of the main swing" {
  readings = each(
    plus(ring(300.0, 0.8, 1.0, phase: 1.0, size: 2400), ring(16.0, 0.01, 0.3, size: 2400)),
    plus(ring(300.0, 0.1, 1.0, phase: 5.8, size: 600), ring(7.0, 0.01, 0.25, size: 600)),
  )

  expect observed(readings, Sensor { noise: 0.01 }) == :irregular
}

// The readings may be too short for the swing, or it may fade until the vibration is the larger.
// Learning nothing is right then, and learning the vibration never is.
test "a weaker vibration is never learned in place of the swing" (
  decay: u8,
  periods: u8,
  faster: u8,
  height: u8,
  phase: u8,
) {
  size = between(300.0, 1200.0, periods).to_int_clamped(300, 1200)
  swing = ring(200.0, between(0.0, 1.0, decay), 1.0, phase: F64(phase), size: size)
  vibration = ring(200.0 / between(5.0, 40.0, faster), 0.0, 1.0, size: size)
  readings = plus(swing, times(vibration, between(0.05, 0.45, height)))
  if observed(readings, Sensor { noise: 0.002 }) is :learned(estimate) {
    expect (estimate.period / 200.0 - 1.0).abs() < 0.1
  }
}

test "a vibration that's a fifth as high, faster or slower, doesn't stop the swing being learned" (
  decay: u8,
  ratio: u8,
  phase: u8,
) {
  other = 100.0 * between(3.0, 20.0, ratio).pow(each(-1.0, 1.0))
  swing = ring(100.0, between(0.0, 0.2, decay), 1.0, phase: F64(phase), size: 2000)
  readings = plus(swing, ring(other, 0.0, 0.2, size: 2000))
  expect (learned(readings, Sensor { noise: 0.002 }).period / 100.0 - 1.0).abs() < 0.03
}

// It's too slow to show within the periods that the estimate comes from.
test "a slower swing that's over half as high is irregular" {
  (swing, slower) = (ring(10.0, 0.0, 1.0, size: 4000), ring(2000.0, 0.0, 1.0, size: 4000))
  expect is_close(learned(plus(swing, times(slower, 0.48)), quiet), 10.0, 0.0, 0.001)
  expect observed(plus(swing, times(slower, 0.55)), quiet) == :irregular
}

test "but a long drift, or a stray reading later on, is no swing" {
  swing = ring(20.0, 0.01, 1.0, size: 4000)
  var stray = copy swing
  stray[1000] = each(-100.0, 100.0)
  drifting = plus(swing, List.filled_by(4000, at => F64(at) / 400.0))
  expect is_close(learned(each(stray, drifting), quiet), 20.0, 0.01, 0.005)
}

test "if the largest swings have too few readings to be sure of, the smaller ones are added" {
  readings = plus(ring(4.6, 0.3, 1.0, size: 100), hiss(100, 0.05, 1))
  expect is_close(learned(readings, Sensor { noise: 0.05 }), 4.6, 0.3, 0.02)
}

test "the period is in ticks, whatever the sensor's rate" {
  readings = ring(16.0, 0.1, 1.0, size: 200)
  expect is_close(
    learned(readings, Sensor { noise: 0.0, ticks_per_reading: 2.5 }),
    40.0,
    0.1,
    1.0e-4,
  )
  expect observed(readings, Sensor { noise: 0.0, ticks_per_reading: each(0.1, 1.0e300) })
    == :out_of_range
}

test "hiss teaches nothing, even from a sensor that's said to have none" {
  for seed in 0..2000 {
    expect observed(hiss(6 + seed % 100, 1.0, seed), quiet) is :too_few_peaks | :irregular
  }
}

test "a period and a half, or a creep to rest, has too few peaks" {
  expect observed(ring(40.0, 0.1, 1.0, size: 60), quiet) == :too_few_peaks
  expect observed(List.filled_by(200, at => (-F64(at) / 20.0).exp()), quiet) == :too_few_peaks
}

test "a swing that's being driven is irregular" {
  expect observed(ring(20.0, -0.3, 1.0, size: 200), quiet) == :irregular
}

// It grows from nothing, with its height in proportion to this power of the time.
fn building_up(size: Size, period: F64, power: F64) -> List<F64> {
  steady = ring(period, 0.0, 1.0, size: size)
  List.filled_by(size, at => steady[at] * (F64(at) / F64(size)).pow(power))
}

test "so is one that builds up over many periods" {
  expect observed(building_up(1000, 20.0, 1.0), Sensor { noise: 0.01 }) == :irregular
}

test "a larger vibration that starts later isn't learned in place of the ringing" {
  readings = ring(20.0, 0.1, 1.0, size: 400) + ring(7.0, 0.0, 3.0, size: 400)
  expect is_close(learned(readings, Sensor { noise: 0.01 }), 20.0, 0.1, 1.0e-4)
}

test "a swing that builds up from nothing is never learned" (periods: u8, period: u8, power: u8) {
  readings_each = between(5.0, 30.0, period)
  size = (between(2.0, 120.0, periods) * readings_each).to_int_clamped(0, 3600)
  readings = building_up(size, readings_each, between(0.5, 3.0, power))
  expect observed(readings, quiet) is :too_few_peaks | :irregular
}

test "what's learned is the ringing that the readings begin with, whatever follows it" (
  decay: u8,
  phase: u8,
  later_period: u8,
  later_decay: u8,
  later_height: u8,
) {
  first = ring(40.0, between(0.0, 0.5, decay), 1.0, phase: F64(phase), size: 400)
  later = ring(between(4.0, 100.0, later_period), between(0.0, 0.5, later_decay), 1.0, size: 600)
  readings = first + times(later, between(0.1, 30.0, later_height))
  if observed(readings, Sensor { noise: 0.001 }) is :learned(estimate) {
    expect (estimate.period / 40.0 - 1.0).abs() < 0.03
  }
}

test "readings may begin at rest, before the ringing does" (rest: u8, seed: Int) {
  readings = List.filled(Int(rest), 0.0) + ring(40.0, 0.1, 1.0, phase: 1.5, size: 400)
  expect is_close(
    learned(plus(readings, hiss(readings.size, 0.01, seed)), Sensor { noise: 0.01 }),
    40.0,
    0.1,
    0.005,
  )
}

test "or with a sensor that's still settling, which hides the first peaks" {
  settling = List.filled_by(800, at => 10.0 * (-F64(at) / 40.0).exp())
  expect is_close(
    learned(plus(ring(40.0, 0.02, 1.0, size: 800), settling), Sensor { noise: 0.01 }),
    40.0,
    0.02,
    0.005,
  )
}

// It grows by this factor over the eight and a half periods that an estimate comes from.
fn growing(factor: F64) -> List<F64> { ring(100.0, -factor.ln() / 8.5, 1.0, size: 2000) }

test "a swing that grows by up to half has no decay, and one that grows more is irregular" {
  slight = growing(each(1.01, 1.2, 1.49))
  expect learned(slight, quiet).decay == 0.0
  expect is_close(learned(slight, quiet), 100.0, 0.0, 1.0e-4)
  expect observed(growing(1.51), quiet) == :irregular
}

// A second vibration that's h times as high has h² / (1 + h²) of the variance, which is 24% at 0.56
// and 26% at 0.59.
test "a swing has to explain three quarters of the readings' variance" {
  (swing, other) = (ring(120.0, 0.0, 1.0), ring(7.0, 0.0, 1.0))
  expect is_close(learned(plus(swing, times(other, 0.56)), quiet), 120.0, 0.0, 0.001)
  expect observed(plus(swing, times(other, each(0.59, 0.9))), quiet) == :irregular
}

test "a smaller vibration after the first nine periods makes no difference" {
  start = ring(20.0, 0.1, 1.0, size: 180)
  rest = each(ring(31.0, 0.0, 1.0, size: 400), hiss(400, 1.0, 1))
  expect learned(start + times(rest, 0.4), quiet) == learned(start, quiet)
}

test "a reading that isn't finite is refused" {
  bad = each(F64.nan(), F64.infinity(), -F64.infinity())
  expect observed([0.0, 0.0, bad], quiet) fails NotFinite { index: 2 }
  expect "{NotFinite { index: 2 }}" == "reading 2 isn't a finite number"
}

test "any finite readings have an outcome" (readings: List<F64>, sensor: Sensor) {
  finite = readings.filter(reading => reading.is_finite())
  _ = observed(finite, each(sensor, Sensor { ..sensor, fast_periods: none }))
}

test "and so do small whole numbers, which make many peaks" (levels: List<i8>) {
  _ = observed(times(levels.map(level => F64(level)), each(5.0e-324, 1.0, 1.0e306)), quiet)
}
