// Learning one swing with no range of expected periods, as a user sees it.
import wobble { NotFinite, Sensor }
import ../signals { hiss, plus, ring, times }
import ./helpers { is_close, learned, no_range, observed, quiet }

test "clean ringing gives its period and decay" {
  period = each(4.6, 9.0, 37.3, 500.0)
  decay = each(0.0, 0.05, 0.6, 2.0)
  readings = ring(period, decay, 1.0, phase: each(0.0, 1.0, 2.5, 4.0), size: 2000)
  expect is_close(learned(readings, quiet), period, decay, 1.0e-4)
}

test "two and a half periods are enough, wherever they start" {
  readings = ring(40.0, 0.1, 1.0, phase: F64(each(0..63)) / 10.0, size: 101)
  expect is_close(learned(readings, quiet), 40.0, 0.1, 1.0e-4)
}

test "noise of a tenth of the swing moves the period by under 2%" (seed: Int, phase: u8) {
  readings = plus(ring(37.3, 0.2, 1.0, phase: F64(phase), size: 400), hiss(400, 0.1, seed))
  expect is_close(learned(readings, Sensor { noise: 0.1 }), 37.3, 0.2, 0.02)
}

test "the sensor's unit and bias make no difference" {
  unit = each(1.0e-300, -1.0, 1.0e300)
  bias = each(0.0, 9.81, -1.0e6)
  readings = times(ring(21.5, 0.1, 1.0, size: 200).map(reading => reading + bias), unit)
  expect is_close(learned(readings, quiet), 21.5, 0.1, 1.0e-4)
  expect is_close(learned(ring(21.5, 0.1, F64.max_value(), size: 200), quiet), 21.5, 0.1, 1.0e-4)
}

test "if the largest swings have too few readings to be sure of, the smaller ones are added" {
  readings = plus(ring(4.6, 0.3, 1.0, size: 100), hiss(100, 0.05, 1))
  expect is_close(learned(readings, Sensor { noise: 0.05 }), 4.6, 0.3, 0.02)
}

test "the period is in ticks, whatever the sensor's rate" {
  readings = ring(16.0, 0.1, 1.0, size: 200)
  expect is_close(
    learned(readings, Sensor { noise: 0.0, ticks_per_reading: 2.5 }),
    40.0,
    0.1,
    1.0e-4,
  )
  expect observed(readings, Sensor { noise: 0.0, ticks_per_reading: each(0.1, 1.0e300) })
    == :out_of_range
}

test "hiss teaches nothing, even from a sensor that's said to have none" {
  for seed in 0..2000 {
    expect observed(hiss(6 + seed % 100, 1.0, seed), quiet) is :too_few_peaks | :irregular
  }
}

test "a period and a half, or a creep to rest, has too few peaks" {
  expect observed(ring(40.0, 0.1, 1.0, size: 60), quiet) == :too_few_peaks
  expect observed(List.filled_by(200, at => (-F64(at) / 20.0).exp()), quiet) == :too_few_peaks
}

test "readings may begin at rest, before the ringing does" (rest: u8, seed: Int) {
  readings = List.filled(Int(rest), 0.0) + ring(40.0, 0.1, 1.0, phase: 1.5, size: 400)
  expect is_close(
    learned(plus(readings, hiss(readings.size, 0.01, seed)), no_range),
    40.0,
    0.1,
    0.005,
  )
}

test "a reading that isn't finite is refused" {
  bad = each(F64.nan(), F64.infinity(), -F64.infinity())
  expect observed([0.0, 0.0, bad], quiet) fails NotFinite { index: 2 }
  expect "{NotFinite { index: 2 }}" == "reading 2 isn't a finite number"
}

test "any finite readings have an outcome" (readings: List<F64>, sensor: Sensor) {
  finite = readings.filter(reading => reading.is_finite())
  _ = observed(finite, each(sensor, Sensor { ..sensor, fast_periods: none }))
}

test "small whole numbers, which make many peaks, have an outcome" (levels: List<i8>) {
  _ = observed(times(levels.map(level => F64(level)), each(5.0e-324, 1.0, 1.0e306)), quiet)
}
