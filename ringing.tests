import ./signals { hiss, plus, ringing, times }

const quiet = Sensor { noise: 0.0 }

fn learned(readings: [F64], sensor: Sensor) -> Estimate {
  outcome = measure(readings, sensor)
  :learned(estimate) = outcome else panic("the outcome was {outcome}")
  estimate
}

fn Estimate.is_close(self, period: F64, decay: F64, within: F64) -> Bool {
  (@period / period - 1.0).abs() <= within and (@decay - decay).abs() <= 10.0 * within
}

test "clean ringing gives its period and decay" {
  period = each(4.6, 9.0, 37.3, 500.0)
  decay = each(0.0, 0.05, 0.6, 2.0)
  readings = ringing(2000, period, decay, each(0.0, 1.0, 2.5, 4.0))
  expect learned(readings, quiet).is_close(period, decay, 1.0e-4)
}

test "two and a half periods are enough, wherever they start" {
  readings = ringing(101, 40.0, 0.1, F64(each(0..63)) / 10.0)
  expect learned(readings, quiet).is_close(40.0, 0.1, 1.0e-4)
}

test "noise of a tenth of the swing moves the period by under 2%" (seed: Int, phase: u8) {
  readings = plus(ringing(400, 37.3, 0.2, F64(phase)), hiss(400, 0.1, seed))
  expect learned(readings, Sensor { noise: 0.1 }).is_close(37.3, 0.2, 0.02)
}

test "the sensor's unit and bias make no difference" {
  unit = each(1.0e-300, -1.0, 1.0e300)
  bias = each(0.0, 9.81, -1.0e6)
  readings = times(ringing(200, 21.5, 0.1).map(reading => reading + bias), unit)
  expect learned(readings, quiet).is_close(21.5, 0.1, 1.0e-4)
  expect learned(times(ringing(200, 21.5, 0.1), F64.max_value()), quiet).is_close(21.5, 0.1, 1.0e-4)
}

test "a faster vibration on top doesn't hide the main swing" {
  readings = plus(ringing(600, 60.0, 0.1), times(ringing(600, 7.0, 0.01), 0.25))
  expect learned(readings, Sensor { noise: 0.01 }).is_close(60.0, 0.1, 0.01)
}

test "nor does a jolt as the move stops" {
  var readings = ringing(600, 60.0, 0.1)
  readings[0] = 30.0
  expect learned(readings, Sensor { noise: 0.01 }).is_close(60.0, 0.1, 1.0e-4)
}

test "nor does a sensor that clips, counts in steps or drifts" {
  clean = ringing(600, 60.0, 0.1)
  readings = each(
    clean.map(reading => reading.clamp(-0.9, 0.9)),
    clean.map(reading => (reading * 8.0).round() / 8.0),
    plus(clean, List.filled_by(600, at => F64(at) / 1000.0)),
  )

  expect learned(readings, Sensor { noise: 0.07 }).is_close(60.0, 0.1, 0.005)
}

test "the period is in ticks, whatever the sensor's rate" {
  readings = ringing(200, 16.0, 0.1)
  expect learned(readings, Sensor { noise: 0.0, ticks_per_reading: 2.5 })
    .is_close(40.0, 0.1, 1.0e-4)
  expect measure(readings, Sensor { noise: 0.0, ticks_per_reading: each(0.1, 1.0e300) })
    == :out_of_range
}

test "ringing no larger than the noise is too faint" (seed: Int, period: u8) {
  readings = plus(ringing(300, 2.0 + F64(period), 0.0), hiss(300, 1.0, seed))
  expect measure(readings, Sensor { noise: 1.0 }) == :too_faint
}

test "too faint means a span of at most four times the noise" {
  readings = ringing(200, 20.0, 0.0)
  expect measure(readings, Sensor { noise: 0.5 }) == :too_faint
  expect learned(readings, Sensor { noise: 0.49 }).is_close(20.0, 0.0, 1.0e-4)
  expect measure(List.filled(each(0, 1, 50), 3.0), quiet) == :too_faint
}

test "faint ringing isn't let in by a jolt or a drift that widens the span" (seed: Int) {
  var readings = plus(ringing(300, 20.0, 0.0), hiss(300, 1.0, seed))
  drifting = plus(readings, List.filled_by(300, at => F64(at) / 10.0))
  readings[seed.floor_mod(300)] = 50.0
  expect measure(each(readings, drifting), Sensor { noise: 1.0 }) == :too_few_peaks
}

test "hiss teaches nothing, even from a sensor that's said to have none" {
  for seed in 0..2000 {
    expect measure(hiss(6 + seed % 100, 1.0, seed), quiet) is :too_few_peaks | :irregular
  }
}

test "a period and a half, or a creep to rest, has too few peaks" {
  expect measure(ringing(60, 40.0, 0.1), quiet) == :too_few_peaks
  expect measure(List.filled_by(200, at => (-F64(at) / 20.0).exp()), quiet) == :too_few_peaks
}

test "a swing that's being driven is irregular" {
  expect measure(ringing(200, 20.0, -0.3), quiet) == :irregular
}

test "a reading that isn't finite is refused" {
  bad = each(F64.nan(), F64.infinity(), -F64.infinity())
  expect measure([0.0, 0.0, bad], quiet) fails NotFinite { index: 2 }
}

test "any finite readings have an outcome" (readings: List<F64>, sensor: Sensor) {
  _ = measure(readings.filter(reading => reading.is_finite()), sensor)
}

test "and so do small whole numbers, which make many peaks" (levels: List<i8>) {
  _ = measure(times(levels.map(level => F64(level)), each(5.0e-324, 1.0, 1.0e306)), quiet)
}
