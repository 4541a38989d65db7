import ./signals { between, ring }

fn highest(readings: [F64]) -> F64 {
  readings.map(reading => reading.abs()).max_by(height => height) else panic("there are none")
}

test "a vibration that's five or more times as fast is averaged out" (
  rate: u8,
  period: u8,
  phase: u8,
) {
  shortest = between(20.0, 100.0, rate)
  vibration = ring(between(shortest / 5.0, 2.0, period), 0.0, 1.0, phase: F64(phase), size: 300)
  expect highest(averages(vibration, shortest)) <= leak
}

test "a swing is only made a little lower" {
  (period, height) = each((60.0, 0.79), (120.0, 0.94), (600.0, 1.0))

  // The first average is centered on a crest.
  swing = List.filled_by(600, at => (F64(at - 24) / period * 360.0).to_radians().cos())
  expect (averages(swing, 60.0)[0] - height).abs() < 0.005
}

test "no average is outside the readings, but for rounding" (levels: List<i8>, rate: u8) {
  readings = levels.map(level => F64(level))
  for mean in averages(readings, between(6.0, 12.0, rate)) {
    expect readings.any(reading => reading <= mean + 1.0e-12)
    expect readings.any(reading => reading >= mean - 1.0e-12)
  }
}

test "an average is taken only where all of its readings are there" {
  expect [0, 48, 49, 58, 59].map(size => averages(List.filled(size, 1.0), 60.0).size)
    == [0, 0, 1, 1, 2]
  expect averages(List.filled(100, 1.0), each(0.0, 5.9, 1.0e300, F64.infinity())).is_empty()
}
