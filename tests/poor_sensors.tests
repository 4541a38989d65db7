// Readings from a sensor that clips, drifts, is still settling or gives a stray reading.
import wobble { Sensor }
import ../signals { plus, ring, usual_size }
import ./helpers {
  is_about, is_close, learned, no_range, observed, one_range, quiet, taught, two_ranges,
}

test "a sensor that clips, counts in steps or drifts a little doesn't hide the swing" {
  clean = ring(60.0, 0.1, 1.0, size: 600)
  readings = each(
    clean.map(reading => reading.clamp(-0.9, 0.9)),
    clean.map(reading => (reading * 8.0).round() / 8.0),
    plus(clean, List.filled_by(600, at => F64(at) / 1000.0)),
  )

  expect is_close(learned(readings, Sensor { noise: 0.07 }), 60.0, 0.1, 0.005)
}

test "hard clipping keeps the swing, and adds a fast one at a third of its period" {
  readings = ring(150.0, 0.05, 1.0).map(reading => reading.clamp(-0.7, 0.7))
  expect is_about(taught(readings, each(no_range, one_range)).slow, 150.0)

  lesson = taught(readings, two_ranges)
  expect is_about(lesson.slow, 150.0) and is_about(lesson.fast, 50.0)
}

test "readings may begin while the sensor is still settling, which hides the first peaks" {
  settling = List.filled_by(800, at => 10.0 * (-F64(at) / 40.0).exp())
  expect is_close(
    learned(plus(ring(40.0, 0.02, 1.0, size: 800), settling), no_range),
    40.0,
    0.02,
    0.005,
  )
}

test "a long drift, or a stray reading later on, isn't taken for a slower swing" {
  swing = ring(20.0, 0.01, 1.0, size: 4000)
  var stray = copy swing
  stray[1000] = each(-100.0, 100.0)
  drifting = plus(swing, List.filled_by(4000, at => F64(at) / 400.0))
  expect is_close(learned(each(stray, drifting), quiet), 20.0, 0.01, 0.005)
}

test "a strong drift is irregular, with any ranges" {
  readings = plus(ring(200.0, 0.05, 1.0), List.filled_by(usual_size, at => F64(at) / 300.0))
  expect observed(readings, each(no_range, one_range, two_ranges)) == :irregular
}

test "a stray reading in the first periods loses the swing, unless there's a range" {
  var readings = ring(200.0, 0.05, 1.0)
  readings[300] = 5.0
  expect observed(readings, no_range) == :too_few_peaks

  lesson = taught(readings, each(one_range, two_ranges))
  expect is_about(lesson.slow, 200.0) and lesson.fast is none
}
