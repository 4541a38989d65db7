import ./signals { plus, ring }
import ./wave

const swing = wave.Wave { half_period: 20.0, fade: 0.005 }
const middle = Window { from: 10.5, to: 130.0, ramp: 20.0 }

fn swinging(phase: F64) -> List<F64> {
  ring(40.0, 0.2, 1.0, phase: phase, size: 200).map(reading => reading + 0.3)
}

test "a fit follows its wave, even outside the window, whatever is there" {
  clean = swinging(each(0.0, 1.0, 4.0))
  var readings = copy clean
  (readings[10], readings[130]) = (100.0, -100.0)

  fit = middle.fit(readings, swing)
  expect fit.misfit < 1.0e-12 and (fit.height_at(0.0) - 1.0).abs() < 1.0e-9
  for at in [0, 57, 199] { expect (fit.at(F64(at)) + 0.3 - clean[at]).abs() < 1.0e-9 }
}

test "a clang that's as high as the wave is left over, and hardly bends the fit" {
  clang = ring(each(8.0, 7.3, 5.1), 0.0, 1.0, phase: each(0.0, 1.0, 2.0), size: 200)
  fit = middle.fit(plus(swinging(1.0), clang), swing)
  expect (fit.height_at(0.0) - 1.0).abs() < 0.01 and (fit.misfit - 0.5).abs() < 0.01
}

test "the variance is about the readings' own level, and leaves out what's beyond the window" {
  var readings = ring(8.0, 0.0, 2.0, size: 200).map(reading => reading + 0.3)
  (readings[10], readings[130]) = (100.0, -100.0)
  expect (middle.variance(readings) - 2.0).abs() < 0.01
}

test "a window with no readings in it fits nothing" {
  window = each(Window { ..middle, from: 300.0, to: 400.0 }, Window { ..middle, to: 5.0 })
  expect window.fit(swinging(0.0), swing).misfit.is_nan()
}

test "the best fit is found from a rough period, whatever is in the first quarter of one" {
  decay = each(0.0, 0.5, 2.0)
  var readings = ring(40.0, decay, 1.0, phase: each(0.0, 1.0, 4.0), size: 200)
  for at in 0..10 { readings[at] += 30.0 }

  window = Window { from: 0.0, to: 100.0, ramp: 20.0 }
  expect window.best_fit(readings, each(19.0, 20.0, 23.0)) is some(fit)
    and (fit.wave.half_period - 20.0).abs() < 0.001
    and (fit.wave.decay() - decay).abs() < 0.001
}

test "still readings have no best fit" {
  expect middle.best_fit(List.filled(200, 0.0), 20.0) is none
}
