import ./signals { plus, ring }

// Six periods of a wave, about a level that isn't 0.
fn sampled(wave: Wave, phase: F64) -> List<F64> {
  List.filled_by((wave.half_period * 12.0).to_int_clamped(0, 10_000), at => {
    0.3 + (-wave.fade * F64(at)).exp() * (pi * F64(at) / wave.half_period + phase).cos()
  })
}

test "the period and fade are found to far better than one reading" {
  half_period = each(2.3, 3.7, 10.0, 61.25)
  actual = Wave { half_period, fade: each(0.0, 0.02, 0.5) / half_period }
  readings = sampled(actual, each(0.0, 1.0, 2.5, 4.0))

  found = through_peaks(readings, peaks.find(readings, 0.05))
  expect (found.half_period / half_period - 1.0).abs() < 1.0e-4
  expect ((found.fade - actual.fade) * half_period).abs() < 1.0e-3
}

test "a wave explains its own readings, and not another's" {
  wave = Wave { half_period: 10.0, fade: 0.01 }
  expect wave.quick_fit(sampled(wave, 1.0)).unexplained.abs() < 1.0e-12
  expect wave.quick_fit(sampled(Wave { ..wave, half_period: 7.0 }, 1.0)).unexplained > 0.9
}

test "a quick fit gives the wave's height halfway through the readings" {
  wave = Wave { half_period: 10.0, fade: 0.01 }
  height = wave.quick_fit(sampled(wave, each(0.0, 1.0))[..101]).height_at(50.0)
  expect (height - (-0.5).exp()).abs() < 1.0e-12
}

test "a point that's turned a reading at a time stays on its wave" {
  wave = Wave { half_period: each(2.3, 50_000.0), fade: 1.0e-5 }
  var point = wave.point_at(-7.5)
  for _ in 0..100_000 { point = point.turned(wave.point_at(1.0)) }
  exact = wave.point_at(99_992.5)
  expect (point.cosine - exact.cosine).hypot(point.sine - exact.sine) < 1.0e-9
}

// Chance fits 15 readings to within 0.4% one time in a trillion, and 17 to within 1%.
test "the fewer the readings, the more closely a swing has to fit them" {
  wave = Wave { half_period: 3.0, fade: 0.0 }
  readings = plus(ring(6.0, 0.0, 1.0, size: 17), ring(2.0, 0.0, 0.06, size: 17))
  expect 0.006 < wave.quick_fit(readings).unexplained < 0.008
  expect wave.quick_fit(readings).is_free_swing()
  expect not wave.quick_fit(readings[..16]).is_free_swing()

  // With five or fewer, even a perfect fit shows nothing.
  expect not wave.quick_fit(ring(6.0, 0.0, 1.0, size: each(3..=5))).is_free_swing()
}

test "a swing that's read twice a period or less can't be told from a slower one" {
  readings = ring(1.9, 0.0, 1.0, size: 100)
  expect not Wave { half_period: 0.95, fade: 0.0 }.quick_fit(readings).is_free_swing()
}

expect slope([1.0, 3.0, 5.0, 7.0]) == 2.0
expect slope([0.0, 5.0, 0.0]) == 0.0
