// Fits a dying wave to a window of the readings. Time is counted in readings here, and not in
// ticks, and the readings are small enough for their squares to be added up.
//
// Readings that are no wave at all can make any of these numbers infinite or NaN, which the caller
// has to test for.
import math { pi }
import ./wave { Wave }

// The readings count for less and less over `ramp` toward each end. With sharp ends, a clang would
// bend the fit by whatever part of a period it had left over.
pub data Window { from: F64, to: F64, ramp: F64 }

pub fn Window.within(self, readings: [F64]) -> [F64] {
  end = @to.ceil().to_int_clamped(0, readings.size)
  readings[@from.ceil().to_int_clamped(0, end)..end]
}

// `cosine` and `sine` are the wave's parts at the window's start. `misfit` is the mean square of
// what's left, and `count` is how many readings the window is worth.
pub data Fit { wave: Wave, window: Window, cosine: F64, sine: F64, misfit: F64, count: F64 }

// Where the wave is, measured from the level that it swings about.
pub fn Fit.at(self, time: F64) -> F64 {
  age = time - @window.from
  angle = pi * age / @wave.half_period
  (-@wave.fade * age).exp() * (@cosine * angle.cos() + @sine * angle.sin())
}

pub fn Fit.height_at(self, time: F64) -> F64 {
  (-@wave.fade * (time - @window.from)).exp() * @cosine.hypot(@sine)
}

// Fits this wave, at whichever height, phase and level suit the readings best.
pub fn Window.fit(self, readings: [F64], wave: Wave) -> Fit {
  (parts, misfit, count) = @least_squares(readings, wave, 3)
  Fit { wave, window: self, cosine: parts[1], sine: parts[2], misfit, count }
}

// What's left of the window after the first quarter of a period of the readings.
pub fn Window.past_jolt(self, wave: Wave) -> Window {
  Window { ..self, from: max(@from, wave.half_period / 2.0) }
}

type Terms = Int where 1 <= it <= 3

// How much of each of the first `n` terms best adds up to the readings, then the misfit and the
// count. The terms are a level, and the wave's cosine and sine.
fn Window.least_squares(self, readings: [F64], wave: Wave, n: Terms) -> ([F64; 3], F64, F64) {
  // These are weighted sums: of the terms' products with each other and with the reading, and of
  // the reading's square.
  var products = [[0.0; 3]; 3], parts = [0.0; 3], left = 0.0, count = 0.0
  var time = max(@from.ceil(), 0.0) - @from
  var point = wave.point_at(time)
  turn = wave.point_at(1.0)
  for reading in @within(readings) {
    inside = min(min(time, @to - @from - time) / @ramp, 1.0)
    weight = inside * inside * (3.0 - 2.0 * inside)
    terms = [1.0, point.cosine, point.sine]
    for row in 0..n {
      for column in 0..n { products[row][column] += weight * terms[row] * terms[column] }
      parts[row] += weight * terms[row] * reading
    }

    (left, count) = (left + weight * reading * reading, count + weight)
    (time, point) = (time + 1.0, point.turned(turn))
  }

  // Each term in turn is taken out of the others, and out of what's left of the readings.
  for row in 0..n {
    pivot = products[row][row]
    left -= parts[row] * parts[row] / pivot
    for column in 0..n { products[row][column] /= pivot }
    parts[row] /= pivot
    for other in 0..n {
      if other == row { continue }
      share = products[other][row]
      for column in 0..n { products[other][column] -= share * products[row][column] }
      parts[other] -= share * parts[row]
    }
  }

  // Rounding can take what's left just below 0.
  (parts, left.abs() / count, count)
}
