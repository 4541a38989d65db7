// Fits a dying wave to a window of the readings. Time is counted in readings here, and not in
// ticks, and the readings are small enough for their squares to be added up.
//
// Readings that are no wave at all can make any of these numbers infinite or NaN, which the caller
// has to test for.
import math { pi }
import ./wave { Point, Wave }

// The readings count for less and less over `ramp` toward each end. With sharp ends, a clang would
// bend the fit by whatever part of a period it had left over.
pub data Window { from: F64, to: F64, ramp: F64 }

pub fn Window.within(self, readings: [F64]) -> [F64] {
  end = @to.ceil().to_int_clamped(0, readings.size)
  readings[@from.ceil().to_int_clamped(0, end)..end]
}

// `cosine` and `sine` are the wave's parts at the window's start. `misfit` is the mean square of
// what's left, and `count` is how many readings the window is worth.
pub data Fit { wave: Wave, window: Window, cosine: F64, sine: F64, misfit: F64, count: F64 }

// Where the wave is, measured from the level that it swings about.
pub fn Fit.at(self, time: F64) -> F64 {
  age = time - @window.from
  angle = pi * age / @wave.half_period
  (-@wave.fade * age).exp() * (@cosine * angle.cos() + @sine * angle.sin())
}

pub fn Fit.height_at(self, time: F64) -> F64 {
  (-@wave.fade * (time - @window.from)).exp() * @cosine.hypot(@sine)
}

// Fits this wave, at whichever height, phase and level suit the readings best.
pub fn Window.fit(self, readings: [F64], wave: Wave) -> Fit {
  (parts, misfit, count) = @least_squares(readings, wave, 3)
  Fit { wave, window: self, cosine: parts[1], sine: parts[2], misfit, count }
}

// The mean square of the readings about their level.
pub fn Window.variance(self, readings: [F64]) -> F64 {
  @least_squares(readings, Wave { half_period: 1.0, fade: 0.0 }, 1).1
}

// A round's step is how far it moves the wave's phase, and the log of its height, over half a
// period. A long step can overshoot, and after a short one the next is far shorter.
const most_rounds = 20
const longest_step = 0.3
const last_step = 0.002

// Fits the wave that suits the readings best, of those near this half period, by Gauss-Newton
// rounds. It leaves out the first quarter of that wave's period, where there may be a jolt. Returns
// none if the rounds don't settle on a wave.
pub fn Window.best_fit(self, readings: [F64], half_period: F64) -> Fit? {
  // A guess that fades too slowly is soon put right, but one that fades too fast can run away.
  var wave = Wave { half_period, fade: 0.0 }
  for _ in 0..most_rounds {
    (parts, _, _) = @past_jolt(wave).least_squares(readings, wave, 6)
    square = parts[1] * parts[1] + parts[2] * parts[2]
    growth = (parts[4] * parts[1] + parts[5] * parts[2]) / square
    lead = (parts[4] * parts[2] - parts[5] * parts[1]) / square
    step = growth.hypot(lead)
    share = min(1.0, longest_step / step)
    wave = Wave {
      half_period: wave.half_period / (1.0 + share * lead / pi),
      fade: wave.fade - share * growth / wave.half_period,
    }

    if step < last_step { return @past_jolt(wave).fit(readings, wave) }
  }

  none
}

// What's left of the window after the first quarter of a period of the readings.
pub fn Window.past_jolt(self, wave: Wave) -> Window {
  Window { ..self, from: max(@from, wave.half_period / 2.0) }
}

type Terms = Int where 1 <= it <= 6

// How much of each of the first `n` terms best adds up to the readings, then the misfit and the
// count. The terms are a level, the wave's cosine and sine, a drift, and that cosine and sine times
// the time. Those last two are what the wave gains by fading less, and by running ahead.
fn Window.least_squares(self, readings: [F64], wave: Wave, n: Terms) -> ([F64; 6], F64, F64) {
  // These are weighted sums: of the terms' products with each other and with the reading, and of
  // the reading's square.
  var products = [[0.0; 6]; 6], parts = [0.0; 6], left = 0.0, count = 0.0
  var time = max(@from.ceil(), 0.0) - @from
  var point = wave.point_at(time)
  turn = wave.point_at(1.0)
  for reading in @within(readings) {
    inside = min(min(time, @to - @from - time) / @ramp, 1.0)
    weight = inside * inside * (3.0 - 2.0 * inside)
    (Point { cosine, sine }, age) = (point, time / wave.half_period)
    terms = [1.0, cosine, sine, age, age * cosine, age * sine]
    for row in 0..n {
      for column in 0..n { products[row][column] += weight * terms[row] * terms[column] }
      parts[row] += weight * terms[row] * reading
    }

    (left, count) = (left + weight * reading * reading, count + weight)
    (time, point) = (time + 1.0, point.turned(turn))
  }

  // Each term in turn is taken out of the others, and out of what's left of the readings.
  for row in 0..n {
    pivot = products[row][row]
    left -= parts[row] * parts[row] / pivot
    for column in 0..n { products[row][column] /= pivot }
    parts[row] /= pivot
    for other in 0..n {
      if other == row { continue }
      share = products[other][row]
      for column in 0..n { products[other][column] -= share * products[row][column] }
      parts[other] -= share * parts[row]
    }
  }

  // Rounding can take what's left just below 0.
  (parts, left.abs() / count, count)
}
