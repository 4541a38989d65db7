// Fits a dying wave to a window of the readings. Time is counted in readings here, and not in
// ticks, and the readings are small enough for their squares to be added up.
//
// This is the fit for checking a wave. It can begin and end between readings, isn't bent by a
// clang, and can adjust the wave's period and fade. That makes it slower than `Wave.quick_fit`,
// which is the one for drawing a wave through its peaks.
//
// Readings that are no wave at all can make any of these numbers infinite or NaN, which the caller
// has to test for.
import math { pi }
import ./wave { Point, Wave }

// The readings count for less and less over `ramp` toward each end. With sharp ends, a clang would
// bend the fit by whatever part of a period it had left over.
pub data Window { from: F64, to: F64, ramp: F64 }

pub fn Window.within(self, readings: [F64]) -> [F64] {
  end = @to.ceil().to_int_clamped(0, readings.size)
  readings[@from.ceil().to_int_clamped(0, end)..end]
}

// `cosine` and `sine` are the wave's parts at the window's start. `misfit` is the mean square of
// what's left, and `count` is how many readings the window is worth.
pub data Fit { wave: Wave, window: Window, cosine: F64, sine: F64, misfit: F64, count: F64 }

// Where the wave is, measured from the level that it swings about.
pub fn Fit.at(self, time: F64) -> F64 {
  age = time - @window.from
  angle = pi * age / @wave.half_period
  (-@wave.fade * age).exp() * (@cosine * angle.cos() + @sine * angle.sin())
}

pub fn Fit.height_at(self, time: F64) -> F64 {
  (-@wave.fade * (time - @window.from)).exp() * @cosine.hypot(@sine)
}

// Fits this wave, at whichever height, phase and level suit the readings best.
pub fn Window.fit(self, readings: [F64], wave: Wave) -> Fit {
  Solution { amounts, misfit, count } =
    @least_squares(readings, wave, (point, _) => [1.0, point.cosine, point.sine])

  [_level, cosine, sine] = amounts
  Fit { wave, window: self, cosine, sine, misfit, count }
}

// The mean square of the readings about their level.
pub fn Window.variance(self, readings: [F64]) -> F64 {
  var time = @first_time(), sum = 0.0, squares = 0.0, count = 0.0
  for reading in @within(readings) {
    weight = @weight_at(time)
    (sum, squares) = (sum + weight * reading, squares + weight * reading * reading)
    (time, count) = (time + 1.0, count + weight)
  }

  // Rounding can take this just below 0.
  (squares - sum * sum / count).abs() / count
}

// A round's step is how far it moves the wave's phase, and the log of its height, over half a
// period. A long step can overshoot, and after a short one the next is far shorter.
const most_rounds = 20
const longest_step = 0.3
const last_step = 0.002

// Fits the wave that suits the readings best, of those near this half period, by Gauss-Newton
// rounds. It leaves out the first quarter of that wave's period, where there may be a jolt. Returns
// none if the rounds don't settle on a wave.
pub fn Window.best_fit(self, readings: [F64], half_period: F64) -> Fit? {
  // A guess that fades too slowly is soon put right, but one that fades too fast can run away.
  var wave = Wave { half_period, fade: 0.0 }
  for _ in 0..most_rounds {
    // The last two terms are what the wave gains by fading less, and by running ahead.
    solution = @past_jolt(wave).least_squares(readings, wave, (point, age) => {
      [1.0, point.cosine, point.sine, age, age * point.cosine, age * point.sine]
    })

    [_level, cosine, sine, _drift, cosine_gain, sine_gain] = solution.amounts
    square = cosine * cosine + sine * sine
    growth = (cosine_gain * cosine + sine_gain * sine) / square
    lead = (cosine_gain * sine - sine_gain * cosine) / square
    step = growth.hypot(lead)
    share = min(1.0, longest_step / step)
    wave = Wave {
      half_period: wave.half_period / (1.0 + share * lead / pi),
      fade: wave.fade - share * growth / wave.half_period,
    }

    if step < last_step { return @past_jolt(wave).fit(readings, wave) }
  }

  none
}

// What's left of the window after the first quarter of a period of the readings.
pub fn Window.past_jolt(self, wave: Wave) -> Window {
  Window { ..self, from: max(@from, wave.half_period / 2.0) }
}

// The sum of some terms that comes closest to the readings. `amounts` says how much of each term it
// takes, and `misfit` and `count` are as in a Fit.
type Solution<n> { amounts: [F64; n], misfit: F64, count: F64 }

// `terms_at` gives the terms for one reading, from the wave's point there and the number of half
// periods since the window began. It's inline so that the proofs read it only at its callers'
// sizes, and assume nothing of any other.
inline fn Window.least_squares<n>(
  self,
  readings: [F64],
  wave: Wave,
  terms_at: fn(Point, F64) -> [F64; n],
) -> Solution<n> {
  // These are weighted sums: of the terms' products with each other and with the reading, and of
  // the reading's square.
  var products = [[0.0; n]; n], amounts = [0.0; n], left = 0.0, count = 0.0
  var time = @first_time()
  var point = wave.point_at(time)
  turn = wave.point_at(1.0)
  for reading in @within(readings) {
    weight = @weight_at(time)
    terms = terms_at(point, time / wave.half_period)
    for row in 0..n {
      for column in 0..n { products[row][column] += weight * terms[row] * terms[column] }
      amounts[row] += weight * terms[row] * reading
    }

    (left, count) = (left + weight * reading * reading, count + weight)
    (time, point) = (time + 1.0, point.turned(turn))
  }

  // Each term in turn is taken out of the others, and out of what's left of the readings.
  for row in 0..n {
    pivot = products[row][row]
    left -= amounts[row] * amounts[row] / pivot
    for column in 0..n { products[row][column] /= pivot }
    amounts[row] /= pivot
    for other in 0..n {
      if other == row { continue }
      share = products[other][row]
      for column in 0..n { products[other][column] -= share * products[row][column] }
      amounts[other] -= share * amounts[row]
    }
  }

  // Rounding can take what's left just below 0.
  Solution { amounts, misfit: left.abs() / count, count }
}

// How long after the window's start its first reading comes.
fn Window.first_time(self) -> F64 { max(@from.ceil(), 0.0) - @from }

// How much a reading counts for, this long after the window's start.
fn Window.weight_at(self, time: F64) -> F64 {
  inside = min(min(time, @to - @from - time) / @ramp, 1.0)
  inside * inside * (3.0 - 2.0 * inside)
}
