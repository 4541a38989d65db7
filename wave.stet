// A dying wave, and how one is drawn through the peaks of a swing. Time is counted in readings
// here, and not in ticks.
//
// Readings that are no wave at all can make any of these numbers infinite or NaN, which the caller
// has to test for.
import math { pi }
import ./estimate { alike_decays }
import ./peaks { Peak }

// The swing's height is multiplied by e^-fade from one reading to the next.
pub data Wave { half_period: F64, fade: F64 }

pub fn Wave.decay(self) -> F64 { 2.0 * @half_period * @fade }

// Says whether a shaper for one would do for the other. A wave that grows counts as a steady one.
pub fn Wave.is_like(self, other: Wave, within: F64) -> Bool {
  (@half_period / other.half_period - 1.0).abs() <= within
    and (max(@decay(), 0.0) - max(other.decay(), 0.0)).abs() <= alike_decays
}

// Noise can make a steady swing seem to grow by up to this factor.
const most_growth = 1.5

// A swing that grows over this many readings is being driven, and has the period of whatever drives
// it.
pub fn Wave.is_free(self, length: F64) -> Bool {
  (-@fade * length).exp() <= most_growth and @half_period > 1.0
}

// Where a wave has got to, if it began with a cosine of 1.
pub data Point { cosine: F64, sine: F64 }

pub fn Wave.point_at(self, time: F64) -> Point {
  (height, angle) = ((-@fade * time).exp(), pi * time / @half_period)
  Point { cosine: height * angle.cos(), sine: height * angle.sin() }
}

// The point at the sum of the two points' times. This is far quicker than `point_at`.
pub fn Point.turned(self, by: Point) -> Point {
  Point {
    cosine: @cosine * by.cosine - @sine * by.sine,
    sine: @sine * by.cosine + @cosine * by.sine,
  }
}

// A wave that has been fitted to `size` readings. `cosine` and `sine` are its parts at time 0, and
// `unexplained` is the share of the readings' variance that's left when it's taken out.
pub data QuickFit { wave: Wave, size: Size, cosine: F64, sine: F64, unexplained: F64 }

// The least-squares fit of a constant level plus the wave's cosine and sine, with time 0 at the
// reading `origin`. The level takes up a sensor's bias, or gravity.
//
// Every reading counts the same, so this needs only nine running sums. Drawing one wave makes over
// a hundred of these fits. window.stet has the slower kind, for checking a wave once it's drawn.
pub fn Wave.quick_fit(self, readings: [F64], origin: Size = 0) -> QuickFit {
  // These are sums of the cosine c, the sine s, the reading y, and their products.
  var c = 0.0, s = 0.0, y = 0.0, cc = 0.0, ss = 0.0, yy = 0.0, cs = 0.0, cy = 0.0, sy = 0.0
  var point = @point_at(-F64(origin))
  turn = @point_at(1.0)
  for reading in readings {
    Point { cosine, sine } = point
    point = point.turned(turn)
    (c, s, y) = (c + cosine, s + sine, y + reading)
    (cc, ss, yy) = (cc + cosine * cosine, ss + sine * sine, yy + reading * reading)
    (cs, cy, sy) = (cs + cosine * sine, cy + cosine * reading, sy + sine * reading)
  }

  // Taking out the means removes the level, and leaves two equations in two unknowns.
  count = F64(readings.size)
  (cc, ss, yy) = (cc - c * c / count, ss - s * s / count, yy - y * y / count)
  (cs, cy, sy) = (cs - c * s / count, cy - c * y / count, sy - s * y / count)

  determinant = cc * ss - cs * cs
  cosine = (cy * ss - sy * cs) / determinant
  sine = (sy * cc - cy * cs) / determinant
  unexplained = 1.0 - (cosine * cy + sine * sy) / yy
  QuickFit { wave: self, size: readings.size, cosine, sine, unexplained }
}

// It's inline because drawing a wave calls it for each peak in each round.
pub inline fn QuickFit.height_at(self, time: F64) -> F64 {
  @cosine.hypot(@sine) * (-@wave.fade * time).exp()
}

// The most of the readings' variance that a swing may leave unexplained.
pub const loosest_fit = 0.25

// Says whether the readings really are this wave. Any NaN makes it false.
pub fn QuickFit.is_free_swing(self) -> Bool {
  // A wave has five numbers to adjust, so it fits a few readings of anything. This is the closest
  // that it comes to this many readings of white noise, but for one time in a trillion. It's what
  // keeps hiss out when the sensor is noisier than the caller said.
  spare_readings = F64(@size - 5)
  by_chance = 1.0e-12.pow(2.0 / spare_readings)

  spare_readings > 0.0
    and @unexplained <= by_chance
    and @unexplained <= loosest_fit
    and @wave.is_free(F64(@size))
}

// Each round fits the peaks with the last round's wave. Two or three would do for light damping,
// but under heavy damping a round only takes off about three quarters of the error.
const rounds = 8

// The period comes from the spacing of the peaks, and the fade from their heights.
pub fn through_peaks(readings: [F64], found: [Peak]) -> Wave {
  proved require found.size >= 2 and found[0].at <= found[found.size - 1].at
  proved require every peak in found { peak.at < readings.size }

  gap = peaks.mean_gap(found) else panic("a wave needs two peaks")
  reach = (found[found.size - 1].at - found[0].at).ceil_div(found.size - 1)

  var wave = Wave { half_period: gap, fade: 0.0 }
  for _ in 0..rounds {
    tops = found.map(peak => top_of(readings, peak, reach, wave))
    half_period = slope(tops.map(top => top.time))
    wave = Wave { half_period, fade: -slope(tops.map(top => top.height.ln())) / half_period }
  }

  wave
}

type Top { time: F64, height: F64 }

// The highest reading is a poor guide to a peak: it's on a whole sample, and noise moves it far
// along a flat top. So this goes by all the readings within `reach` of it.
fn top_of(readings: [F64], peak: Peak, reach: Size, wave: Wave) -> Top {
  proved require peak.at < readings.size

  from = max(peak.at - reach, 0)
  cycle = wave.quick_fit(readings[from..min(peak.at + reach + 1, readings.size)], peak.at - from)
  phase = (cycle.sine * peak.side.sign).atan2(cycle.cosine * peak.side.sign)
  shift = phase / pi * wave.half_period

  Top { time: F64(peak.at) + shift, height: cycle.height_at(shift) }
}

// How much the values rise from one to the next, along the straight line that fits them best.
fn slope(values: [F64]) -> F64 {
  middle = F64(values.size - 1) / 2.0
  var rise = 0.0, run = 0.0
  for at, value in values {
    offset = F64(at) - middle
    rise += offset * value
    run += offset * offset
  }

  rise / run
}
