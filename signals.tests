// Readings for the tests to measure.
import math { pi, tau }
import random

pub const usual_size = 1200

// A swing that starts `height` high. Its period is in readings.
pub fn ring(
  period: F64,
  decay: F64,
  height: F64,
  phase: F64 = 0.0,
  size: Size = usual_size,
) -> List<F64> {
  List.filled_by(size, at => {
    periods = F64(at) / period
    (-decay * periods).exp() * (tau * periods + phase).cos() * height
  })
}

// Evenly spread between -noise and noise.
pub fn hiss(size: Size, noise: F64, seed: Int) -> List<F64> {
  var rng = random.new(seed), out = List<F64>()
  for _ in 0..size { out.push(noise * (2.0 * rng.float() - 1.0)) }
  out
}

// A jolt that's `width` readings long. Its shape is given from 0 to 1.
fn jolt(width: Int, height: F64, shape: fn(F64) -> F64) -> List<F64> {
  List.filled_by(usual_size, at => {
    if at < width { height * shape(F64(at) / F64(width)) } else { 0.0 }
  })
}

pub fn step(width: Int, height: F64) -> List<F64> { jolt(width, height, _ => 1.0) }
pub fn bump(width: Int, height: F64) -> List<F64> { jolt(width, height, part => (pi * part).sin()) }

pub fn cycle(width: Int, height: F64) -> List<F64> {
  jolt(width, height, part => (tau * part).sin())
}

pub fn starting_at(start: Int, readings: [F64]) -> List<F64> {
  List.filled_by(usual_size, at => if at < start { 0.0 } else { readings[at - start] })
}

pub fn plus(a: [F64], b: [F64]) -> List<F64> { List.filled_by(a.size, at => a[at] + b[at]) }

pub fn sum(parts: [List<F64>]) -> List<F64> {
  var total = List.filled(usual_size, 0.0)
  for part in parts { total = plus(total, part) }
  total
}

pub fn times(readings: [F64], factor: F64) -> List<F64> { readings.map(value => value * factor) }

// A number from `low` to `high`, for a drawn byte.
pub fn between(low: F64, high: F64, drawn: u8) -> F64 { low + (high - low) * F64(drawn) / 255.0 }

// A drawn vibration that's within README.md's limits for a clang.
pub data Clang { period: u8, decay: u8?, height: u8, phase: u8 }

// It's for a range that begins at `shortest` readings, and a swing of this height.
pub fn Clang.readings(self, size: Size, shortest: F64, swing_height: F64 = 1.0) -> List<F64> {
  period = between(shortest / 5.0, 4.0, @period)
  height = swing_height * 30.0.pow(between(1.0, -0.3, @height))
  ring(period, between(0.0, 2.0, @decay else 0), height, phase: F64(@phase), size: size)
}
