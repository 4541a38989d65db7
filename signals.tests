// Readings for the tests to measure.
import math { tau }
import random

pub fn ringing(size: Size, period: F64, decay: F64, phase: F64 = 0.0) -> List<F64> {
  List.filled_by(size, at => {
    periods = F64(at) / period
    (-decay * periods).exp() * (tau * periods + phase).cos()
  })
}

// Evenly spread between -noise and noise.
pub fn hiss(size: Size, noise: F64, seed: Int) -> List<F64> {
  var rng = random.new(seed), out = List<F64>()
  for _ in 0..size { out.push(noise * (2.0 * rng.float() - 1.0)) }
  out
}

pub fn plus(a: [F64], b: [F64]) -> List<F64> { List.filled_by(a.size, at => a[at] + b[at]) }

pub fn times(readings: [F64], factor: F64) -> List<F64> { readings.map(value => value * factor) }

// A number from `low` to `high`, for a drawn byte.
pub fn between(low: F64, high: F64, drawn: u8) -> F64 { low + (high - low) * F64(drawn) / 255.0 }
