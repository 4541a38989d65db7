// Draws readings from a seed, for the tests that need hundreds of tries.
import math { tau }
import random
import ../signals { bump, cycle, hiss, ring, step, usual_size }

// Only a few draws in a thousand are hard ones, so each kind of readings gets hundreds.
pub type Draw { rng: random.Rng }

pub fn Draw.new(seed: Int) -> Draw { Draw { rng: random.new(seed) } }
pub fn Draw.between(edit self, low: F64, high: F64) -> F64 { low + (high - low) * @rng.float() }

// Each doubling is as likely as any other.
pub fn Draw.scale(edit self, low: F64, high: F64) -> F64 { low * (high / low).pow(@rng.float()) }

pub fn Draw.ring(edit self, period: F64, decay: F64, height: F64) -> List<F64> {
  ring(period, decay, height, phase: @between(0.0, tau))
}

// Half of all sensors have as much hiss as they own up to.
pub fn Draw.hiss(edit self, noise: F64) -> List<F64> {
  hiss(usual_size, noise * F64(@rng.below(2)), @rng.below(1_000_000))
}

// A jolt of either sign that's over within `longest` readings.
pub fn Draw.jolt(edit self, longest: F64, lowest: F64, highest: F64) -> List<F64> {
  width = @between(longest / 4.0, longest).to_int_clamped(1, usual_size)
  height = @scale(lowest, highest) * if @rng.below(2) == 0 { 1.0 } else { -1.0 }
  match @rng.below(4) {
    0 => bump(width, height)
    1 => cycle(width, height)
    else => step(width, height)
  }
}

// Half of them keep going.
pub fn Draw.clang(edit self, longest: F64, lowest: F64, highest: F64) -> List<F64> {
  decay = @between(0.0, 0.3) * F64(@rng.below(2))
  @ring(@between(4.0, longest), decay, @scale(lowest, highest))
}
