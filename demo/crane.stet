// A simulated crane, which stands in for a real machine. It knows nothing of the package: it just
// follows Newton's law for a load on a rope. Positions are in millimeters.
import random

pub const ticks_per_second = 50.0

// The most that a reading of the load's position is off by.
pub const noise = 1.0

const gravity = 9.81
const drag = 0.04  // The share of its speed that the load loses in a second.
const steps_per_tick = 20

pub type Crane {
  pub rope_meters: F64,
  pub readonly trolley: Int,
  load: F64,
  speed: F64,
  rng: random.Rng,
}

pub fn Crane.new(rope_meters: F64, seed: Int = 1) -> Crane {
  Crane { rope_meters, trolley: 0, load: 0.0, speed: 0.0, rng: random.new(seed) }
}

// Sends the trolley to each position in turn, for one tick each.
pub fn Crane.follow(edit self, positions: [Int]) {
  for position in positions {
    @trolley = position
    @tick()
  }
}

// Holds the trolley still, and reads how far the load is from beneath it on each tick.
pub fn Crane.watch(edit self, ticks: Size) -> List<F64> {
  var readings = List<F64>()
  for _ in 0..ticks {
    @tick()
    readings.push(@offset() + noise * (2.0 * @rng.float() - 1.0))
  }

  readings
}

// How far the load swings to each side.
pub fn Crane.sway(self) -> F64 { @offset().hypot(@speed * (@rope_meters / gravity).sqrt()) }

// Someone takes hold of the load and stills it.
pub fn Crane.steady(edit self) { (@load, @speed) = (F64(@trolley), 0.0) }

fn Crane.offset(self) -> F64 { @load - F64(@trolley) }

fn Crane.tick(edit self) {
  seconds = 1.0 / (ticks_per_second * F64(steps_per_tick))
  for _ in 0..steps_per_tick {
    @speed -= (gravity / @rope_meters * @offset() + drag * @speed) * seconds
    @load += @speed * seconds
  }
}

// The commands for a move at a constant speed.
pub fn ramp(from: Int, to: Int, ticks: Size) -> List<Int> {
  List.filled_by(ticks, tick => from + (to - from) * (tick + 1) / ticks)
}
