// The whole loop of moving, measuring and learning, as a user sees it, on a simulated crane.
import math { tau }
import wobble { Axis, Sensor }
import ../demo/crane { Crane, ramp }

// Makes a move from rest and learns from it. Returns the sway that it left.
fn trip(edit axis: Axis, edit machine: Crane, commands: [Int]) -> F64 {
  machine.steady()
  machine.follow(axis.shape(commands))
  sway = machine.sway()
  _ = axis.observe(machine.watch(1500))
  sway
}

fn unshaped_sway(rope_meters: F64, commands: [Int]) -> F64 {
  var machine = Crane(rope_meters)
  machine.follow(commands)
  machine.sway()
}

fn new_axis() -> Axis { Axis(0, Sensor { noise: crane.noise }) }

test "one move teaches the rope's period, and the next leaves under 1% of the sway" (seed: Int) {
  rope = each(0.3, 2.0, 15.0)
  var machine = Crane(rope, seed), axis = new_axis()
  first = trip(edit axis, edit machine, ramp(0, 500, 25))
  seconds = axis.estimates[0].period / crane.ticks_per_second
  expect (seconds / (tau * (rope / 9.81).sqrt()) - 1.0).abs() < 0.001
  expect trip(edit axis, edit machine, ramp(500, 0, 25)) < first / 100.0
  expect machine.trolley == 0
}

test "quiet moves leave what was learned alone" {
  var machine = Crane(4.0), axis = new_axis()
  _ = trip(edit axis, edit machine, ramp(0, 500, 25))
  learned = copy axis.estimates
  for target in [0, 900, -300, 20, 21, 400] {
    expect trip(edit axis, edit machine, ramp(axis.position(), target, 40)) < 2.0
  }

  expect axis.estimates == learned
}

test "after the rope changes, a longer shaper suits both lengths" {
  (rope, kind) = each((5.5, wobble.Kind.zvd), (9.0, wobble.Kind.zvdd))
  var machine = Crane(4.0), axis = new_axis()
  _ = trip(edit axis, edit machine, ramp(0, 500, 25))
  machine.rope_meters = rope
  _ = trip(edit axis, edit machine, ramp(500, 0, 25))
  expect axis.shaper().kind == kind

  machine.rope_meters = each(4.0, rope)
  commands = ramp(0, 500, 25)
  expect trip(edit axis, edit machine, commands)
    < 0.05 * unshaped_sway(machine.rope_meters, commands)
}

test "a rope that changes beyond any shaper costs one swinging move" {
  var machine = Crane(1.0), axis = new_axis()
  _ = trip(edit axis, edit machine, ramp(0, 500, 25))
  machine.rope_meters = 16.0
  expect trip(edit axis, edit machine, ramp(500, 0, 25)) > 100.0
  expect trip(edit axis, edit machine, ramp(0, 500, 25)) < 2.0
}

// The thousandth of a move that's allowed for is the rounding of each command to a whole number.
test "shaping for the wrong rope never adds sway" (assumed: u8, actual: u8, ticks: u8) {
  var machine = Crane(0.5 + F64(assumed) / 20.0), axis = new_axis()
  _ = trip(edit axis, edit machine, ramp(0, 500, 25) + ramp(500, 0, 1))
  machine.rope_meters = 0.5 + F64(actual) / 20.0
  commands = ramp(0, 100_000, 1 + Int(ticks))
  expect trip(edit axis, edit machine, commands)
    <= unshaped_sway(machine.rope_meters, commands) + 100.0
}
