// An axis that's told to forget its last load, as a user sees it.
import math { tau }
import wobble { Axis, Estimate, Sensor, Swings }
import ../demo/crane { Crane, ramp }
import ../signals { between, plus, ring }
import ./helpers { no_range, periods_of, runs, supplied, supply, two_ranges }

test "once the last load is forgotten, the new one gets a short shaper" {
  var axis = supplied([140.0, 300.0], no_range)
  expect axis.shaper().kind == :zvdd and axis.shaper().length == 450

  axis.forget(:both)
  supply(edit axis, [300.0])
  expect periods_of(axis.estimates) == [300.0] and axis.shaper().kind == :zv
  expect axis.shape([1000]) == runs([(150, 500), (1, 1000)])
}

test "with both swings forgotten, commands pass through from where the axis is" {
  var axis = supplied([100.0, 40.0], two_ranges)
  _ = axis.shape([1000])
  axis.forget(:both)
  expect axis.estimates.is_empty() and axis.fast_estimates.is_empty()
  expect axis.shaper().kind == :unshaped and axis.shaper().fast_kind == :unshaped
  expect axis.shaper().length == 0
  expect axis.position() == 1000 and axis.target() == 1000
  expect axis.shape([700, 400]) == [700, 400]
}

test "forgetting the fast swing leaves the slow one shaped" {
  var axis = supplied([100.0, 40.0], two_ranges)
  axis.forget(:fast)
  expect periods_of(axis.estimates) == [100.0]
  expect axis.fast_estimates.is_empty() and axis.shaper().fast_kind == :unshaped
  expect axis.shape([1000]) == runs([(50, 500), (1, 1000)])
}

test "forgetting the slow swing leaves the fast one shaped, and a new slow one joins it" {
  var axis = supplied([100.0, 40.0], two_ranges)
  axis.forget(:slow)
  expect axis.estimates.is_empty() and periods_of(axis.fast_estimates) == [40.0]
  expect axis.shape([1000]) == runs([(20, 500), (1, 1000)])

  supply(edit axis, [200.0])
  expect axis.shape([0]) == runs([(20, 750), (80, 500), (20, 250), (1, 0)])
}

test "the memory and the tolerance outlast forgetting" {
  var axis = Axis(0, two_ranges, tolerance: 0.2, memory: 2)
  supply(edit axis, [300.0])
  axis.forget(:both)
  supply(edit axis, [90.0, 100.0, 120.0])
  expect periods_of(axis.estimates) == [100.0, 120.0] and axis.shaper().kind == :zv
}

test "learned swings are forgotten too, and the next is learned within the same ranges" {
  var axis = Axis(0, two_ranges)
  lesson = axis.observe_swings(plus(ring(100.0, 0.05, 1.0), ring(45.0, 0.05, 0.3)))
  expect lesson.slow is not none and lesson.fast is not none

  axis.forget(:both)
  expect axis.observe(ring(70.0, 0.05, 1.0)) == :out_of_range
  expect axis.estimates.is_empty() and axis.fast_estimates.is_empty()

  expect axis.observe(ring(200.0, 0.05, 1.0)) is :learned(_)
  expect axis.estimates.size == 1 and (axis.estimates[0].period / 200.0 - 1.0).abs() < 0.01
  expect axis.shaper().kind == :zv
  expect axis.fast_estimates.is_empty() and axis.shaper().fast_kind == :unshaped
}

test "with no fast range the only swing is the slow one, and an empty one is left as it is" {
  var axis = supplied([40.0], no_range)
  axis.forget(:fast)
  expect periods_of(axis.estimates) == [40.0] and axis.shaper().length == 20

  for _ in 0..2 {
    axis.forget(:slow)
    expect axis.estimates.is_empty() and axis.shaper().length == 0
  }
}

test "a swing that's forgotten during a move is shaped until that move is finished" {
  (swings, next_move) = each(
    (Swings.slow, runs([(20, 500), (1, 0)])),
    (Swings.fast, runs([(50, 500), (1, 0)])),
    (Swings.both, runs([(1, 0)])),
  )

  var axis = supplied([100.0, 40.0], two_ranges)
  expect axis.push(1000) == 250
  axis.forget(swings)
  expect axis.estimates.is_empty() == (swings != :fast)
  expect axis.fast_estimates.is_empty() == (swings != :slow)
  expect axis.is_moving and axis.position() == 250 and axis.target() == 1000
  expect axis.shaper().length == 70 and axis.ticks_to_settle() == 70

  expect axis.finish() == runs([(19, 250), (30, 500), (20, 750), (1, 1000)])
  expect axis.shape([0]) == next_move
}

test "a move that has paused keeps a forgotten swing's shaper too" {
  var axis = supplied([4.0], no_range)
  for _ in 0..10 { _ = axis.push(100) }
  expect axis.ticks_to_settle() == 0
  axis.forget(:both)
  expect axis.shape([200]) == [150, 150, 200]
  expect axis.shape([300]) == [300]
}

type Step = push(Int) | finish | supply(u8) | observe(u8) | forget(Swings)

// The model never forgets. For each move it makes a new axis, and gives it only the estimates that
// haven't been forgotten.
test "an axis that forgets does what one that never had those estimates would" (
  steps: List<Step>,
  has_ranges: Bool,
  memory: u8,
) {
  sensor = if has_ranges { two_ranges } else { no_range }
  kept: Int = 1 + memory % 3
  var axis = Axis(0, sensor, memory: kept), mover = copy axis
  var slow = List<Estimate>(), fast = List<Estimate>()
  for step in steps.first_items(30) {
    match step {
      :push(command) => { expect axis.push(command) == mover.push(command) }
      :finish => { expect axis.finish() == mover.finish() }
      :supply(drawn) => {
        swing = Estimate { period: between(35.0, 95.0, drawn), decay: 0.1 }
        axis.remember(swing)
        if has_ranges and swing.period <= 60.0 { fast.push(swing) } else { slow.push(swing) }
      }
      :observe(drawn) => {
        readings = ring(between(35.0, 95.0, drawn), 0.05, 1.0, size: 300)
        lesson = mover.observe_swings(readings)
        expect axis.observe_swings(readings) == lesson
        if lesson.slow is some(swing) { slow.push(swing) }
        if lesson.fast is some(swing) { fast.push(swing) }
      }
      :forget(swings) => {
        axis.forget(swings)
        if swings != :fast { slow = [] }
        if swings != :slow { fast = [] }
      }
    }

    expect axis.estimates == slow.last_items(kept) and axis.fast_estimates == fast.last_items(kept)
    if not mover.is_moving {
      mover = Axis(mover.position(), sensor, memory: kept)
      for swing in slow + fast { mover.remember(swing) }
    }

    expect axis.shaper().impulses == mover.shaper().impulses
    expect axis.shaper().length == mover.shaper().length
    expect (axis.position(), axis.target()) == (mover.position(), mover.target())
    expect axis.is_moving == mover.is_moving
  }

  expect axis.shape([1000]) == mover.shape([1000])
}

test "a hoist that's told of each change of load leaves under 1% of the sway" {
  var machine = Crane(1.0), axis = Axis(0, Sensor { noise: crane.noise })
  for (period, target) in [(140.0, 500), (300.0, 0), (140.0, 500), (300.0, 0)] {
    machine.rope_meters = 9.81 * (period / crane.ticks_per_second / tau).powi(2)
    machine.steady()
    var unshaped = copy machine
    axis.forget(:both)

    // The crane's drag takes 2% of the swing's height in a second.
    axis.remember(Estimate { period, decay: 0.02 * period / crane.ticks_per_second })
    expect axis.shaper().kind == :zv

    commands = ramp(axis.position(), target, 25)
    unshaped.follow(commands)
    machine.follow(axis.shape(commands))
    expect machine.sway() < unshaped.sway() / 100.0
  }
}
