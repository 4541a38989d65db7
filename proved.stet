// This file is only here for its proofs, and the package's users can't import it.
import ./copies { shaped_on, steps_within }
import ./wobble { Axis, Estimate, Swings }

pub type Event = command(Int) | readings(List<F64>) | estimate(Estimate) | forget(Swings)

spec fn commands_in(events: [Event]) -> [Int] {
  events.flat_map(event => if event is :command(command) { [command] } else { [] })
}

// Begins a move with `first`, goes through the events, and returns what's been sent. The move is
// left under way. The three rules below it are about any move that's streamed like this.
fn stream(edit axis: Axis, first: Int, events: [Event]) -> List<Int> {
  require not axis.is_moving

  spec shaper = (old axis).shaper()
  spec start = (old axis).position()

  claim axis.is_moving and identical(axis.shaper(), shaper) and axis.start() == start
  claim axis.commands() == [first] + commands_in(events)
  claim result.size == axis.commands().size
  claim every tick, shaped in result { shaped == shaped_on(shaper, start, axis.commands(), tick) }
  claim result.last() == axis.position() and axis.commands().last() == axis.target()
  claim every shaped in result { axis.low() <= shaped <= axis.high() }
  claim is_given(axis.low(), start, first, events) and is_given(axis.high(), start, first, events)
  claim never panics

  var sent: List<Int> = [axis.push(first)]
  for at, event in events {
    invariant axis.is_moving and identical(axis.shaper(), shaper) and axis.start() == start
    invariant axis.commands() == [first] + commands_in(events[..at])
    invariant sent.size == axis.commands().size

    match event {
      :command(command) => {
        spec earlier = axis.commands()
        sent.push(axis.push(command))
        prove every tick in 0..earlier.size {
          shaped_on(shaper, start, axis.commands(), tick) == shaped_on(shaper, start, earlier, tick)
        } by {
          copies.ignores_later(shaper, start, earlier, axis.commands(), tick)
        }
      }
      :readings(readings) => _ = axis.observe(readings) catch _ { continue }
      :estimate(swing) => axis.remember(swing)
      :forget(swings) => axis.forget(swings)
    }
  }

  sent
}

// Says that a position is the move's start or one of its commands.
spec fn is_given(position: Int, start: Int, first: Int, events: [Event]) -> Bool {
  position == start
    or position == first
    or events.any(event => event is :command(command) and command == position)
}

// A streamed move keeps the shaper that it began with, whatever is learned or forgotten along the
// way. This holds for any events, and so after each one of them.
pub fn keeps_one_shaper(edit axis: Axis, first: Int, events: [Event]) {
  require not axis.is_moving

  claim axis.is_moving and identical(axis.shaper(), (old axis).shaper())

  _ = stream(edit axis, first, events)
}

// A streamed move stays within any range that holds its start and its commands, and ends on its
// last command, whatever is learned or forgotten along the way.
pub fn stays_in_range_and_ends_on_target(
  edit axis: Axis,
  first: Int,
  events: [Event],
  low: Int,
  high: Int,
) -> List<Int> {
  require not axis.is_moving and low <= axis.position() <= high and low <= first <= high
  require events.all(event => event is not :command(command) or low <= command <= high)

  claim every shaped in result { low <= shaped <= high }
  claim result.last() == ([first] + commands_in(events)).last()

  sent = stream(edit axis, first, events)
  sent + axis.finish()
}

// All that a streamed move sends is the delayed copies of its commands, by the shaper that it began
// with, whatever is learned or forgotten along the way.
pub fn sends_only_delayed_copies(edit axis: Axis, first: Int, events: [Event]) -> List<Int> {
  require not axis.is_moving

  claim (old axis).is_rest_of_move([first] + commands_in(events), result)
  claim never panics

  sent = stream(edit axis, first, events)
  sent + axis.finish()
}

// A shaped move is never faster than its commands, in either direction. With `least` or `most` at
// 0, this says that it never backs up if they don't.
pub fn shaped_gently(edit axis: Axis, commands: [Int], least: Int, most: Int) -> List<Int> {
  require not axis.is_moving
  proved require steps_within(axis.position(), commands, least, most)

  claim steps_within((old axis).position(), result, least, most)
  claim result.last() == commands.last()

  spec shaper = axis.shaper()
  spec start = axis.position()
  sent = axis.shape(commands)
  proof copies.settles(shaper, start, [], -1)
  proof copies.ignores_later(shaper, start, [], commands, -1)
  prove every tick in 0..sent.size {
    least
      <= shaped_on(shaper, start, commands, tick) - shaped_on(shaper, start, commands, tick - 1)
      <= most
  } by {
    copies.keeps_steps(shaper, start, commands, tick, least, most)
  }

  sent
}

// A forgotten estimate never comes back. Whatever happens next, all that a forgotten swing holds is
// among the estimates that have been learned or supplied since, which this returns.
pub fn forgotten_never_comes_back(
  edit axis: Axis,
  forgotten: Swings,
  events: [Event],
) -> List<Estimate> {
  claim forgotten == :fast or is_among(axis.estimates, result)
  claim forgotten == :slow or is_among(axis.fast_estimates, result)

  axis.forget(forgotten)
  var given = List<Estimate>()
  for event in events {
    // An estimate only gets in by being given, and it's then noted.
    invariant forgotten == :fast or is_among(axis.estimates, given)

    // The same goes for the fast swing.
    invariant forgotten == :slow or is_among(axis.fast_estimates, given)

    match event {
      :command(command) => _ = axis.shape([command])
      :readings(readings) => {
        lesson = axis.observe_swings(readings) catch _ { continue }
        if lesson.slow is some(swing) { given.push(swing) }
        if lesson.fast is some(swing) { given.push(swing) }
      }
      :estimate(swing) => {
        axis.remember(swing)
        given.push(swing)
      }
      :forget(swings) => axis.forget(swings)
    }
  }

  given
}

spec fn is_among(kept: [Estimate], given: [Estimate]) -> Bool {
  every swing in kept {
    any other in given { identical(swing, other) }
  }
}
