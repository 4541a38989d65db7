// What a shaped move is, for the claims. None of this is built, and the code shares none of it.
import ./shaper { Impulse, Shaper, whole }

// The command on a tick of a move. It's at its start before tick 0, and holds its last command.
pub spec fn command_on(start: Int, commands: [Int], tick: Int) -> Int {
  if tick < 0 or commands.is_empty() { start } else { commands[min(tick, commands.size - 1)] }
}

// The sum of the shaper's delayed and scaled copies of the commands on a tick, to the nearest whole
// number. An exact half is rounded up.
pub spec fn shaped_on(shaper: Shaper, start: Int, commands: [Int], tick: Int) -> Int {
  (2 * total_on(shaper.impulses, start, commands, tick) + whole).floor_div(2 * whole)
}

pub spec fn total_on(impulses: [Impulse], start: Int, commands: [Int], tick: Int) -> Int {
  impulses.sum(impulse => command_on(start, commands, tick - impulse.delay) * impulse.weight)
}

// Says that every step from one tick's position to the next is from `least` to `most`. That
// includes the steps of 0 at rest.
pub spec fn steps_within(start: Int, positions: [Int], least: Int, most: Int) -> Bool {
  least <= 0 <= most and every at, position in positions {
    least <= position - (if at == 0 { start } else { positions[at - 1] }) <= most
  }
}

// What's been sent doesn't depend on the commands that follow.
pub proof fn ignores_later(shaper: Shaper, start: Int, commands: [Int], longer: [Int], tick: Int) {
  require commands.is_prefix_of(longer), tick < commands.size

  claim shaped_on(shaper, start, longer, tick) == shaped_on(shaper, start, commands, tick)
}

// Sending the last command again is the same as holding it.
pub proof fn ignores_holding(
  shaper: Shaper,
  start: Int,
  commands: [Int],
  longer: [Int],
  tick: Int,
) {
  require commands.is_prefix_of(longer)
  require every at in commands.size..longer.size { longer[at] == (commands.last() else start) }

  claim shaped_on(shaper, start, longer, tick) == shaped_on(shaper, start, commands, tick)
}

// Once every copy has reached the last command, so has their sum.
pub proof fn settles(shaper: Shaper, start: Int, commands: [Int], tick: Int) {
  spec target = commands.last() else start

  require every at in tick - shaper.length..=tick { command_on(start, commands, at) == target }

  claim shaped_on(shaper, start, commands, tick) == target

  scales(shaper.impulses, start, commands, tick, target)
}

proof fn scales(impulses: [Impulse], start: Int, commands: [Int], tick: Int, target: Int) {
  require every impulse in impulses { command_on(start, commands, tick - impulse.delay) == target }

  claim total_on(impulses, start, commands, tick) == target * impulses.sum(each => each.weight)

  if impulses.size > 0 {
    scales(impulses[..impulses.size - 1], start, commands, tick, target)
  }
}

// Shaped commands step by no less and no more than the originals do.
pub proof fn keeps_steps(
  shaper: Shaper,
  start: Int,
  commands: [Int],
  tick: Int,
  least: Int,
  most: Int,
) {
  require steps_within(start, commands, least, most)

  claim least
    <= shaped_on(shaper, start, commands, tick) - shaped_on(shaper, start, commands, tick - 1)
    <= most

  total_steps(shaper.impulses, start, commands, tick, least, most)
}

proof fn total_steps(
  impulses: [Impulse],
  start: Int,
  commands: [Int],
  tick: Int,
  least: Int,
  most: Int,
) {
  spec weights = impulses.sum(each => each.weight)
  spec step =
    total_on(impulses, start, commands, tick) - total_on(impulses, start, commands, tick - 1)

  require steps_within(start, commands, least, most)

  claim least * weights <= step <= most * weights

  if impulses.last() is some(last) {
    total_steps(impulses[..impulses.size - 1], start, commands, tick, least, most)
    sent = tick - last.delay
    prove least <= command_on(start, commands, sent) - command_on(start, commands, sent - 1) <= most
  }
}
