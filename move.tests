import ./estimate { Estimate }
import ./shaper { Kind }

// A period from 2.1 to 27.6 ticks, so that generated moves are both shorter and longer than it.
data Design { kind: Kind, period: u8, decay: u8 }

fn Design.shaper(self) -> Shaper {
  Shaper(@kind, Estimate { period: 2.1 + F64(@period) / 10.0, decay: F64(@decay) / 100.0 })
}

fn shaped(shaper: Shaper, start: Int, commands: [Int]) -> List<Int> {
  var move = Move(shaper, start), out = List<Int>()
  for command in commands { out.push(move.push(command)) }
  out + move.settle()
}

fn undamped(kind: Kind, period: F64) -> Shaper { Shaper(kind, Estimate { period, decay: 0.0 }) }

test "a step is split into parts half a period apart" {
  expect shaped(undamped(:zv, 6.0), 0, [100]) == [50, 50, 50, 100]
  expect shaped(undamped(:zvd, 4.0), 100, [-100]) == [50, 50, -50, -50, -100]
}

test "the unshaped kind passes commands through" (start: Int, commands: List<Int>) {
  expect shaped(Shaper.unshaped(), start, commands) == commands
}

test "a target that has already been held needs less of a tail" {
  expect shaped(undamped(:zv, 6.0), 0, [100, 100, 100]) == [50, 50, 50, 100]
  expect shaped(undamped(:zv, 4.0), 0, [8, 8, 8, 8]) == [4, 4, 8, 8]
  expect shaped(undamped(:zv, 6.0), 7, []) == []
}

test "an exact half is rounded up, on either side of 0 and in either direction" {
  halves = undamped(:zv, 4.0)
  expect halves.impulses.map(impulse => impulse.weight) == [whole / 2, whole / 2]
  expect shaped(halves, 0, [1]) == [1, 1, 1] and shaped(halves, 1, [0]) == [1, 1, 0]
  expect shaped(halves, 0, [-1]) == [0, 0, -1] and shaped(halves, -1, [0]) == [0, 0, 0]
}

test "a move may span all of Int" {
  low = Int.min_value()
  high = Int.max_value()
  out = shaped(undamped(each(Kind.all), 7.3), low, [high])
  expect out.is_sorted() and out.last() == high
  expect shaped(undamped(each(Kind.all), 7.3), high, [low]).last() == low
}

test "each shaped command is the nearest whole number to the sum of the delayed copies" (
  design: Design,
  start: Int,
  commands: List<Int>,
) {
  shaper = design.shaper()
  target = commands.last() else start
  out = shaped(shaper, start, commands)

  // This goes past the end of the move, to check that the tail wasn't cut short.
  for tick in 0..commands.size + shaper.length + 2 {
    var exact: i128 = 0
    for impulse in shaper.impulses {
      sent = tick - impulse.delay
      command = if sent < 0 { start } else { commands.get(sent) else target }
      exact += i128(command) * impulse.weight
    }

    expect -whole / 2 < i128(out.get(tick) else target) * whole - exact <= whole / 2
  }
}

fn top_speed(positions: [Int]) -> Int {
  var top = 0
  for i in 1..positions.size { top = max(top, (positions[i] - positions[i - 1]).abs()) }
  top
}

test "shaping never asks for more speed" (design: Design, steps: List<i16>) {
  commands = steps.map(step => Int(step))
  expect top_speed([0] + shaped(design.shaper(), 0, commands)) <= top_speed([0] + commands)
}

test "a move in one direction never backs up" (design: Design, commands: List<Int>) {
  expect shaped(design.shaper(), Int.min_value(), commands.sorted()).is_sorted()
}

test "a long move keeps only the commands that the shaper can reach" {
  var move = Move(undamped(:zvd, 10.0), 0)
  for command in 0..1000 { _ = move.push(command) }
  expect move.recent.size == 11
}
