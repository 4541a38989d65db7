// Shapes the commands of one move. All of the arithmetic is in whole numbers, which is why the move
// can end exactly on its target.
import ./copies { command_on, shaped_on }
import ./shaper { Shaper, whole }

pub type Move {
  pub readonly shaper: Shaper,
  pub readonly start: Int,
  pub readonly commands: ProofOnly<List<Int>>,  // All of them so far, oldest first.
  recent: Deque<Int>,  // The commands that the shaper can still reach, newest first.
  pub readonly target: Int,  // The latest command.
  pub readonly position: Int,  // The latest shaped command.
  pub readonly ticks_to_settle: Size,  // How long the target has to be held to be reached.

  // The range of the start and all the commands so far.
  pub readonly low: Int,
  pub readonly high: Int,
}
  claim @low <= @target <= @high
  claim every age in 0..=@shaper.length { @low <= command_at(@recent, @start, age) <= @high }
  claim @ticks_to_settle <= @shaper.length
  claim every age in 0..=@shaper.length - @ticks_to_settle {
    command_at(@recent, @start, age) == @target
  }

  claim if @ticks_to_settle == 0 { @position == @target }

  claim @target == (@commands.last() else @start)
  claim @recent.size == min(@commands.size, @shaper.length + 1)
  claim every age in 0..=@shaper.length {
    command_at(@recent, @start, age) == command_on(@start, @commands, @commands.size - 1 - age)
  }

pub fn Move.new(take shaper: Shaper, start: Int) -> Move {
  claim identical(result.shaper, old shaper)
  claim result.position == start and result.target == start
  claim result.low == start and result.high == start
  claim result.start == start and result.commands.is_empty()

  Move {
    shaper,
    start,
    commands: proof_only([]),
    recent: Deque(),
    target: start,
    position: start,
    ticks_to_settle: 0,
    low: start,
    high: start,
  }
}

// Takes one tick's command, and returns that tick's shaped command.
pub fn Move.push(edit self, command: Int) -> Int {
  claim @start == old @start and @commands == old @commands + [command]
  claim result == shaped_on(@shaper, @start, @commands, old @commands.size)
  claim @low == min(old @low, command) and @high == max(old @high, command)
  claim @low <= result <= @high
  claim @target == command and @position == result
  claim if command == old @target { @ticks_to_settle == max(old @ticks_to_settle - 1, 0) }
  claim identical(@shaper, old @shaper)

  if command != @target {
    @ticks_to_settle = @shaper.length
  } else if @ticks_to_settle > 0 {
    @ticks_to_settle -= 1
  }

  @target = command
  @commands = proof_only(@commands + [command])
  @low = min(@low, command)
  @high = max(@high, command)

  if @recent.size > @shaper.length { @recent.pop_back() }
  @recent.push_front(command)

  prove every age in 1..=@shaper.length {
    command_at(@recent, @start, age) == command_at(old @recent, @start, age - 1)
  }

  prove every age in 0..=@shaper.length { @low <= command_at(@recent, @start, age) <= @high }

  @position = blend(@shaper, @recent, @start)
  @position
}

// Holds the target until the shaped commands reach it, and returns those commands.
pub fn Move.settle(edit self) -> List<Int> {
  claim every at, shaped in result {
    shaped == shaped_on(@shaper, old @start, old @commands, old @commands.size + at)
  }

  claim every tick: Int {
    if tick >= old @commands.size + result.size {
      shaped_on(@shaper, old @start, old @commands, tick) == old @target
    }
  }

  claim result.size == old @ticks_to_settle and @ticks_to_settle == 0
  claim (result.last() else old @position) == old @target
  claim @position == old @target and @target == old @target
  claim every shaped in result { old @low <= shaped <= old @high }
  claim identical(@shaper, old @shaper)

  prove every tick: Int {
    if tick >= @commands.size + @ticks_to_settle {
      shaped_on(@shaper, @start, @commands, tick) == @target
    }
  } by {
    if tick >= @commands.size + @ticks_to_settle {
      copies.settles(@shaper, @start, @commands, tick)
    }
  }

  var tail = List<Int>()
  while @ticks_to_settle > 0 {
    invariant tail.size + @ticks_to_settle == old @ticks_to_settle
    invariant @commands.size == old @commands.size + tail.size

    // The tail only repeats the target, so it's shaped as if there had been no more commands.
    invariant every at in old @commands.size..@commands.size { @commands[at] == @target }

    tail.push(@push(@target))
    proof copies.ignores_holding(@shaper, @start, old @commands, @commands, @commands.size - 1)
  }

  tail
}

// The command from `age` ticks ago. Before the move began, that was to stay at its start.
fn command_at(recent: Deque<Int>, start: Int, age: Int) -> Int { recent.get(age) else start }

// The weighted mean of the commands that the impulses reach, to the nearest whole number.
fn blend(shaper: Shaper, recent: Deque<Int>, start: Int) -> Int {
  spec exact = shaper.impulses.sum(each => command_at(recent, start, each.delay) * each.weight)

  claim result == (2 * exact + whole).floor_div(2 * whole)
  claim any age in 0..=shaper.length { command_at(recent, start, age) <= result }
  claim any age in 0..=shaper.length { command_at(recent, start, age) >= result }

  var total: i128 = 0
  spec var least = command_at(recent, start, 0), most = command_at(recent, start, 0)
  for at, impulse in shaper.impulses {
    spec weights = shaper.impulses[..at].sum(each => each.weight)

    invariant total
      == shaper.impulses[..at].sum(each => command_at(recent, start, each.delay) * each.weight)
    invariant least * weights <= total <= most * weights
    invariant any age in 0..=shaper.length { command_at(recent, start, age) == least }
    invariant any age in 0..=shaper.length { command_at(recent, start, age) == most }

    command = command_at(recent, start, impulse.delay)
    total += i128(command) * impulse.weight
    spec least = min(least, command)
    spec most = max(most, command)
  }

  Int((total + whole / 2).floor_div(whole))
}
