// Learns how a load swings from the ringing left after each move, and splits later commands into
// timed parts whose vibrations cancel.
//
// Time is counted in ticks, and a tick is the time from one command to the next.

pub module

// A panic could stop a machine partway through a move, so each index and sum has to be proved.
must only panic explicitly

import ./choice
import ./copies { shaped_on }
import ./estimate
import ./faint
import ./learning
import ./lesson
import ./move { Move }
import ./sensor
import ./shaper

pub type Estimate = estimate.Estimate
pub type Period = estimate.Period
pub type PeriodRange = estimate.PeriodRange
pub type Decay = estimate.Decay

pub type Sensor = sensor.Sensor
pub type Noise = sensor.Noise
pub type Interval = sensor.Interval
pub type Outcome = lesson.Outcome
pub type Lesson = lesson.Lesson
pub type NotFinite = lesson.NotFinite

pub type Shaper = shaper.Shaper
pub type Kind = shaper.Kind
pub type Impulse = shaper.Impulse
pub type Weight = shaper.Weight
pub type Tolerance = choice.Tolerance

// How many of the latest estimates are kept.
pub type Memory = Int where it >= 1

// Which swings to forget. With no fast range, the only swing is the slow one.
pub type Swings = slow | fast | both

// What a shaper's weights add up to.
pub const total_weight = shaper.whole

// One direction in which a machine moves its load.
pub type Axis {
  sensor: Sensor,
  tolerance: Tolerance,
  memory: Memory,
  pub readonly estimates: List<Estimate>,       // Of the slow swing, or the only one. Oldest first.
  pub readonly fast_estimates: List<Estimate>,  // There are none without a fast range.
  next_shaper: Shaper,
  move: Move,  // The move that's under way, or else the last one.
  pub readonly is_moving: Bool,
}
  claim @is_moving or (@move.position == @move.target and @move.ticks_to_settle == 0)
  claim @estimates.size <= @memory and @fast_estimates.size <= @memory
  claim if @sensor.fast_periods is none { @fast_estimates.is_empty() }

  // Only the estimates that are kept have any part in the next move's shaper.
  claim @is_shaper_chosen()

  // Once anything has been learned, the next move is shaped.
  claim (@next_shaper.kind == :unshaped) == @estimates.is_empty()
  claim (@next_shaper.fast_kind == :unshaped) == @fast_estimates.is_empty()

  // A shaper that isn't the longest forgives all the differences between the estimates. With two
  // swings, `choice.choose` claims this of each one's own shaper.
  claim if @fast_estimates.is_empty() and @next_shaper.kind is :zv | :zvd {
    every swing in @estimates { @next_shaper.residual(swing) <= @tolerance }
  }

  // Only a new Axis has new settings.
  claim every pub method {
    identical((@sensor, @tolerance, @memory), old (@sensor, @tolerance, @memory))
  }

  // Moving teaches nothing.
  claim every pub method except [observe, observe_swings, remember, forget] {
    identical(@estimates, old @estimates)
      and identical(@fast_estimates, old @fast_estimates)
      and identical(@next_shaper, old @next_shaper)
  }

  // Shapers change only between moves.
  claim every pub method {
    if old @is_moving and @is_moving { identical(@shaper(), (old self).shaper()) }
  }

// Makes an axis that's at rest at `start`. It passes commands through until it has an estimate.
//
// `tolerance` is the ringing that a shaper may leave under any of the estimates, as a share of what
// an unshaped move leaves.
pub fn Axis.new(
  start: Int,
  sensor: Sensor,
  tolerance: Tolerance = 0.05,
  memory: Memory = 5,
) -> Axis {
  claim result.position() == start and not result.is_moving
  claim result.estimates.is_empty() and result.shaper().kind == :unshaped
  claim result.fast_estimates.is_empty() and result.shaper().fast_kind == :unshaped
  claim identical((result.sensor, result.tolerance, result.memory), (sensor, tolerance, memory))

  Axis {
    sensor,
    tolerance,
    memory,
    estimates: [],
    fast_estimates: [],
    next_shaper: choice.choose_for_both([], [], tolerance),
    move: Move(Shaper.unshaped(), start),
    is_moving: false,
  }
}

// Takes one tick's command, and returns the shaped command to send on that tick. This begins a move
// if none is under way.
pub fn Axis.push(edit self, command: Int) -> Int {
  claim @start() == (old self).start() and @commands() == (old self).commands() + [command]
  claim result == shaped_on(@shaper(), @start(), @commands(), @commands().size - 1)
  claim @low() == min((old self).low(), command) and @high() == max((old self).high(), command)
  claim @low() <= result <= @high()
  claim @is_moving and @target() == command and @position() == result
  claim identical(@shaper(), (old self).shaper())
  claim never panics
  claim terminates

  if not @is_moving {
    @move = Move(@next_shaper, @move.position)
    @is_moving = true
  }

  @move.push(command)
}

// Ends the move, and returns the shaped commands that are still to be sent, one on each tick.
pub fn Axis.finish(edit self) -> List<Int> {
  claim (old self).is_rest_of_move([], result)
  claim result.size == (old self).ticks_to_settle()
  claim (result.last() else (old self).position()) == (old self).target()
  claim every shaped in result { (old self).low() <= shaped <= (old self).high() }
  claim not @is_moving and @position() == (old self).target()
  claim never panics
  claim terminates

  prove every tick in 0..=@next_shaper.length {
    shaped_on(@next_shaper, @move.position, [], tick) == @move.position
  } by {
    copies.settles(@next_shaper, @move.position, [], tick)
  }

  if not @is_moving { return [] }
  @is_moving = false
  @move.settle()
}

// Shapes a whole move at once, as pushing each command and then finishing does.
pub fn Axis.shape(edit self, commands: [Int]) -> List<Int> {
  claim (old self).is_rest_of_move(commands, result)
  claim commands.size <= result.size <= commands.size + (old self).shaper().length
  claim if commands.last() is some(target) { result.last() == target and @position() == target }
  claim if commands.is_empty() {
    (result.last() else (old self).position()) == (old self).target()
      and @position() == (old self).target()
  }

  claim every shaped in result {
    ((old self).low() <= shaped or any command in commands { command <= shaped })
      and (shaped <= (old self).high() or any command in commands { shaped <= command })
  }

  claim not @is_moving
  claim never panics
  claim terminates

  spec used = @shaper()
  spec start = @start()
  spec earlier = @commands()
  var out = List<Int>()
  for at, command in commands {
    invariant identical(@shaper(), used) and @start() == start
    invariant @commands() == earlier + commands[..at] and out.size == at
    invariant every tick, shaped in out {
      shaped == shaped_on(used, start, earlier + commands, earlier.size + tick)
    }

    invariant at == 0 or (@target() == commands[at - 1] and out.last() == @position())
    invariant @low() == (old self).low() or commands.has(@low())
    invariant @high() == (old self).high() or commands.has(@high())
    invariant every shaped in out { @low() <= shaped <= @high() }

    out.push(@push(command))
    proof copies.ignores_later(used, start, @commands(), earlier + commands, earlier.size + at)
  }

  out + @finish()
}

// Learns from the vibration that was measured after a move's last shaped command, while nothing
// else moved the load. Anything but `:learned` changes nothing.
//
// If it teaches two swings, `:learned` holds the slow one. `observe_swings` returns both.
pub fn Axis.observe(edit self, readings: [F64]) -> Outcome fails NotFinite {
  claim fails == readings.any(reading => not reading.is_finite())
  claim if succeeds and faint.is_faint(readings, old @sensor.noise) { result is :too_faint }
  claim if succeeds and result is :learned(swing) and old @sensor.expected_periods is some(range) {
    range.shortest <= swing.period <= range.longest
      or (old @sensor.fast_periods is some(fast) and fast.shortest <= swing.period <= fast.longest)
  }

  claim if succeeds and result is :learned(swing) {
    @is_shaper_chosen()
      and if @is_fast(swing) {
        @has_added(old @fast_estimates, @fast_estimates, swing)
      } else {
        @has_added(old @estimates, @estimates, swing)
      }
  } else {
    identical(self, old self)
  }

  claim identical(@move, old @move) and @is_moving == old @is_moving
  claim never panics
  claim terminates

  @observe_swings(readings).outcome
}

// Does what `observe` does, and also says which swings the readings taught, and what.
pub fn Axis.observe_swings(edit self, readings: [F64]) -> Lesson fails NotFinite {
  claim fails == readings.any(reading => not reading.is_finite())
  claim if succeeds and faint.is_faint(readings, old @sensor.noise) { result.outcome is :too_faint }

  claim if succeeds { result.is_consistent() and result.is_within(old @sensor) }
  claim if succeeds and result.slow is some(swing) {
    @has_added(old @estimates, @estimates, swing)
  } else {
    identical(@estimates, old @estimates)
  }

  claim if succeeds and result.fast is some(swing) {
    @has_added(old @fast_estimates, @fast_estimates, swing)
  } else {
    identical(@fast_estimates, old @fast_estimates)
  }

  claim if succeeds and result.outcome is :learned(_) {
    @is_shaper_chosen()
  } else {
    identical(self, old self)
  }

  claim identical(@move, old @move) and @is_moving == old @is_moving
  claim never panics
  claim terminates

  taught = learning.lesson_from(readings, @sensor)
  if taught.slow is some(swing) { @remember(swing) }
  if taught.fast is some(swing) { @remember(swing) }
  taught
}

// Adds an estimate from elsewhere, such as an earlier run or the length of a rope. It's the fast
// swing's if its period is no longer than the fast range's longest. A move that's under way keeps
// the shaper that it began with.
pub fn Axis.remember(edit self, swing: Estimate) {
  claim if @is_fast(swing) {
    @has_added(old @fast_estimates, @fast_estimates, swing)
      and identical(@estimates, old @estimates)
  } else {
    @has_added(old @estimates, @estimates, swing)
      and identical(@fast_estimates, old @fast_estimates)
  }

  claim @is_shaper_chosen()
  claim identical(@move, old @move) and @is_moving == old @is_moving
  claim never panics
  claim terminates

  is_fast = @sensor.fast_periods is some(range) and swing.period <= range.longest
  edit kept = if is_fast { @fast_estimates } else { @estimates }
  if kept.size >= @memory { _ = kept.remove(0) }
  kept.push(swing)
  @next_shaper = choice.choose_for_both(@estimates, @fast_estimates, @tolerance)
}

// Drops all the estimates of one swing or both, as when the load changes. A move that's under way
// keeps the shaper that it began with.
pub fn Axis.forget(edit self, swings: Swings) {
  claim match swings {
    :slow => @estimates.is_empty() and identical(@fast_estimates, old @fast_estimates)
    :fast => @fast_estimates.is_empty() and identical(@estimates, old @estimates)
    :both => @estimates.is_empty() and @fast_estimates.is_empty()
  }

  // With nothing left to shape for, the next move passes through.
  claim if @estimates.is_empty() and @fast_estimates.is_empty() {
    identical(@next_shaper, Shaper.unshaped())
  }

  // Forgetting a swing that has no estimates changes nothing.
  claim if @estimates.size == old @estimates.size
      and @fast_estimates.size == old @fast_estimates.size {
    identical(self, old self)
  }

  claim @is_shaper_chosen()
  claim identical(@move, old @move) and @is_moving == old @is_moving
  claim never panics
  claim terminates

  if swings is :slow | :both { @estimates.clear() }
  if swings is :fast | :both { @fast_estimates.clear() }

  // Clearing an empty list leaves it as it was, so the same shaper is chosen again.
  prove if @estimates.size == old @estimates.size { identical(@estimates, old @estimates) }
  prove if @fast_estimates.size == old @fast_estimates.size {
    identical(@fast_estimates, old @fast_estimates)
  }

  @next_shaper = choice.choose_for_both(@estimates, @fast_estimates, @tolerance)
}

// The shaper that the next command will go through.
pub fn Axis.shaper(self) -> Shaper {
  claim if not @is_moving { identical(result, @next_shaper) }

  if @is_moving { copy @move.shaper } else { copy @next_shaper }
}

// The latest shaped command, or the start if there hasn't been one.
pub fn Axis.position(self) -> Int { @move.position }

// The latest command, or the start if there hasn't been one.
pub fn Axis.target(self) -> Int { @move.target }

// How many commands `finish` would return. At 0, a move can end without holding up the next.
pub fn Axis.ticks_to_settle(self) -> Size { @move.ticks_to_settle }

// For the claims: says that `after` is the latest `memory` estimates, once this one has been added.
pub spec fn Axis.has_added(self, before: [Estimate], after: [Estimate], swing: Estimate) -> Bool {
  identical(after, (before + [swing])[max(before.size + 1 - @memory, 0)..])
    and identical(after.last(), some(swing))
}

// Says that an estimate belongs to the fast swing.
pub spec fn Axis.is_fast(self, swing: Estimate) -> Bool {
  @sensor.fast_periods is some(range) and swing.period <= range.longest
}

// Says that the next move's shaper is the one for the estimates as they are now.
pub spec fn Axis.is_shaper_chosen(self) -> Bool {
  identical(@next_shaper, choice.choose_for_both(@estimates, @fast_estimates, @tolerance))
}

// Where this move began, and its commands so far. At rest, it's the next move.
pub spec fn Axis.start(self) -> Int {
  if @is_moving { @move.start } else { @move.position }
}

pub spec fn Axis.commands(self) -> [Int] {
  if @is_moving { @move.commands } else { [] }
}

// Says that if the move ends with `more` commands, the shaper's copies of them all come to `sent`
// from now on, and then stay at the last command for good.
pub spec fn Axis.is_rest_of_move(self, more: [Int], sent: [Int]) -> Bool {
  all = @commands() + more
  every tick in 0..sent.size + @shaper().length + 1 {
    shaped_on(@shaper(), @start(), all, @commands().size + tick)
      == (sent.get(tick) else all.last() else @start())
  }
}

// The range of this move's start and of its commands so far.
pub spec fn Axis.low(self) -> Int {
  if @is_moving { @move.low } else { @move.position }
}

pub spec fn Axis.high(self) -> Int {
  if @is_moving { @move.high } else { @move.position }
}
