// Readings that could teach the wrong swing, as a user sees them.
import math { pi, tau }
import random
import wobble { Axis, Estimate, PeriodRange, Sensor }
import ../signals { hiss, plus, ring }
import ./helpers { is_about, no_range, one_range, taught, two_ranges }

const size = 1200

// A jolt that's `width` readings long. Its shape is given from 0 to 1.
fn jolt(width: Int, height: F64, shape: fn(F64) -> F64) -> List<F64> {
  List.filled_by(size, at => if at < width { height * shape(F64(at) / F64(width)) } else { 0.0 })
}

fn step(width: Int, height: F64) -> List<F64> { jolt(width, height, _ => 1.0) }
fn bump(width: Int, height: F64) -> List<F64> { jolt(width, height, part => (pi * part).sin()) }
fn cycle(width: Int, height: F64) -> List<F64> { jolt(width, height, part => (tau * part).sin()) }

fn starting_at(start: Int, readings: [F64]) -> List<F64> {
  List.filled_by(size, at => if at < start { 0.0 } else { readings[at - start] })
}

fn sum(parts: [List<F64>]) -> List<F64> {
  var total = List.filled(size, 0.0)
  for part in parts { total = plus(total, part) }
  total
}

test "faint ringing under a jolt and a small clang leaves a true estimate alone" {
  (readings, clang) = each(
    (sum([ring(150.0, 0.05, 0.01, phase: 2.6), ring(5.0, 0.0, 0.1), step(19, 3.0)]), 5.0),
    (sum([ring(300.0, 0.05, 0.005, phase: 5.8), ring(6.0, 0.0, 0.02), step(66, 10.0)]), 6.0),
  )

  supplied = Estimate { period: 150.0, decay: 0.05 }
  var axis = Axis(0, each(one_range, two_ranges))
  axis.remember(supplied)
  expect axis.observe(readings) is not :learned(_)
  expect axis.estimates == [supplied] and axis.fast_estimates.is_empty()
  expect axis.shaper().kind == :zv and axis.shaper().length == 75

  learned = taught(readings, no_range).slow
  expect learned is none or is_about(learned, clang)
}

test "nor does a jolt let in a faint fast swing" {
  alone = sum([ring(40.0, 0.0, 0.01), ring(6.0, 0.05, 0.02), bump(10, 10.0)])
  expect taught(alone, two_ranges).outcome is not :learned(_)

  swings = [ring(200.0, 0.0, 1.0, phase: 0.7), ring(35.0, 0.0, 0.01, phase: 2.7)]
  lesson = taught(sum([swings[0], swings[1], starting_at(2, cycle(43, 5.0))]), two_ranges)
  expect is_about(lesson.slow, 200.0) and lesson.fast is none
}

test "faint ringing stays out when noise keeps time with it and a weak swing is close by" {
  faint = ring(51.0, 0.0, 1.0, phase: 5.7)
  readings = sum([faint, faint.map(reading => reading.sign()), ring(81.0, 0.0, 0.87, phase: 5.0)])
  expect taught(readings[..800], Sensor { ..two_ranges, noise: 1.0 }).outcome is not :learned(_)
}

// Only a few draws in a thousand are hard ones, so each kind of readings gets hundreds.
type Draw { rng: random.Rng }

fn Draw.new(seed: Int) -> Draw { Draw { rng: random.new(seed) } }
fn Draw.between(edit self, low: F64, high: F64) -> F64 { low + (high - low) * @rng.float() }

// Each doubling is as likely as any other.
fn Draw.scale(edit self, low: F64, high: F64) -> F64 { low * (high / low).pow(@rng.float()) }

fn Draw.ring(edit self, period: F64, decay: F64, height: F64) -> List<F64> {
  ring(period, decay, height, phase: @between(0.0, tau))
}

// Half of all sensors have as much hiss as they own up to.
fn Draw.hiss(edit self, noise: F64) -> List<F64> {
  hiss(size, noise * F64(@rng.below(2)), @rng.below(1_000_000))
}

// A jolt of either sign that's over within `longest` readings.
fn Draw.jolt(edit self, longest: F64, lowest: F64, highest: F64) -> List<F64> {
  width = @between(longest / 4.0, longest).to_int_clamped(1, size)
  height = @scale(lowest, highest) * if @rng.below(2) == 0 { 1.0 } else { -1.0 }
  match @rng.below(4) {
    0 => bump(width, height)
    1 => cycle(width, height)
    else => step(width, height)
  }
}

// Half of them keep going.
fn Draw.clang(edit self, longest: F64, lowest: F64, highest: F64) -> List<F64> {
  decay = @between(0.0, 0.3) * F64(@rng.below(2))
  @ring(@between(4.0, longest), decay, @scale(lowest, highest))
}

test "no jolt and clang together get faint ringing learned" {
  set_time_limit(120s)
  seed = each(0..1200)
  var draw = Draw(seed)
  (sensor, period, clang) = match seed % 3 {
    0 => (one_range, draw.between(82.0, 300.0), 16.0)
    1 => (two_ranges, draw.between(82.0, 300.0), 6.0)
    else => (two_ranges, draw.between(31.0, 59.0), 6.0)
  }

  readings = sum([
    draw.ring(period, draw.between(0.0, 0.1), draw.between(0.007, 0.01)),
    draw.jolt(period * draw.between(0.25, 0.6), 0.1, 30.0),
    draw.clang(clang, 0.01, 0.1),
    draw.hiss(0.01),
  ])

  expect taught(readings, sensor).outcome is not :learned(_)
}

// Says that nothing was learned, or else this swing: one of about its period, whose shaper leaves
// at most a tenth of its ringing.
fn is_swing_or_nothing(learned: Estimate?, period: F64, decay: F64) -> Bool {
  swing = learned else return true
  var axis = Axis(0, no_range)
  axis.remember(swing)
  is_about(swing, period, within: if decay > 1.0 { 0.09 } else { 0.03 })
    and axis.shaper().residual(Estimate { period, decay }) <= 0.1
}

test "a jolt and a clang together don't bend the swing" {
  (period, decay, phase, clang, jolted) = each(
    (120.0, 0.1, 5.2, 1.0, step(24, 5.0)),
    (160.0, 0.05, 3.9, 1.0, step(40, 30.0)),
    (120.0, 0.3, 4.5, 0.5, step(30, 2.0)),
  )

  readings = sum([ring(period, decay, 1.0, phase: phase), ring(10.0, 0.05, clang), jolted])
  lesson = taught(readings, each(no_range, one_range, two_ranges))
  expect is_swing_or_nothing(lesson.slow, period, decay) and lesson.fast is none
}

test "a clear swing is still learned under either alone, or if it dies quickly" {
  (readings, period) = each(
    (plus(ring(150.0, 0.05, 0.1, phase: 2.6), step(19, 3.0)), 150.0),
    (plus(ring(160.0, 0.05, 1.0, phase: 3.9), step(40, 30.0)), 160.0),
    (plus(ring(160.0, 0.05, 1.0, phase: 3.9), ring(10.0, 0.05, 1.0)), 160.0),
    (ring(200.0, 2.0, 1.0, phase: 1.5 * pi), 200.0),
  )

  expect is_about(taught(readings, each(no_range, one_range, two_ranges)).slow, period)
}

// With no range, a louder clang would be learned, since it's the highest.
test "under any jolt and clang within the limits, it's the swing that's learned, or nothing" {
  set_time_limit(120s)
  var learned = 0
  for seed in 0..900 {
    var draw = Draw(seed)
    (sensor, clang, loudest) =
      [(no_range, 16.0, 0.5), (one_range, 16.0, 3.0), (two_ranges, 6.0, 3.0)][seed % 3]

    (period, decay) = (draw.between(82.0, 290.0), draw.scale(0.02, 2.0))
    noise = min(0.01, (-4.0 * decay).exp() / 5.0)
    readings = sum([
      draw.ring(period, decay, 1.0),
      draw.jolt(period / 4.0, 0.5, 30.0),
      draw.clang(clang, 0.2, loudest),
      draw.hiss(noise),
    ])

    lesson = taught(readings, Sensor { ..sensor, noise })
    expect is_swing_or_nothing(lesson.slow, period, decay) and lesson.fast is none
    if lesson.slow is not none { learned += 1 }
  }

  // Refusing all of them would be safe, but no use.
  expect learned > 700
}

test "a weaker, much faster hum isn't learned in place of a swing that dies quickly" {
  (decay, hum) = each((1.0, 0.5), (2.0, 0.4))
  readings = plus(ring(200.0, decay, 1.0, phase: 1.5 * pi), ring(10.0, 0.0, hum))
  expect is_swing_or_nothing(taught(readings, no_range).slow, 200.0, decay)
}

test "a range still finds the swing under that hum, and with none, the hum is learned alone" {
  hum = ring(10.0, 0.0, 0.5)
  expect is_about(taught(plus(ring(200.0, 1.0, 1.0, phase: 1.5 * pi), hum), one_range).slow, 200.0)
  expect is_about(taught(hum, no_range).slow, 10.0)
}

test "no hum that's five times as fast and half as high is learned in place of the swing" {
  set_time_limit(120s)
  seed = each(0..600)
  var draw = Draw(seed)
  period = draw.between(100.0, 400.0)

  // Half of the draws are at each of the limits.
  decay = min(draw.between(0.0, 4.0), 2.0)
  faster = max(draw.scale(1.0, 25.0), 5.0)
  height = min(draw.between(0.1, 0.9), 0.5)
  hum = draw.ring(period / faster, max(draw.between(-0.3, 0.3), 0.0), height)
  readings = sum([draw.ring(period, decay, 1.0), hum, draw.hiss(0.01)])
  expect is_swing_or_nothing(taught(readings, no_range).slow, period, decay)
}

test "a slower vibration that starts later isn't learned in place of the swing" {
  (decay, later) = each(
    (0.3, starting_at(400, ring(200.0, 0.0, 1.5, phase: 1.5 * pi))),
    (0.05, starting_at(400, ring(200.0, 0.05, 3.0, phase: 1.5 * pi))),
    (0.1, starting_at(500, ring(250.0, 0.05, 8.0, phase: 1.5 * pi))),
  )

  lesson = taught(plus(ring(100.0, decay, 1.0), later), each(no_range, one_range, two_ranges))
  expect is_swing_or_nothing(lesson.slow, 100.0, decay) and lesson.fast is none
}

// The first swing may be in either range, or in none, and the later one may be close enough in
// period to blend with it.
test "after two and a half periods of a swing, nothing that starts is learned, in any range" {
  set_time_limit(120s)
  seed = each(0..450)
  var draw = Draw(seed)
  (period, decay) = (draw.scale(25.0, 200.0), draw.between(0.0, 0.7))
  start = (period * draw.scale(2.5, 6.0)).ceil().to_int_clamped(0, size)
  later = draw.ring(period * draw.scale(0.25, 5.0), draw.between(0.0, 0.3), draw.scale(0.3, 30.0))
  readings = sum([draw.ring(period, decay, 1.0), starting_at(start, later), draw.hiss(0.01)])

  lesson = taught(readings, [no_range, one_range, two_ranges][seed % 3])
  for learned in [lesson.slow, lesson.fast] { expect is_swing_or_nothing(learned, period, decay) }
}

test "a jolt is passed over for both of two swings, and the next move cancels both" {
  (slow, fast, readings) = each(
    (
      Estimate { period: 120.0, decay: 0.3 },
      Estimate { period: 50.0, decay: 0.3 },
      sum([ring(120.0, 0.3, 1.0, phase: 4.0), ring(50.0, 0.3, 0.5, phase: 5.3), step(12, 30.0)]),
    ),
    (
      Estimate { period: 100.0, decay: 0.05 },
      Estimate { period: 45.0, decay: 0.3 },
      sum([ring(100.0, 0.05, 1.0, phase: 2.9), ring(45.0, 0.3, 0.2, phase: 1.6), step(11, 10.0)]),
    ),
  )

  var axis = Axis(0, two_ranges)
  lesson = axis.observe_swings(readings)
  expect is_about(lesson.slow, slow.period, within: 0.02)
  expect is_about(lesson.fast, fast.period, within: 0.02)
  expect axis.shaper().residual(slow) <= 0.1 and axis.shaper().residual(fast) <= 0.1
}

// Two clear swings within README.md's limits, and their readings.
fn Draw.two_swings(edit self) -> (Estimate, Estimate, List<F64>) {
  fast = Estimate { period: @between(31.0, 58.0), decay: @between(0.0, 0.5) }
  slow = Estimate {
    period: @between(max(82.0, 2.0 * fast.period), 300.0),
    decay: @between(0.0, 0.5),
  }

  heights = (@scale(0.4, 4.0), @scale(0.4, 4.0))
  (
    slow,
    fast,
    sum([
      @ring(slow.period, slow.decay, heights.0),
      @ring(fast.period, fast.decay, heights.1),
      @hiss(0.01),
    ]),
  )
}

test "two swings are both learned after any jolt in the first quarter of the fast period" {
  set_time_limit(120s)
  seed = each(0..300)
  var draw = Draw(seed)
  (slow, fast, readings) = draw.two_swings()
  lesson = taught(plus(readings, draw.jolt(fast.period / 4.0, 0.1, 400.0)), two_ranges)
  expect is_about(lesson.slow, slow.period, within: 0.02)
  expect is_about(lesson.fast, fast.period, within: 0.02)
}

test "a jolt in the first quarter of the slow period can lose the fast swing, but not bend it" {
  set_time_limit(120s)
  seed = each(0..300)
  var draw = Draw(seed)
  (slow, fast, readings) = draw.two_swings()
  lesson = taught(plus(readings, draw.jolt(slow.period / 4.0, 0.1, 100.0)), two_ranges)
  expect is_about(lesson.slow, slow.period, within: 0.02)
  expect is_swing_or_nothing(lesson.fast, fast.period, fast.decay)
}

// Over those two and a half periods, a slower wave that dies quickly fits both of them together.
test "a loud vibration that starts just after two and a half periods isn't learned" {
  later = starting_at(145, ring(180.868, 0.5, 13.357, phase: 1.876))
  readings = plus(ring(57.883, 0.384, 1.0, phase: 1.575), later)
  expect is_swing_or_nothing(taught(readings, each(no_range, one_range)).slow, 57.883, 0.384)
}

test "a range for each gets both a swing and a weaker, slower one that outlasts it" {
  (decay, period, height) = each((0.5, 300.0, 0.4), (1.0, 380.0, 0.1))
  lesson = taught(plus(ring(100.0, decay, 1.0), ring(period, 0.05, height)), Sensor {
    noise: 0.01,
    expected_periods: PeriodRange { shortest: 200.0, longest: 400.0 },
    fast_periods: PeriodRange { shortest: 80.0, longest: 150.0 },
  })

  expect is_about(lesson.slow, period) and is_about(lesson.fast, 100.0)
}

test "a slow swing is found under a fast one that's twice as fast and up to ten times as high" {
  (period, readings) = each(
    (110.0, plus(ring(110.0, 0.5, 1.0, phase: 4.1), ring(55.0, 0.3, 6.0, phase: 4.3))),
    (115.0, plus(ring(115.0, 0.4, 1.0, phase: 4.8), ring(55.0, 0.3, 10.0, phase: 4.8))),
  )

  lesson = taught(readings, two_ranges)
  expect is_about(lesson.slow, period) and is_about(lesson.fast, 55.0)
}
