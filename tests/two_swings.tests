// An axis that learns and cancels two swings, as a user sees it.
import sim
import tasks
import wobble { Axis, Estimate, PeriodRange, Sensor }
import ../signals { between }

const slow_range = PeriodRange { shortest: 80.0, longest: 400.0 }
const fast_range = PeriodRange { shortest: 30.0, longest: 60.0 }
const sensor = Sensor { noise: 0.01, expected_periods: slow_range, fast_periods: fast_range }

fn supplied(periods: [F64], decay: F64 = 0.05, memory: Int = 5) -> Axis {
  var axis = Axis(0, sensor, memory: memory)
  for period in periods { axis.remember(Estimate { period, decay }) }
  axis
}

fn periods_of(estimates: [Estimate]) -> List<F64> { estimates.map(swing => swing.period) }

// Commands, given as so many of each.
fn runs(counts: [(Int, Int)]) -> List<Int> {
  counts.flat_map(((count, command)) => List.filled(count, command))
}

fn is_allowed(expected_periods: PeriodRange?, shortest: F64, longest: F64) -> Bool {
  fast_periods = PeriodRange { shortest, longest }
  _ = tasks.isolated(() => Sensor { noise: 0.01, expected_periods, fast_periods }) catch _ {
    return false
  }

  true
}

test "a fast range has to end below a slow one, or it panics in the code that sets it" {
  sim.allow_panics(4)
  expect Sensor { noise: 0.01, expected_periods: slow_range }.fast_periods is none
  expect is_allowed(slow_range, 30.0, 60.0) and is_allowed(slow_range, 30.0, 79.999)
  expect not is_allowed(slow_range, 30.0, 80.0)
  expect not is_allowed(slow_range, 30.0, 500.0) and not is_allowed(slow_range, 500.0, 600.0)
  expect not is_allowed(none, 30.0, 60.0)
}

test "a supplied estimate is the fast swing's up to its range's longest, and is never refused" {
  axis = supplied([10.0, 60.0, 70.0, 500.0])
  expect periods_of(axis.fast_estimates) == [10.0, 60.0]
  expect periods_of(axis.estimates) == [70.0, 500.0]
}

test "a move goes through both shapers as one, and each command is rounded once" {
  var axis = supplied([100.0, 40.0], decay: 0.0)
  expect axis.shaper().length == 70
  expect axis.shaper().impulses.map(impulse => impulse.delay) == [0, 20, 50, 70]
  expect axis.shaper().impulses.all(impulse => impulse.weight == wobble.total_weight / 4)

  (command, shaped) =
    each((1000, runs([(20, 250), (30, 500), (20, 750), (1, 1000)])), (1, runs([(20, 0), (51, 1)])))

  expect axis.shape([command]) == shaped
}

test "each swing has its own memory, and its own kind" {
  axis = supplied([100.0, 36.0, 40.0, 48.0], memory: 2)
  shaper = axis.shaper()
  expect periods_of(axis.estimates) == [100.0] and shaper.kind == :zv
  expect periods_of(axis.fast_estimates) == [40.0, 48.0] and shaper.fast_kind == :zvd
  expect shaper.length == 94
  expect shaper.residual(Estimate { period: each(100.0, 40.0, 48.0), decay: 0.05 }) < 0.05
}

test "a swing that's supplied during a move waits for the next" {
  var axis = supplied([100.0], decay: 0.0)
  expect axis.push(1000) == 500
  axis.remember(Estimate { period: 40.0, decay: 0.0 })
  expect axis.shaper().fast_kind == :unshaped
  expect axis.finish() == runs([(49, 500), (1, 1000)])
  expect axis.shape([0]) == runs([(20, 750), (30, 500), (20, 250), (1, 0)])
}

test "each swing is kept and shaped as on an axis of its own" (
  swings: List<(u8, u8)>,
  memory: u8,
  strictness: u8,
) {
  tolerance = 0.1.pow(between(0.0, 5.9, strictness))
  var axis = Axis(0, sensor, tolerance, 1 + memory % 4)
  var slow = Axis(0, Sensor { noise: 0.01 }, tolerance, 1 + memory % 4), fast = copy slow
  for (period, decay) in swings.first_items(12) {
    swing = Estimate { period: between(35.0, 95.0, period), decay: between(0.0, 0.5, decay) }
    axis.remember(swing)
    if swing.period <= 60.0 { fast.remember(swing) } else { slow.remember(swing) }
  }

  expect axis.estimates == slow.estimates and axis.fast_estimates == fast.estimates
  both = axis.shaper()
  expect (both.kind, both.fast_kind) == (slow.shaper().kind, fast.shaper().kind)
  expect both.length == slow.shaper().length + fast.shaper().length
  for alone in [slow, fast] {
    for swing in alone.estimates {
      expect both.residual(swing) <= alone.shaper().residual(swing) + 1.0e-6
    }
  }
}
