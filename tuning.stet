// Proposes the swing to tune a shaper to, when it has to serve several estimates.
import ./estimate { Decay, Estimate, Period }

// The range of some estimates.
type Extremes { shortest: Period, longest: Period, least: Decay, most: Decay }

fn extremes_of(estimates: [Estimate]) -> Extremes {
  require not estimates.is_empty()

  var shortest = estimates[0].period, longest = shortest
  var least = estimates[0].decay, most = least
  for estimate in estimates {
    (shortest, longest) = (min(shortest, estimate.period), max(longest, estimate.period))
    (least, most) = (min(least, estimate.decay), max(most, estimate.decay))
  }

  Extremes { shortest, longest, least, most }
}

// The nearest swing within the range. A tuning is only a proposal, so if rounding ever took one
// outside, that would be no reason to stop a machine.
fn Extremes.nearest(self, period: F64, decay: F64) -> Estimate {
  Estimate {
    period: period.max_ignoring_nan(@shortest).min_ignoring_nan(@longest),
    decay: decay.max_ignoring_nan(@least).min_ignoring_nan(@most),
  }
}

// Halfway between the extremes, which is the best tuning if the estimates differ only in period and
// decay slowly. It's halfway in frequency and not in period, since a shaper forgives as much above
// its frequency as below.
pub fn middle_of(estimates: [Estimate]) -> Estimate {
  require not estimates.is_empty()

  range = extremes_of(estimates)
  Extremes { shortest, longest, least, most } = range

  // Each is the lower end plus part of the difference, so that it's exact when the two are equal.
  period = shortest + (longest - shortest) * (shortest / (shortest + longest))
  decay = least + (most - least) / 2.0

  range.nearest(period, decay)
}

// Searches between the extremes for the tuning that leaves the least ringing under the estimate
// that it suits worst. Each stage of a shaper leaves the same share, so one tuning is best for
// every kind.
//
// It goes by a stage whose echo needn't be on a tick, which is quick to work out but not exact. So
// the caller has to check the real shaper.
pub fn best_for(estimates: [Estimate]) -> Estimate {
  require not estimates.is_empty()

  range = extremes_of(estimates)

  // Past twice the shortest period, the echo is over a whole swing late, and only cancels by luck.
  longest = min(range.longest, 2.0 * range.shortest)
  period = lowest(range.shortest, longest, tried => best_decay(estimates, tried, range).height).at
  decay = best_decay(estimates, period, range).at

  range.nearest(period, decay)
}

// The best decay to go with a period, and the square of the most ringing that one stage then
// leaves.
fn best_decay(estimates: [Estimate], period: F64, range: Extremes) -> Point {
  // Where each estimate's ringing has got to when the echo starts its own, at (1, 0).
  rings = estimates.map(estimate => {
    (height, phase) = (estimate.left_after(period / 2.0), estimate.frequency() * period / 2.0)
    (height * phase.cos(), height * phase.sin())
  })

  lowest(range.least, range.most, decay => {
    first = 1.0 / (1.0 + (-decay / 2.0).exp())
    var worst = 0.0
    for (cosine, sine) in rings {
      (x, y) = (first * cosine + (1.0 - first), first * sine)
      if x * x + y * y > worst { worst = x * x + y * y }
    }

    worst
  })
}

type Point { at: F64, height: F64 }

// Each step keeps this share of the range, so that all of them leave a 2,000th of it.
const golden = 0.6180339887498949
const steps = 16

// The lowest point of a curve that falls and then rises, by golden-section search.
fn lowest(from: F64, to: F64, curve: fn(F64) -> F64) -> Point {
  start = from + (to - from) * golden
  var best = Point { at: start, height: curve(start) }, near = to, far = from
  for _ in 0..steps {
    at = far + (best.at - far) * golden
    height = curve(at)
    if height < best.height {
      (near, best) = (best.at, Point { at, height })
    } else {
      (near, far) = (at, near)
    }
  }

  best
}
