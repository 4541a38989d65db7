// Chooses a shaper for some estimates: a short one if they agree, and a longer one if they don't.
import ./estimate { Decay, Estimate, Period }
import ./shaper { Kind, Shaper }

// The most ringing that's acceptable, as a share of what an unshaped move leaves. The lower limit
// is above what rounding a shaper's weights leaves, so that estimates that agree always meet it.
pub type Tolerance = F64 where 1.0e-6 <= it <= 1.0

// Returns the shortest shaper that's within the tolerance for every estimate, oldest first.
//
// If none is, the load has changed or a measurement was wrong, and a compromise would suit neither
// the old load nor the new. So it's the longest kind, for as many of the newest as that can serve.
pub fn choose(estimates: [Estimate], tolerance: Tolerance) -> Shaper {
  claim (result.kind == :unshaped) == estimates.is_empty()

  newest = estimates.last() else return Shaper.unshaped()
  swing = middle_of(estimates)
  for kind in [Kind.zv, Kind.zvd] {
    shaper = Shaper(kind, swing)
    if serves_all(shaper, estimates, tolerance) { return shaper }
  }

  for oldest in 0..estimates.size - 1 {
    shaper = Shaper(:zvdd, middle_of(estimates[oldest..]))
    if serves_all(shaper, estimates[oldest..], tolerance) { return shaper }
  }

  Shaper(:zvdd, newest)
}

fn serves_all(shaper: Shaper, estimates: [Estimate], tolerance: Tolerance) -> Bool {
  estimates.all(estimate => shaper.residual(estimate) <= tolerance)
}

// Halfway between the extremes, so that the furthest estimate is as near as it can be. It's halfway
// in frequency and not in period, since a shaper forgives as much above its frequency as below.
fn middle_of(estimates: [Estimate]) -> Estimate {
  require not estimates.is_empty()

  var shortest = estimates[0].period, longest = shortest
  var least = estimates[0].decay, most = least
  for estimate in estimates {
    (shortest, longest) = (min(shortest, estimate.period), max(longest, estimate.period))
    (least, most) = (min(least, estimate.decay), max(most, estimate.decay))
  }

  // Each is the lower end plus part of the difference, so that it's exact when the two are equal.
  period = shortest + (longest - shortest) * (shortest / (shortest + longest))
  decay = least + (most - least) / 2.0

  Estimate {
    period: Period.of(period) else panic("it's between two Periods"),
    decay: Decay.of(decay) else panic("it's between two Decays"),
  }
}
