// Chooses a shaper for some estimates: a short one if they agree, and a longer one if they don't.
import ./estimate { Estimate }
import ./shaper { Kind, Shaper }
import ./tuning

// The most ringing that's acceptable, as a share of what an unshaped move leaves. The lower limit
// is above what rounding a shaper's weights leaves, so that estimates that agree always meet it.
pub type Tolerance = F64 where 1.0e-6 <= it <= 1.0

// Gives each swing the shaper that it would get alone, and makes one of the two.
pub fn choose_for_both(slow: [Estimate], fast: [Estimate], tolerance: Tolerance) -> Shaper {
  claim result.kind == choose(slow, tolerance).kind
  claim (result.fast_kind == :unshaped) == fast.is_empty()
  claim if fast.is_empty() {
    identical(result, choose(slow, tolerance))
  } else {
    result.fast_kind == choose(fast, tolerance).kind
      and result.length == choose(slow, tolerance).length + choose(fast, tolerance).length
  }

  for_slow = choose(slow, tolerance)
  if fast.is_empty() { for_slow } else { shaper.combine(for_slow, choose(fast, tolerance)) }
}

// Returns the shortest kind of shaper that can be tuned to be within the tolerance for every
// estimate, oldest first.
//
// If none can, the load has changed or a measurement was wrong, and a compromise would suit neither
// the old load nor the new. So it's the longest kind, for as many of the newest as that can serve.
pub fn choose(estimates: [Estimate], tolerance: Tolerance) -> Shaper {
  claim (result.kind == :unshaped) == estimates.is_empty()
  claim if estimates.is_empty() { identical(result, Shaper.unshaped()) }
  claim if result.kind is :zv | :zvd {
    every estimate in estimates { result.residual(estimate) <= tolerance }
  }

  newest = estimates.last() else return Shaper.unshaped()
  if first_serving([:zv, :zvd, :zvdd], estimates, tolerance) is some(shaper) { return shaper }

  // Fewer estimates are easier to serve, so this halves the range in which the oldest one can be.
  var best = Shaper(:zvdd, newest), served = estimates.size - 1, unserved = 0
  while served - unserved > 1 {
    oldest = (unserved + served) / 2
    if first_serving([:zvdd], estimates[oldest..], tolerance) is some(shaper) {
      (best, served) = (shaper, oldest)
    } else {
      unserved = oldest
    }
  }

  best
}

// A shaper of the first of these kinds that can serve all the estimates.
fn first_serving(kinds: [Kind], estimates: [Estimate], tolerance: Tolerance) -> Shaper? {
  require not estimates.is_empty()

  claim if result is some(shaper) { kinds.has(shaper.kind) }
  claim if result is some(shaper) {
    every estimate in estimates { shaper.residual(estimate) <= tolerance }
  }

  // The search takes longer than all the rest, so it's made at most once, and only if need be.
  middle = tuning.middle_of(estimates)
  var searched: Estimate? = none
  for kind in kinds {
    centered = Shaper(kind, middle)
    if serves_all(centered, estimates, tolerance) { return centered }

    best = searched else tuning.best_for(estimates)
    searched = best
    tuned = Shaper(kind, best)
    if serves_all(tuned, estimates, tolerance) { return tuned }
  }

  none
}

fn serves_all(shaper: Shaper, estimates: [Estimate], tolerance: Tolerance) -> Bool {
  estimates.all(estimate => shaper.residual(estimate) <= tolerance)
}
