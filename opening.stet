// Checks a swing against the ringing that the readings begin with. Time is counted in readings
// here, and not in ticks.
//
// A vibration that starts later can be the clearest thing in the readings, and the only one that's
// left once the first has been averaged out or cancelled. So this looks at the readings as they
// are.
import ./estimate { ratio_apart }
import ./faint { faint_span, noise_misfit }
import ./peaks
import ./wave { Wave }
import ./window { Fit, Window }

pub type Verdict =
  | as_found
  | starts_later   // The readings begin with other ringing, and without this swing.
  | blended(Size)  // They begin with a similar swing, which has this many of them to itself.

// The ringing's peaks are looked for above the noise, and then above more and more of a ripple.
const least_swings = [0.0, 1.0 / 128.0, 1.0 / 32.0, 1.0 / 8.0, 1.0 / 4.0, 1.0 / 2.0, 1.0]

// Even with no noise, a fit leaves a little. This is a ten-thousandth of the scale, squared.
const rounding_misfit = 1.0e-8

// The readings are within -1 to 1, and the swing was found between `from` and `to`. Ringing that's
// faster than `shortest` is ignored.
pub fn verdict(
  readings: [F64],
  noise: F64,
  found: Wave,
  from: F64,
  to: F64,
  shortest: F64,
) -> Verdict {
  // Other vibrations may be far louder here than where it was found, so the ramps are long.
  swing = Window { from, to, ramp: (to - from) / 2.0 }.past_jolt(found).fit(readings, found)

  quiet = max(noise_misfit(noise), rounding_misfit)

  // Only ringing that comes before the swing's third period has ended is of interest.
  end = (from + 6.0 * found.half_period).to_int_clamped(0, readings.size)
  for ringing in first_periods(readings[..end], noise) {
    if 2.0 * ringing.half_period < shortest { continue }
    window = Window { from: ringing.from, to: ringing.to, ramp: ringing.half_period }
    first = window.best_fit(readings, ringing.half_period) else continue

    // Whatever starts later may have begun within the last quarter of a period.
    up_to_last_peak = Window { ..first.window, to: ringing.to - ringing.half_period / 2.0 }
    if not first.wave.quick_fit(up_to_last_peak.within(readings)).is_free_swing() { continue }

    if not is_near(first.wave, found, ratio_apart) {
      if is_missing(swing, first, readings, quiet) { return :starts_later }
    } else if first.misfit <= quiet {
      if not is_blend(swing, first, readings, quiet) { return :as_found }
      return :blended(ringing.to.to_int_clamped(0, readings.size))
    }
  }

  :as_found
}

// Two periods of some ringing: four peaks that are `half_period` apart, with a quarter of a period
// to spare at each end.
type TwoPeriods { from: F64, to: F64, half_period: F64 }

// The first two periods of anything that rings in the readings.
fn first_periods(readings: [F64], noise: F64) -> List<TwoPeriods> {
  var all = List<TwoPeriods>(), start = 0

  // A jolt makes false peaks, so this starts later and later, by up to two periods.
  while start < readings.size / 3 {
    decreases readings.size - start

    for least in least_swings {
      [first, _, _, last, ..] =
        peaks.find(readings[start..], max(least, faint_span * noise)) else continue
      gap = F64(last.at - first.at) / 3.0
      to = min(F64(start + last.at) + gap / 2.0 + 1.0, F64(readings.size))
      if F64(start) > 4.0 * gap or all.any(other => other.to == to) { continue }
      all.push(TwoPeriods { from: F64(start + first.at) - gap / 2.0, to, half_period: gap })
    }

    start = max(4 * start, 1)
  }

  all
}

// Taking out a swing that really is there still leaves a little, since its fit is never exact. This
// much is allowed for: one part in 100 of its height, and one part in 500 of the mean square of the
// ringing that was beside it. A wider allowance lets later vibrations in.
const height_parts = 100.0
const leak_parts = 500.0

// How many times the misfit has to grow to show that the swing is missing. Twice the error will do
// if the ringing alone fits to within the noise. Otherwise something else is there too, such as a
// jolt that undoes some of the swing, so it takes four times the error. These are their squares.
const growth_when_quiet = 4.0
const growth_otherwise = 16.0

// Says whether the first ringing fits far worse once the swing has been taken out, which shows that
// the swing wasn't there to take. A much slower swing hardly moves near its crest, so this also
// follows the ringing for longer.
fn is_missing(swing: Fit, first: Fit, readings: [F64], quiet: F64) -> Bool {
  // Ringing leaks into the swing's fit less and less as it gets faster than the swing.
  nearness = min(2.0 * first.wave.half_period / swing.wave.half_period, 1.0)
  unsure =
    (swing.height_at(0.0) / height_parts).powi(2) + swing.misfit / leak_parts * nearness.powi(4)

  period = 2.0 * swing.wave.half_period
  var window = first.window
  for periods in [0.0, 0.25, 0.5, 1.0] {
    if 0.0 < periods * period <= first.window.to { continue }
    window.to = max(window.to, periods * period)
    alone = least_misfit(window, readings, first.wave, swing.wave)

    // A jolt can undo much of the swing for part of a period, but hardly all of it.
    if not (alone <= quiet or window.to >= period) { continue }
    beside = least_misfit(window, without(swing, readings, window.to), first.wave, swing.wave)
    factor = if alone <= quiet { growth_when_quiet } else { growth_otherwise }
    if beside > factor * alone + unsure { return true }
  }

  false
}

// How far off a blend is: by this share of the period, and by this many times the misfit. These are
// wide, since two periods of a wave can take up much of a weak vibration beside it.
const blend_period = 0.02
const blend_misfit = 8.0

// Says whether the swing is off the first one, both in its numbers and in how it fits the readings.
fn is_blend(swing: Fit, first: Fit, readings: [F64], quiet: F64) -> Bool {
  misfit = first.window.variance(without(swing, readings, first.window.to))
  misfit > max(blend_misfit * first.misfit, quiet / 2.0)
    and not swing.wave.is_like(first.wave, within: blend_period)
}

// When the first ringing is fitted again, its period may move by up to this ratio. That's less than
// `ratio_apart`, so it's still the same vibration, and hasn't wandered off to a slower one.
const most_adjustment = 1.35

// It also has to stay this far from the swing's period, about halfway to being apart. Any nearer,
// and it could stand in for a swing that's missing.
const least_distance = 1.25

// Whatever else is in the readings has bent the wave, so it may adjust.
fn least_misfit(window: Window, readings: [F64], wave: Wave, swing: Wave) -> F64 {
  misfit = window.fit(readings, wave).misfit
  best = window.best_fit(readings, wave.half_period) else return misfit
  is_same_ringing =
    is_near(best.wave, wave, most_adjustment) and not is_near(best.wave, swing, least_distance)
  if is_same_ringing { min(misfit, best.misfit) } else { misfit }
}

fn without(swing: Fit, readings: [F64], to: F64) -> List<F64> {
  size = to.ceil().to_int_clamped(0, readings.size)
  List.filled_by(size, at => readings[at] - swing.at(F64(at)))
}

fn is_near(a: Wave, b: Wave, factor: F64) -> Bool {
  1.0 / factor < a.half_period / b.half_period < factor
}
