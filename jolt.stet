// Checks a wave that was drawn through some peaks against the readings that no jolt has touched.
// Time is counted in readings here, and not in ticks.
//
// A jolt can have most of the readings' variance, so a wave that dies quickly explains them well,
// whatever comes after it. A clang then hides that the later readings would fit better alone.
import ./faint { clear_height, noise_misfit }
import ./smoothing
import ./wave { Wave }
import ./window { Fit, Window }

// Returns the wave, or a better one if a jolt has bent it, or none if there's no such swing. Its
// first peak is at `from`, and the readings that it was drawn from end at `to`.
pub fn borne_out(drawn: Wave, readings: [F64], from: Size, to: Size, noise: F64) -> Fit? {
  // A jolt's own peaks may be most of the four, so this goes on for two and a half periods.
  end = min(max(F64(to), 5.0 * drawn.half_period), F64(readings.size))
  window = Window { from: F64(from) - 1.0, to: end, ramp: drawn.half_period }
  best = try window.best_fit(readings, drawn.half_period)
  kept = best.window.fit(readings, drawn)

  var swing = kept
  if is_bent(kept, best, readings, noise) {
    if not best.wave.is_free(best.window.to - best.window.from) { return none }
    swing = best
  }

  if lasts(swing, readings, noise) { swing } else { none }
}

// Periods that differ by less than this share, which is half of the 3% that an estimate may be off
// by, aren't worth choosing between.
const least_bend = 0.015

// By chance, a free period and fade take this many readings' worth of hiss out of the misfit one
// time in 400.
const chance_gain = 12.0

// How many times the best wave's misfit the drawn one has to leave. The best one always gains a
// little by leaning toward a weak, slower vibration. At 1.5 that bent five times as many estimates,
// and at 40 more of those that a jolt had bent were left so.
const bent_misfit = 6.0

// Says whether a jolt has bent the drawn wave. Its peaks are the steadier guide when hiss or a
// slower vibration is all that's wrong, so it takes clear evidence to overrule them.
fn is_bent(drawn: Fit, best: Fit, readings: [F64], noise: F64) -> Bool {
  if drawn.wave.is_like(best.wave, within: least_bend) { return false }

  // Hiss that's evenly spread has a third of the square of `noise`.
  hiss = min(best.misfit, noise * noise / 3.0)
  if not ((drawn.misfit - best.misfit) * best.count > chance_gain * hiss) { return false }

  // A clang is left over by both waves, so they're compared without it.
  part = best.window.within(readings)
  step = best.wave.half_period / 4.0
  averages = smoothing.averages(part, step * smoothing.averages_per_period)
  if averages.is_empty() { return drawn.misfit > bent_misfit * best.misfit }
  misfit_of(averages, step, drawn.wave) > bent_misfit * misfit_of(averages, step, best.wave)
}

// The averages are `step` readings apart, so the wave is first put in those steps.
fn misfit_of(averages: [F64], step: F64, wave: Wave) -> F64 {
  all = Window { from: -1.0, to: F64(averages.size), ramp: 1.0 }
  all.fit(averages, Wave { half_period: wave.half_period / step, fade: wave.fade * step }).misfit
}

// Says whether the later half of the readings shows the swing by itself: about where it should be,
// and higher than faint ringing.
fn lasts(swing: Fit, readings: [F64], noise: F64) -> Bool {
  Window { from, to, .. } = swing.window
  half_period = swing.wave.half_period
  window = Window { from: min((from + to) / 2.0, to - 2.0 * half_period), to, ramp: half_period }
  later = window.fit(readings, swing.wave)

  (middle, next) = ((window.from + to) / 2.0, (window.from + to + half_period) / 2.0)
  error = (later.at(middle) - swing.at(middle)).hypot(later.at(next) - swing.at(next))
  error < swing.height_at(middle) / 2.0 and later.height_at(middle) > least_height(swing, noise)
}

// A wave that fades no faster than this can't have borrowed its height from a jolt, so its period
// is the ringing's own. It only has to be over faint ringing by enough to allow for what's on top.
const steady_decay = 0.3
const steady_margin = 1.5

// How high the swing has to be, to show that it isn't faint ringing, which is as high as `noise`.
fn least_height(swing: Fit, noise: F64) -> F64 {
  // With nothing but noise on top, nothing else can have lifted its peaks.
  if swing.misfit <= noise_misfit(noise) { return noise }
  if swing.wave.decay() <= steady_decay { steady_margin * noise } else { clear_height(noise) }
}
