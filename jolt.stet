// Checks a wave that was drawn through some peaks against the readings that no jolt has touched.
// Time is counted in readings here, and not in ticks.
//
// A jolt can have most of the readings' variance, so a wave that dies quickly explains them well,
// whatever comes after it. A clang then hides that the later readings would fit better alone.
import ./wave { Wave }
import ./window { Fit, Window }

// Fits the wave to those readings, or returns none if they show no such swing. Its first peak is at
// `from`, and the readings that it was drawn from end at `to`.
pub fn borne_out(drawn: Wave, readings: [F64], from: Size, to: Size, noise: F64) -> Fit? {
  // A jolt's own peaks may be most of the four, so this goes on for two and a half periods.
  end = min(max(F64(to), 5.0 * drawn.half_period), F64(readings.size))
  window = Window { from: F64(from) - 1.0, to: end, ramp: drawn.half_period }
  swing = window.past_jolt(drawn).fit(readings, drawn)
  if lasts(swing, readings, noise) { swing } else { none }
}

// Says whether the later half of the readings shows the swing by itself: about where it should be,
// and higher than faint ringing.
fn lasts(swing: Fit, readings: [F64], noise: F64) -> Bool {
  Window { from, to, .. } = swing.window
  half_period = swing.wave.half_period
  window = Window { from: min((from + to) / 2.0, to - 2.0 * half_period), to, ramp: half_period }
  later = window.fit(readings, swing.wave)

  (middle, next) = ((window.from + to) / 2.0, (window.from + to + half_period) / 2.0)
  error = (later.at(middle) - swing.at(middle)).hypot(later.at(next) - swing.at(next))
  error < swing.height_at(middle) / 2.0 and later.height_at(middle) > least_height(swing, noise)
}

// Faint ringing is as high as `noise`, and noise that keeps time with it makes it up to 1 + 4/π
// times that.
fn least_height(swing: Fit, noise: F64) -> F64 {
  // With nothing but noise on top, nothing else can have lifted its peaks.
  if swing.misfit <= noise * noise / 2.0 { return noise }

  // A steady wave's height isn't borrowed from a jolt, so the period is the ringing's own.
  if swing.wave.decay() <= 0.3 { 1.5 * noise } else { 2.5 * noise }
}
