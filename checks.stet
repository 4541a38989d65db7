// Decides whether some peaks are those of one swing that has been left to itself. Time is counted
// in readings here, and not in ticks.
import ./jolt
import ./peaks { Peak }
import ./span { span_of }
import ./wave { Wave }
import ./window { Fit }

// With four, the period and the decay are each seen twice: from the crests and from the troughs.
pub const fewest_peaks = 4

// A wave that the readings bear out. Its stretch of them runs to a quarter of a period beyond its
// peaks.
pub data Confirmed {
  fit: Fit,
  unexplained: F64,  // The share of that stretch's variance that it leaves.
  height: F64,       // How high it is halfway through that stretch.
}

// Draws a wave through these peaks, and returns it if the readings bear it out.
pub fn confirmed_wave(readings: [F64], found: [Peak], noise: F64) -> Confirmed? {
  proved require found.size >= fewest_peaks
  proved require every peak in found { found[0].at <= peak.at <= found[found.size - 1].at }
  proved require found[found.size - 1].at < readings.size

  (first, last) = (found[0], found[found.size - 1])
  margin = (last.at - first.at).ceil_div(2 * (found.size - 1))
  from = max(first.at - margin, 0)
  stretch = readings[from..min(last.at + margin + 1, readings.size)]

  drawn = wave.through_peaks(stretch, found.map(peak => Peak { ..peak, at: peak.at - from }))
  overall = drawn.quick_fit(stretch)
  if not overall.is_free_swing() { return none }
  fit = try jolt.borne_out(drawn, readings, first.at, from + stretch.size, noise)
  if rides_on_slower_swing(fit, span_of(stretch), readings) { return none }

  // A jolt can add to the height of the wave that suits the whole stretch.
  middle = F64(stretch.size - 1) / 2.0
  height = min(overall.height_at(middle), fit.height_at(F64(from) + middle))
  Confirmed { fit, unexplained: overall.unexplained, height }
}

// Says whether the wave was missing for a whole period between the first peak that's clear of the
// noise and its own first. The ringing that a move leaves is largest at first, so one that stands
// out only later has been driven, or started by something else. A sensor that's still settling can
// hide the first peaks too, but then the readings are no stiller than the wave.
pub fn starts_late(fitted: Wave, min_swing: F64, lead_in: [F64]) -> Bool {
  whole_periods(fitted, lead_in).any(period => span_of(period) <= min_swing)
}

// Says whether the level that the wave swings about goes out and back, by over half of the wave's
// own span. Near the top of a slow swing, a ripple on it fits a wave well, so it takes all the
// readings to show this. A drift only goes one way, and doesn't count.
fn rides_on_slower_swing(swing: Fit, own_span: F64, readings: [F64]) -> Bool {
  levels = whole_periods(swing.wave, readings).map(period => level(period))
  if not peaks.find(levels, own_span / 2.0).is_empty() { return true }

  // A slower swing that dies quickly comes only a little of the way back. If it starts twice as
  // high as the wave, it still takes the level about as far from its rest as the wave is high.
  height = swing.height_at(swing.window.from + swing.wave.half_period / 2.0)
  if peaks.find(levels, height / 4.0).is_empty() { return false }
  rest = level(levels)
  levels.any(one => (one - rest).abs() > 0.7 * height)
}

fn whole_periods(fitted: Wave, readings: [F64]) -> List<[F64]> {
  size = (2.0 * fitted.half_period).round().to_int(low: 1) else return []
  readings.chunks(size).filter(period => period.size == size)
}

// The mean of the middle half of the readings, which a stray one doesn't move.
fn level(readings: [F64]) -> F64 {
  quarter = readings.size / 4
  middle = readings.sorted_by(reading => reading)[quarter..readings.size - quarter]
  middle.sum() / F64(middle.size)
}
