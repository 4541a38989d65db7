// Averages fast vibrations out of the readings, and keeps a slower swing. Time is counted in
// readings here, and not in ticks.
//
// An average of a dying wave is a wave with the same period and decay, so the swing is only made a
// little lower: by a fifth at the shortest period that's kept, and by less at longer ones.

// How many averages are taken in the shortest period. With fewer, a vibration that's only partly
// averaged out could pass for one that's slow enough to keep. With more, they overlap so much that
// hiss fits a wave: at 6 it did once in 100,000 tries, at 8 fifteen times, and at 10 178 times.
pub const averages_per_period = 6.0

// The most that's left of a steady vibration whose period is a fifth of the shortest, or less.
pub const leak = 5.0e-5

// How long an average is, in shortest periods, and how steeply its weights fall toward its ends.
// The leak needs both. A longer one would leave too little of four periods to find a swing in.
const length = 0.8
const steepness = 12.0

// Returns evenly spaced averages, each over readings that are all there. There are none if they'd
// have to come closer together than the readings do.
pub fn averages(readings: [F64], shortest: F64) -> List<F64> {
  width = length * shortest
  step = shortest / averages_per_period
  if step < 1.0 { return [] }

  count = ((F64(readings.size - 1) - width) / step + 1.0).to_int(0, readings.size) else return []
  List.filled_by(count, at => average(readings, F64(at) * step, width))
}

// No weight is negative, so the averages span no more than the readings, and what's faint stays so.
fn average(readings: [F64], from: F64, width: F64) -> F64 {
  first = from.ceil().to_int_clamped(0, readings.size)
  end = (from + width + 1.0).to_int_clamped(0, readings.size)

  var sum = 0.0, total = 0.0
  for at in first..end {
    // This runs from -1 to 1. Dividing by the width keeps the largest readings from overflowing.
    offset = 2.0 * (F64(at) - from) / width - 1.0
    weight = (steepness * (max(1.0 - offset * offset, 0.0).sqrt() - 1.0)).exp() / width
    sum += weight * readings[at]
    total += weight
  }

  sum / total
}
