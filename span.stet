// How far some readings range, and how to scale them so that any unit will do.

pub fn extremes(readings: [F64]) -> (F64, F64)? {
  claim if result is some((low, high)) {
    readings.any(reading => identical(reading, low))
      and readings.any(reading => identical(reading, high))
  }

  (try readings.min_by(reading => reading), try readings.max_by(reading => reading))
}

pub fn span_of(readings: [F64]) -> F64 {
  (low, high) = extremes(readings) else return 0.0
  high - low
}

// Brings the readings within -1 to 1, so that no unit can overflow the sums of their squares, and
// says what they were divided by.
pub fn within_one(readings: [F64]) -> (List<F64>, F64) {
  (low, high) = extremes(readings) else return ([], 1.0)
  middle = low / 2.0 + high / 2.0
  scale = max(high - middle, middle - low)
  (readings.map(reading => (reading - middle) / scale), scale)
}
