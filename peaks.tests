fn places(readings: [Int], min_swing: F64) -> List<Size> {
  find(readings.map(reading => F64(reading)), min_swing).map(peak => peak.at)
}

test "crests and troughs are found in turn" {
  peaks = find([0.0, 4.0, 0.0, -4.0, 0.0, 3.0, 0.0], 1.0)
  expect peaks.map(peak => (peak.at, peak.side)) == [(1, :crest), (3, :trough), (5, :crest)]
  expect mean_gap(peaks) == 2.0
}

test "the ends of the readings aren't peaks" {
  expect places([9, 0, -9, 0, 9], 1.0) == [2]
  expect places([1, 2, 3, 4], 0.5) == []
  expect places([], 1.0) == []
}

test "a ripple no larger than the least swing isn't a peak" {
  expect places([0, 9, 7, 10, 0, -9, -7, -10, 0], 2.0) == [3, 7]
}

test "a ripple before the first swing isn't a peak" {
  expect places([0, 2, 0, 9, 0, -9, 0], 2.0) == [3, 5]
  expect places([0, -2, 0, -9, 0, 9, 0], 2.0) == [3, 5]
}

test "a flat top is one peak" { expect places([0, 5, 5, 5, 0], 0.0) == [1] }

test "the peaks end where a swing is missed" {
  expect places([0, 9, 0, -9, 0, 9, 0, -1, 0, 1, 0, -9, 0, 9, 0], 3.0) == [1, 3, 5]
}

test "a gap can be from half to twice the usual one" {
  before = [Peak { at: 10, side: :crest }, Peak { at: 20, side: :trough }]
  expect [24, 25, 40, 41].map(at => keeps_time(before, Peak { at, side: :crest }))
    == [false, true, true, false]
}

test "long ringing gives only its first eight periods" {
  expect places(List.filled_by(1000, i => i % 2), 0.5) == List.filled_by(17, i => i + 1)
}

test "successive peaks are on opposite sides, more than the least swing apart" (
  levels: List<i8>,
  min_swing: u8,
) {
  readings = levels.map(level => F64(level))
  peaks = find(readings, F64(min_swing))
  for i in 1..peaks.size {
    (before, after) = (peaks[i - 1], peaks[i])
    expect before.at < after.at and before.side != after.side
    expect (readings[after.at] - readings[before.at]) * after.side.sign > F64(min_swing)
  }
}
