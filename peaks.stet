// Finds the successive peaks, both crests and troughs, in readings of a swing.

// The first swings are the largest, so they say the most. Eight periods give a close estimate, and
// over many more a real load's period drifts as its swing shrinks.
const most_peaks = 17

pub table Side | sign: F64 {
  crest        | 1.0
  trough       | -1.0
}

pub data Peak { at: Size, side: Side }

// Returns the first peaks, for as long as they're evenly spaced. Crests and troughs take turns, and
// the readings move by more than `min_swing` on both sides of each, so a smaller ripple isn't one.
pub fn find(readings: [F64], min_swing: F64) -> List<Peak> {
  claim every peak in result { result[0].at <= peak.at <= result[result.size - 1].at }
  claim every peak in result { peak.at < readings.size }

  var peaks = List<Peak>()
  var candidate = end_of_first_swing(readings, min_swing) else return peaks
  for at in candidate.at..readings.size {
    invariant candidate.at <= at and candidate.at < readings.size
    invariant every peak in peaks { peak.at <= candidate.at }

    beyond = (readings[at] - readings[candidate.at]) * candidate.side.sign
    if beyond > 0.0 {
      candidate.at = at
    } else if -beyond > min_swing {
      if not keeps_time(peaks, candidate) { break }
      peaks.push(candidate)
      if peaks.size == most_peaks { break }
      candidate = Peak { at, side: if candidate.side == :crest { :trough } else { :crest } }
    }
  }

  peaks
}

// The mean number of readings from one peak to the next, if there are two or more.
pub fn mean_gap(peaks: [Peak]) -> F64? {
  [first, .., last] = peaks else return none
  F64(last.at - first.at) / F64(peaks.size - 1)
}

// Where the readings have first moved by more than `min_swing`, and which peak they're heading for.
// Their start isn't a peak, since it may be partway down from one.
fn end_of_first_swing(readings: [F64], min_swing: F64) -> Peak? {
  claim if result is some(peak) { peak.at < readings.size }

  var low = F64.infinity(), high = -F64.infinity()
  for at, reading in readings {
    if reading - low > min_swing { return Peak { at, side: :crest } }
    if high - reading > min_swing { return Peak { at, side: :trough } }
    low = min(low, reading)
    high = max(high, reading)
  }

  none
}

// Noise can move a peak by a good part of a gap, so this is loose. It's enough to notice a swing
// that was missed, which triples the gap.
fn keeps_time(peaks: [Peak], next: Peak) -> Bool {
  usual = mean_gap(peaks) else return true
  gap = F64(next.at - peaks[peaks.size - 1].at)
  usual / 2.0 <= gap <= usual * 2.0
}
