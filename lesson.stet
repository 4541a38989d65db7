// What one set of readings can teach, and the reasons why it may not.
import ./estimate { Estimate }
import ./sensor { Sensor }

pub type Outcome =
  | learned(Estimate)
  | too_faint      // The readings could be noise alone.
  | too_few_peaks  // The readings end, or the ringing dies, before four clear peaks.
  | irregular      // There are peaks, but not those of one swing that's been left to itself.
  | out_of_range   // The period isn't an expected one, or isn't a Period at all.

// The outcome is `:learned` if either swing was taught, and holds the slow one if both were. With
// no fast range, the only swing is the slow one.
pub data Lesson { outcome: Outcome, slow: Estimate? = none, fast: Estimate? = none }

// The reading at this index is infinite or NaN.
pub data NotFinite { index: Size }

NotFinite is Shown {
  fn text(self) -> Text { "reading {@index} isn't a finite number" }
}

pub spec fn Lesson.is_consistent(self) -> Bool {
  match @outcome {
    :learned(swing) => identical(some(swing), if @slow is none { @fast } else { @slow })
    else => @slow is none and @fast is none
  }
}

// Says that each swing that was taught is within its own range.
pub spec fn Lesson.is_within(self, sensor: Sensor) -> Bool {
  (if @slow is some(swing) and sensor.expected_periods is some(range) {
    range.shortest <= swing.period <= range.longest
  })
    and (if @fast is some(swing) {
      sensor.fast_periods is some(range) and range.shortest <= swing.period <= range.longest
    })
}
