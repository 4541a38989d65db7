// What's known about how a load swings. Time is counted in ticks, and a tick is the time from one
// command to the next.
import math { tau }

// A time in ticks that needn't be a Period.
pub type Ticks = F64

// Commands can't cancel a swing that takes two ticks or fewer. The upper limit keeps one swing's
// longest shaper, of a period and a half, within the 2^48 commands that a list can hold.
pub type Period = F64 where 2.0 < it <= 1.0e14

// It includes both ends.
pub data PeriodRange { shortest: Period, longest: Period } where shortest <= longest

pub fn PeriodRange.has(self, period: Period) -> Bool { @shortest <= period <= @longest }

// The logarithmic decrement: each peak is e^-decay times as high as the one a period before it.
pub type Decay = F64 where 0.0 <= it <= F64.max_value()

// Two periods are apart if one is this many times the other. Any closer, and they could be one
// vibration measured twice, or one could be what's left of the other.
pub const ratio_apart = 1.5

// Two decays are alike if they differ by no more than this. The shortest shaper for one then leaves
// about 6% of the other's ringing, which is close to the default tolerance.
pub const alike_decays = 0.25

pub data Estimate { period: Period, decay: Decay }

// In radians per tick.
pub fn Estimate.frequency(self) -> F64 { tau / @period }

// The share of the swing that's left after some ticks.
pub fn Estimate.left_after(self, ticks: F64) -> F64 { (-@decay * (ticks / @period)).exp() }
