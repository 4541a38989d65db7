# Reviews

## 2027-01-09, at 433d903
Here ring(P, d, h, φ) is the readings h · e^(−d·t/P) · cos(2π·t/P + φ), for t = 0 to 1,199, with φ = 0 if it's left out. The axis is new, with the default tolerance and memory, a noise of 0.01 and one reading to a tick. "Two ranges" are 80 to 400 and 30 to 60. What a move "leaves" is the next shaper's `residual` for the true swing.

### What was tried
All of it went through the public calls, from a caller that isn't committed.
- Nearly 400,000 sets of readings built from known swings: one or two, with no range, one or two, at the edges of each limit, under clangs and hiss, rounded, faint, heavily damped, and up to 400 times apart. Bugs 1 to 3 came from these. Apart from the first gap below, no faint swing was seen to be learned, and no lone swing taught two.
- 3,000 runs of supplying, forgetting and shaping, with tied and extreme estimates and positions up to the limits of an Int. They matched a separate model of the shaped commands, met the tolerance, and had the shapers of new axes that were given only the kept estimates.
- Up to a million readings, and a memory of 4,000. Nothing panicked, and only the last gap below was slow.

### Bugs, worst first
**1. A weaker, slower vibration is learned in place of the highest one.**
- Input: ring(100, 0.5, 1) + ring(300, 0.05, 0.4), or ring(100, 1, 1) + ring(380, 0.05, 0.1), where the first is ten times as high.
- Right answer: a period of about 100, or at worst nothing learned. README.md says that the swing is "the one that's highest when the readings begin, even if that's a brief, loud clang", and NOTES.md that "of two swings within one range, it's the highest that's learned". It's no jolt, since it stays the higher for about two of its periods.
- What it did: it learned 299.6 and 381.2, with no range, with 80 to 400, and with two ranges. The next move leaves 25% and 56% of the highest swing. With a range of 80 to 200, which holds only the highest swing, both are `:out_of_range`, though each swing is learned there when it's alone.
- A range can make it worse. ring(100, 1, 1) + ring(250, 0.05, 0.3) is `:irregular` with none, but teaches 249.8 with 80 to 400, which leaves 51%.

**2. A weaker, much faster vibration is learned in place of the swing.**
- Input, with no range: ring(200, 1, 1, 3π/2) + ring(10, 0, 0.5), or ring(200, 2, 1, 3π/2) + ring(10, 0, 0.4). The swing starts from its middle, and its first crest is 0.79 or 0.64.
- Right answer: a period of about 200, or nothing learned, as at most other phases. The swing is the higher, and README.md says that "a weaker, much faster vibration on top … isn't learned in place of the swing".
- What it did: it learned 10.0, and the next move leaves 98% or 96% of the sway.

**3. Of two clear swings within every limit, the slow one is sometimes missed.**
- Input, with two ranges: ring(110, 0.5, 1, 4.1) + ring(55, 0.3, 6, 4.3), or ring(115, 0.4, 1, 4.8) + ring(55, 0.3, 10, 4.8).
- Right answer: both are learned, within 2%, as README.md's "Two swings" promises. They are if the first input's 4.1 is made 4.0.
- What it did: it taught only the fast swing (54.8), and the next move leaves 66% or 70% of the slow one. A `noise` of 0 doesn't help the first. It's rare: 57 of 150,000 draws in which the fast swing was 5 to 10 times as high and about twice as fast.

### Gaps for the owner to decide
README.md or NOTES.md names each of these but the last, so they aren't counted as bugs. Each was tried, and could hurt a user.
- **A clang lets faint ringing in, unless there's a fast range.** With a `noise` of 1, take ring(40, 0, 1), and add 1 to each positive reading and −1 to each negative one. That's `:too_faint`, but with ring(8, 1.1, 14.2) on top it teaches 40.0. NOTES.md allows this, yet its rule 4 and SPEC.md say "never". The period is the ringing's own.
- **A paused move keeps a forgotten shaper.** Supply 140, push 1000 for 200 ticks, forget both swings, supply 300, and push 0. The old shaper is still used, and leaves 74% of the new load's sway. A caller that streams and never calls `finish` gets no sign of that.
- **One wrong estimate overrides five good ones.** After five of 200, with no range, a motor's ring(25, 0, 0.1) is learned, and the next move leaves 94% of the sway.
- **Two similar vibrations are learned as one.** ring(100, 0.05, 1) + ring(120, 0.05, 0.9) teaches 107.4, which leaves 16% and 20%.
- **A weak second vibration bends an estimate past the tolerance.** ring(100, 0.5, 1) + ring(250, 0.05, 0.3) teaches a decay of 0.05 for 0.5, which leaves 10%. NOTES.md only says how far a clang bends the period.
- **Clipping teaches a swing that isn't there.** With two ranges, ring(150, 0.05, 1) clipped at ±0.7 also teaches a fast swing of 50, and each move gains 26 ticks.
- **A stray reading or a drift loses the lesson.** ring(200, 0.05, 1) teaches nothing if reading 300 is 5, or if t/300 is added. The outcome does say so.
- **A bad number panics in the caller,** as a stored estimate with a period of 2 does.
- **A very wide fast range is slow on readings that teach nothing.** 300,000 drifting readings took 23 s with a fast range of 25 to 10,000, and 2 s with 2,500 to 10,000. A million readings of a growing swing took 5 minutes with 3 to 100,000, and 11 s with a narrow range.
