# Reviews

## 2027-01-09, at 433d903
Here ring(P, d, h, φ) is the readings h · e^(−d·t/P) · cos(2π·t/P + φ), for t = 0 to 1,199, with φ = 0 if it's left out. The axis is new, with the default tolerance and memory, a noise of 0.01 and one reading to a tick. "Two ranges" are 80 to 400 and 30 to 60. What a move "leaves" is the next shaper's `residual` for the true swing.

### What was tried
All of it went through the public calls, from a caller that isn't committed.
- Nearly 400,000 sets of readings built from known swings: one or two, with no range, one or two, at the edges of each limit, under clangs and hiss, rounded, faint, heavily damped, and up to 400 times apart. Bugs 1 to 3 came from these. Apart from the first gap below, no faint swing was seen to be learned, and no lone swing taught two.
- 3,000 runs of supplying, forgetting and shaping, with tied and extreme estimates and positions up to the limits of an Int. They matched a separate model of the shaped commands, met the tolerance, and had the shapers of new axes that were given only the kept estimates.
- Up to a million readings, and a memory of 4,000. Nothing panicked, and only the last gap below was slow.

### Bugs, worst first
**1. A weaker, slower vibration is learned in place of the highest one.**
- Input: ring(100, 0.5, 1) + ring(300, 0.05, 0.4), or ring(100, 1, 1) + ring(380, 0.05, 0.1), where the first is ten times as high.
- Right answer: a period of about 100, or at worst nothing learned. README.md says that the swing is "the one that's highest when the readings begin, even if that's a brief, loud clang", and NOTES.md that "of two swings within one range, it's the highest that's learned". It's no jolt, since it stays the higher for about two of its periods.
- What it did: it learned 299.6 and 381.2, with no range, with 80 to 400, and with two ranges. The next move leaves 25% and 56% of the highest swing. With a range of 80 to 200, which holds only the highest swing, both are `:out_of_range`, though each swing is learned there when it's alone.
- A range can make it worse. ring(100, 1, 1) + ring(250, 0.05, 0.3) is `:irregular` with none, but teaches 249.8 with 80 to 400, which leaves 51%.

**2. A weaker, much faster vibration is learned in place of the swing.**
- Input, with no range: ring(200, 1, 1, 3π/2) + ring(10, 0, 0.5), or ring(200, 2, 1, 3π/2) + ring(10, 0, 0.4). The swing starts from its middle, and its first crest is 0.79 or 0.64.
- Right answer: a period of about 200, or nothing learned, as at most other phases. The swing is the higher, and README.md says that "a weaker, much faster vibration on top … isn't learned in place of the swing".
- What it did: it learned 10.0, and the next move leaves 98% or 96% of the sway.

**3. Of two clear swings within every limit, the slow one is sometimes missed.**
- Input, with two ranges: ring(110, 0.5, 1, 4.1) + ring(55, 0.3, 6, 4.3), or ring(115, 0.4, 1, 4.8) + ring(55, 0.3, 10, 4.8).
- Right answer: both are learned, within 2%, as README.md's "Two swings" promises. They are if the first input's 4.1 is made 4.0.
- What it did: it taught only the fast swing (54.8), and the next move leaves 66% or 70% of the slow one. A `noise` of 0 doesn't help the first. It's rare: 57 of 150,000 draws in which the fast swing was 5 to 10 times as high and about twice as fast.

### Gaps for the owner to decide
README.md or NOTES.md names each of these but the last, so they aren't counted as bugs. Each was tried, and could hurt a user.
- **A clang lets faint ringing in, unless there's a fast range.** With a `noise` of 1, take ring(40, 0, 1), and add 1 to each positive reading and −1 to each negative one. That's `:too_faint`, but with ring(8, 1.1, 14.2) on top it teaches 40.0. NOTES.md allows this, yet its rule 4 and SPEC.md say "never". The period is the ringing's own.
- **A paused move keeps a forgotten shaper.** Supply 140, push 1000 for 200 ticks, forget both swings, supply 300, and push 0. The old shaper is still used, and leaves 74% of the new load's sway. A caller that streams and never calls `finish` gets no sign of that.
- **One wrong estimate overrides five good ones.** After five of 200, with no range, a motor's ring(25, 0, 0.1) is learned, and the next move leaves 94% of the sway.
- **Two similar vibrations are learned as one.** ring(100, 0.05, 1) + ring(120, 0.05, 0.9) teaches 107.4, which leaves 16% and 20%.
- **A weak second vibration bends an estimate past the tolerance.** ring(100, 0.5, 1) + ring(250, 0.05, 0.3) teaches a decay of 0.05 for 0.5, which leaves 10%. NOTES.md only says how far a clang bends the period.
- **Clipping teaches a swing that isn't there.** With two ranges, ring(150, 0.05, 1) clipped at ±0.7 also teaches a fast swing of 50, and each move gains 26 ticks.
- **A stray reading or a drift loses the lesson.** ring(200, 0.05, 1) teaches nothing if reading 300 is 5, or if t/300 is added. The outcome does say so.
- **A bad number panics in the caller,** as a stored estimate with a period of 2 does.
- **A very wide fast range is slow on readings that teach nothing.** 300,000 drifting readings took 23 s with a fast range of 25 to 10,000, and 2 s with 2,500 to 10,000. A million readings of a growing swing took 5 minutes with 3 to 100,000, and 11 s with a narrow range.

## 2027-01-09, at b724493
This second review looked where the one above didn't, and uses its terms. Its three bugs are still open. Here step(w, h) adds h to the first w readings, and bump(w, h) adds h · sin(π·t/w) to them. Each jolt in the examples is within the first quarter of a period.

### What was tried
All of it went through the public calls, from a caller that isn't committed.
- About 1.5 million sets of readings built from known swings: with jolts of many shapes and lengths, alone or with a clang, hiss or a second swing; with a vibration that starts later; with three swings; beginning at rest or still settling; with a stray reading; with dry friction or a period that changes with height; only two and a half periods long; and at 0.25 to 20 ticks to a reading, with ranges of many widths. All the bugs came from these.
- No bug showed in a lone swing that's read ten or more times a period with nothing but hiss on top, or in 80,000 draws within README.md's limits for a clang or for two swings. There the sensor's rate and the ranges' widths made no difference.
- 5,000 closed loops of eight moves, on a separate model of a load with one swing or two and a sensor that counts in steps. No shaper left over 6% of a swing that had just been learned.
- 12,000 choices of shaper, with periods of 100 ticks or more, decays of up to 5 and any tolerance, against a separate grid of tunings. None was a longer kind than needed, or served too few estimates, by a margin of over 7% of the tolerance.
- README.md's examples and the demo print what it says.

### Bugs, worst first
**1. Under a jolt and a small clang together, faint ringing alters the estimates, even with a fast range.**
- Input: ring(150, 0.05, 0.01, 2.6) + ring(5, 0, 0.1) + step(19, 3), with 80 to 400 or with two ranges. The ringing is as large as `noise`. Or ring(300, 0.05, 0.005, 5.8) + ring(6, 0, 0.02) + step(66, 10), where it's half as large.
- Right answer: nothing learned. SPEC.md says "never", and NOTES.md's rule 4 adds "whatever jolt or clang is on top of it". The ringing alone is `:too_faint`, and nothing is learned if any one of the three parts is left out.
- What it did: it learned a period of 109.2 with a decay of 3.5, and 303.8 with a decay of 2.3. On a new axis, the next move leaves 75% and 49% of the sway. An axis that had the true estimate goes from a `:zv` of 75 ticks to a `:zvdd` of 207, and from 150 ticks to 302. It learns the same with no range.
- This isn't the first gap above, which needs ringing that's only just too faint, has no fast range, and teaches the ringing's own period.
- The fast swing is open to it too. With two ranges, ring(40, 0, 0.01) + ring(6, 0.05, 0.02) + bump(10, 10) teaches 38.6 with a decay of 7.3. And ring(200, 0, 1, 0.7) + ring(35, 0, 0.01, 2.7), with 5 · sin(2π·(t − 2)/43) added for t = 2 to 44, teaches a fast swing of 40.3 with no clang at all. Without its faint part, that teaches only the slow swing.
- It's rare: 561 of 400,000 draws with a jolt of up to half a period, of which 13 had a jolt within the first quarter.

**2. A slower vibration that starts later is learned in place of the swing.**
- Input: ring(100, 0.3, 1), with ring(200, 0, 1.5, 3π/2) added from reading 400 on, its own t counted from there. It's the same with no range, one or two.
- Right answer: a period of about 100, which the first 400 readings teach alone, or nothing learned. NOTES.md says that "a swing isn't learned if it stands out only after a period or more of smaller, clear ringing", and here that lasts for two of the later one's periods. README.md says that "one that starts later isn't learned in place of the swing".
- What it did: it learned 199.8, and the next move leaves 87% of the sway. The like happened in 1,351 of 24,000 draws in which a second vibration began 2.6 to 12 of the swing's periods in.
- Ranges make it worse. ring(100, 0.05, 1), with ring(200, 0.05, 3, 3π/2) from reading 400, is `:irregular` with no range or one, but teaches 200.5 with two, which leaves 97%. ring(100, 0.1, 1), with ring(250, 0.05, 8, 3π/2) from reading 500, is `:irregular` with none, but teaches 250.4 with 80 to 400.

**3. A jolt and a clang together teach a swing that's far from the true one.**
- Input, with a range of 100 to 400: ring(120, 0.1, 1, 5.2) + ring(10, 0.05, 1) + step(24, 5), or ring(160, 0.05, 1, 3.9) + ring(10, 0.05, 1) + step(40, 30).
- Right answer: the swing, or at worst nothing learned. The clang is within README.md's limits, and NOTES.md says that a clang bends the period by up to 3% at such a decay. With 80 to 400, the swing is learned within 0.1% if either the jolt or the clang is left out.
- What it did: it learned 136.7 with a decay of 1.4, and 206.2 with a decay of 2.5. The next move leaves 36% and 64% of the sway. It's the same with no range, 80 to 400, or two. Over 20% was left in 56 of 60,000 draws.

**4. With two swings, a jolt isn't passed over for the fast one.**
- Input, with two ranges: ring(120, 0.3, 1, 4) + ring(50, 0.3, 0.5, 5.3) + step(12, 30), or ring(100, 0.05, 1, 2.9) + ring(45, 0.3, 0.2, 1.6) + step(11, 10). Each jolt is within the first quarter of even the fast period.
- Right answer: both swings, within 2%. They meet all of README.md's limits, and it says that such a jolt "is passed over, if the ringing after it is clean". The fast swing is learned exactly if either the jolt or the slow swing is left out.
- What it did: the first taught a fast swing of 56.8 with a decay of 3.5, and the second taught none. The next move leaves 40% and 80% of the fast swing. A swing was missed in 1.6% of 12,000 draws with such a jolt, and in 28% if the jolt could be anywhere in the first quarter of the slow period.

**5. At four readings a period, clear ringing is sometimes never learned.**
- Input: ring(4, 0, 1, π/4), with evenly spread hiss of ±0.001, a `noise` of 0.001 and ten ticks to a reading.
- Right answer: a period of 40. README.md says that a sensor "down to four readings a period" only needs more periods, and here there are 300.
- What it did: 53 of 300 draws of the hiss were `:too_few_peaks`. With a decay of 0.02 and hiss and `noise` of 0.1, about 29% taught nothing, whether there were 120 readings or 12,000. It's minor, since it needs almost exactly four readings a period and one of a few phases, and the outcome says so.

### Gaps for the owner to decide
README.md and NOTES.md allow these readings, and don't say how far they can bend an estimate. Each is `:learned`, with no range, and leaves more than the tolerance.
- **Readings that begin at rest.** 100 readings of 0 and then ring(100, 0.5, 1, 0.6), as an accelerometer might give, teach 94.3 with a decay of 0.11, which leaves 11%.
- **A sensor that's still settling.** ring(100, 0.5, 1, 3.8) + 8 · e^(−t/30) teaches 96.3, which leaves 6.5%.
- **A stray reading.** README.md says only that one can lose the lesson. Adding 2 to reading 360 of ring(100, 1, 1, 5.4) teaches a decay of 1.5, which leaves 9%.

### Since then
The first review's bugs 2 and 3, and this one's bugs 1 to 4, have been mended. For the first review's bug 1, this one's bug 5 and the gaps, the owner asked for no change, and README.md gives the limits.
