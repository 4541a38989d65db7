# Notes

## Open questions
None.

## Rules that must always hold
1. A move ends at exactly the position that I asked for.
2. The machine is never sent outside the range of my commands and the position that it started from.
3. One shaper is used for the whole of a move, whichever swing is learned or forgotten meanwhile.
4. Ringing too faint to tell from noise never alters the estimates, whatever jolt or clang is on
   top of it, or both together, and however loud the other swing is. The one exception is under
   "Faint ringing" below.
5. Once the swing is known, a shaped move leaves next to no ringing, and shaping never adds to it,
   apart from what rounding to whole positions does.
6. When the estimates disagree, I get a longer shaper that forgives the difference.
7. When I've given a range of expected periods, no readings ever teach a swing a period outside its
   own range.
8. Learning or supplying an estimate for one swing, or forgetting that swing, never changes the
   other's estimates.
9. A forgotten estimate never comes back, and has no part in any shaper that's chosen later.

## Other rules
- **The readings that count.** An estimate comes from at most eight and a half periods, starting a
  quarter of a period before the first of its peaks. The readings may begin at rest, or still
  settling.
- **Faint ringing** is ringing that's no larger than `noise`. With the noise on top, it spans at
  most four times as much. When something else widens that span, a swing's own height has to be:
  - over `noise` in the later half of its periods. With more than noise on top of it, that's 1.5
    times `noise`, or 2.5 times if its decay is over 0.3. Otherwise it's irregular.
  - over twice `noise` halfway through its periods, if it's found in the averages for one range.
  - over 2.5 times `noise` there with a fast range, after any averaging, and up to a third more if
    it fits loosely. So a lone swing of 2 to 2.5 times `noise`, which is learned with one range, is
    `:too_few_peaks` with two.

  That leaves one exception to rule 4. With no fast range, a clang can lift readings that are only
  just too faint: ringing of 1.9 times `noise` under a steady clang of 0.5, or ringing as large as
  `noise` if the noise keeps time with it. The period that's learned is the ringing's own.
- **A free swing.** A swing is irregular if any of these is so:
  - It grows by over half during its periods. One that grows less has no decay, since noise can do
    that.
  - It explains less than three quarters of those readings' variance. The fewer the readings, the
    more it has to explain.
  - The later half of its periods doesn't show it by itself, within half its height of where it
    should be.
  - Anywhere in the readings, the level that it swings about goes out and back by over half of the
    swing's span. Or that level strays from its usual place by over 0.7 of the swing's height, and
    anywhere turns back by over a quarter of that height. A drift one way, or a stray reading,
    doesn't count.
- **Passing over a jolt.** A swing is measured again from later on, and that's the estimate if it's
  clearly the better:
  - from up to a period in, if it then leaves under a third as much of the variance unexplained,
    and under a twelfth of it.
  - from its first peak, and never from the first quarter of a period, if that's over 1.5% or a
    decay of 0.25 from what the peaks give, and leaves under a sixth as much unexplained once a
    clang is averaged out.
  - for the fast one of two swings, from a quarter of the slow period in, if that differs by over
    1% or a decay of 0.25 and fits better, or if there's no other.
- **A swing that starts later** isn't learned if it stands out only after a period or more of
  smaller, clear ringing, or if the first two periods of any other ringing are there without it, in
  the readings as they came. If that ringing is within 1.5 times its period, fits to within `noise`,
  and is over 2% or a decay of 0.25 from it, the estimate comes from those two periods alone, or
  there's none. That goes for a load whose period changes that much as it settles, too.
- **With a range,** readings that would teach nothing within it get a second look, with what's much
  faster than the range averaged out. The rules above then apply to the averages, which leave out
  four tenths of the shortest period at each end. If they teach nothing either, the outcome is the
  first look's, or `:out_of_range` if that found a swing outside the range.
- **With a fast range,** two swings are looked for first. The rules above apply to each once the
  other has been taken out. The fast one comes from the slow one's first four periods, and has to
  begin within the first one and a half. If that teaches nothing, each range is searched by itself.
  Either way, both swings are taught only if the slow period is at least 1.5 times the fast one.
  Otherwise they could be one vibration, and only the slow swing is taught.
- **When no shaper serves all the estimates,** the newest wins at once, with no wait for a second
  that agrees. So a new load costs one swinging move, and so does one wrong estimate. A long shaper
  that leaves the load quiet stays in use, since quiet moves push no estimate out.
- `shape` during a streamed move adds its commands to that move, and finishes it.
- `finish` with no move under way returns no commands.
