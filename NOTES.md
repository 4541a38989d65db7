# Notes

## Open questions
None.

## Rules that must always hold
1. A move ends at exactly the position that I asked for.
2. The machine is never sent outside the range of my commands and the position that it started from.
3. One shaper is used for the whole of a move, whichever swing is learned or forgotten meanwhile.
4. Ringing too faint to tell from noise never alters the estimates, whatever jolt or clang is on
   top of it, or both together, and however loud the other swing is. The one exception, for ringing
   that's only just too faint, is given below.
5. Once the swing is known, a shaped move leaves next to no ringing, and shaping never adds to it,
   apart from what rounding to whole positions does.
6. When the estimates disagree, I get a longer shaper that forgives the difference.
7. When I've given a range of expected periods, no readings ever teach a swing a period outside its
   own range.
8. Learning or supplying an estimate for one swing, or forgetting that swing, never changes the
   other's estimates.
9. A forgotten estimate never comes back, and has no part in any shaper that's chosen later.

## Other rules
- Ringing is too faint to tell from noise if it's no larger than `noise`. With the noise on top,
  that spans at most four times as much, which is where the limit for `:too_faint` comes from.
- With no fast range, a clang can lift readings that are only just too faint, as noise can. Ringing
  of 1.9 times `noise` is `:too_faint` alone, but is learned with a steady clang of 0.5 on top. The
  same goes for ringing as large as `noise`, if the noise keeps time with it. The period is then the
  ringing's own.
- With a fast range, a clang can't lift them, since a weak swing would lift a faint one in the same
  way. Every swing that's fitted has to be over 2.5 times `noise`, halfway through its periods and
  after any averaging, and up to a third more if it fits loosely. A lone swing of 2 to 2.5 times
  `noise`, which is learned with one range, is then `:too_few_peaks`.
- A range doesn't improve an estimate that's already within it. So a weak clang can bend an estimate
  as it does with no range: by up to 3% of the period at a decay of up to 1, and by 9% at up to 2,
  and its shaper leaves at most 10% of the ringing. Under a louder clang, the estimate is within
  about 1%. With a fast range, that goes for a swing that's found alone, which a weak clang and a
  swing too weak to learn can bend by nearly 5%.
- When no shaper serves all the estimates, the newest wins at once, with no wait for a second that
  agrees. So a new load costs one swinging move, and so does one wrong estimate.
- An estimate comes from at most eight and a half periods of the readings, starting a quarter of a
  period before the first of its peaks. The readings may begin at rest, or still settling. But a
  swing isn't learned if it stands out only after a period or more of smaller, clear ringing.
- A swing that grows by up to half over those periods counts as one with no decay, since noise can
  do that. One that grows more is irregular.
- A swing that explains less than three quarters of those readings' variance is irregular. The
  fewer the readings, the more it has to explain.
- To get past a jolt, up to a period of the first readings is left out, if the swing then leaves
  under a third as much of the variance unexplained, and under a twelfth of it.
- Each swing is also fitted from its first peak on, and never from the first quarter of a period.
  That fit is the estimate if it's over 1.5% or a decay of 0.25 from the one that the peaks give,
  and leaves under a sixth as much unexplained once a clang is averaged out.
- A swing has to show by itself in the later half of its periods, within half its height of where
  it should be. It has to be higher than `noise` there. If there's more than noise on top of it, it
  has to be 1.5 times as high, or 2.5 times if its decay is over 0.3. Otherwise it's irregular.
- A swing is irregular if, anywhere in the readings, the level that it swings about goes out and
  back by over half of the swing's span. It's also irregular if that level strays from its usual
  place by over 0.7 of the swing's height, and anywhere turns back by over a quarter of that height.
  A drift one way, or a stray reading, doesn't count.
- A swing is checked against the first two periods of any other ringing, in the readings as they
  came. If that ringing is there without it, the swing isn't learned. If that ringing is within
  1.5 times its period, fits to within `noise`, and is over 2% or a decay of 0.25 from it, the
  estimate comes from those two periods alone, or there's none. That goes for a load whose period
  changes that much as it settles, too.
- With a range, readings that would teach nothing within it get a second look, with what's much
  faster than the range averaged out. The rules above then apply to the averages, which leave out
  four tenths of the shortest period at each end. The swing that's fitted to them also has to be
  over twice `noise`, halfway through its periods. If they teach nothing either, the outcome is the
  first look's, or `:out_of_range` if that found a swing.
- With a fast range, two swings are looked for first. The rules above apply to each once the other
  has been taken out, and the fast one comes from the slow one's first four periods. It has to
  begin within the first one and a half. If that teaches nothing, each range is searched as if it
  were the only one. Readings that begin at rest, or drift, often teach only one swing.
- The fast swing is also measured from a quarter of the slow period on. That's the estimate if the
  two differ by over 1% or a decay of 0.25 and it fits better, or if there's no other.
- One set of readings teaches both swings only if the slow period is at least 1.5 times the fast
  one. Otherwise they could be one vibration, and only the slow swing is taught.
- Of two swings within one range, it's the highest that's learned, unless a weaker, slower one
  outlasts it. That may be learned in its place.
- Estimates are forgotten only when newer ones push them out, or when the axis is told to forget
  their swing. So until then, a long shaper that leaves the load quiet stays in use.
- Forgetting a swing drops all of its estimates at once, and never fails. It's then shaped, learned
  and supplied as on a new axis. A move that's under way keeps its shaper until it's finished, even
  if its commands have come to rest.
- A shaped command that's exactly halfway between two whole numbers is rounded up.
- `shape` during a streamed move adds its commands to that move, and finishes it.
- `finish` with no move under way returns no commands.
