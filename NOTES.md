# Notes

## Open questions
- **Does "the range of the original commands" include where the move starts?** Taken as yes. A move
  from 0 with the one command 100 has to pass through the positions between, or it can't be split.
- **What ends a move?** The caller says so. A command that holds still might be a pause, or a slow
  move between two whole numbers, and guessing wrong would change the shaper partway through.
- **How faint is "too faint to tell from noise"?** The caller says how far a reading can be off.
  Ringing no larger than that, with the noise on top, spans at most four times as much, so
  readings that span no more than that are too faint.
- **Which of two vibrations is "the" swing?** Taken as the one that's highest when the readings
  begin. So a frame's clang that's 15 times as high, and rings for a few of its own periods, can be
  learned in place of a sway that lasts far longer, and the sway is then left uncancelled. An
  accelerometer makes that likely. Preferring the one that lasts would instead shape a printer for
  its table's wobble. A range of expected periods in `Sensor` would settle it.
- **Should one estimate be able to overrule the rest?** Taken as yes: when no shaper serves them
  all, the newest wins, so a new load costs one swinging move. But so does one wrong estimate, as
  from a motor's steady hum. Waiting for a second that agrees would cost a new load two moves.

## Rules that must always hold
1. A move ends at exactly the position that I asked for.
2. The machine is never sent outside the range of my commands and the position that it started from.
3. One shaper is used for the whole of a move, whatever is learned meanwhile.
4. Ringing too faint to tell from noise never alters the estimates.
5. Once the swing is known, a shaped move leaves next to no ringing, and shaping never adds to it,
   apart from what rounding to whole positions does.
6. When the estimates disagree, I get a longer shaper that forgives the difference.

## Other rules
- An estimate comes from at most eight and a half periods of the readings, starting a quarter of a
  period before the first of its peaks. The readings may begin at rest, or still settling. But a
  swing isn't learned if it stands out only after a period or more of smaller, clear ringing.
- A swing that grows by up to half over those periods counts as one with no decay, since noise can
  do that. One that grows more is irregular.
- A swing that explains less than three quarters of those readings' variance is irregular. The
  fewer the readings, the more it has to explain.
- To get past a jolt, up to a period of the first readings is left out, if the swing then leaves
  under a third as much of the variance unexplained, and under a twelfth of it.
- A swing is irregular if, anywhere in the readings, the level that it swings about goes out and
  back by over half of the swing's span. A drift one way, or a stray reading, doesn't count.
- Estimates are forgotten only when newer ones push them out. So if a long shaper leaves the load
  quiet, it stays in use. A new `Axis` starts afresh.
- A shaped command that's exactly halfway between two whole numbers is rounded up.
- `shape` during a streamed move adds its commands to that move, and finishes it.
- `finish` with no move under way returns no commands.
