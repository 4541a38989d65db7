# wobble
Cranes, printers and containers of liquid keep swaying after they stop. This package learns that *swing* from the ringing left after each move. It then splits later commands into a few delayed and scaled copies, an *input shaper*, whose vibrations cancel. You pass in position commands and a sensor's readings, and it returns the commands to send. It does no input or output of its own.

Add it to a Stet program with `stet add PATH_TO_THIS_FOLDER motion/wobble`.

## Learn a swing and shape a move
Make an `Axis` for each direction of travel. Send every move through its `shape`, and give what the sensor reads afterward to its `observe`.

```stet
import math { tau }
import motion/wobble { Axis, Sensor }

fn main() {
  // The machine is at 0, and its sensor's readings are off by at most 0.5.
  var axis = Axis(0, Sensor { noise: 0.5 })

  // Nothing is known yet, so the first move passes through.
  Console.print("{axis.shape([50, 100])}")

  // These stand in for what the sensor read afterward: a swing that takes 8 ticks.
  readings = List.filled_by(40, tick => 30.0 * (tau * F64(tick) / 8.0).cos())
  if axis.observe(readings) is :learned(swing) {
    Console.print("a period of {swing.period.to_fixed(1)}")
  }

  // Half of the next move is made at once, and the other half follows half a period later.
  Console.print("{axis.shape([300])}")
}
```

It prints:

```text
[50, 100]
a period of 8.0
[200, 200, 200, 200, 300]
```

Commands are whole-number positions, such as motor steps, sent at a steady rate. A *tick* is the time from one to the next, and periods and delays are in ticks. What's learned is an `Estimate`, which has the swing's `period` and its `decay`. The decay is the logarithmic decrement: the log of one peak's height over the next one's.

To get readings that teach the swing, do these things:
1. Set `noise` to the most that a reading strays when the machine is at rest, including any hum or slow wander. For Gaussian noise, take three or four standard deviations.
2. Set the sensor's `ticks_per_reading`, if the readings don't come one to a tick.
3. Start the readings once the move's last shaped command has been sent.
4. Take at least two and a half periods, at ten or more readings each. Take four periods if the machine jolts or its frame rings as it stops.
5. Let nothing else move the load meanwhile, since a steady vibration from a motor looks just like a swing with no decay.

The readings can be of position, angle or acceleration, in any unit and with any constant bias. `observe` says what came of them:

| Outcome | Meaning |
|-|-|
| `:learned(estimate)` | The estimate was kept. No other outcome changes anything. |
| `:too_faint` | The readings span no more than four times `noise`. This is what a well-shaped move gives. |
| `:too_few_peaks` | There weren't four evenly spaced crests and troughs that stood clear of the noise. |
| `:irregular` | The peaks weren't those of one free swing. For example, they grew, were a ripple on a slower swing, or started after other ringing. |
| `:out_of_range` | The period was two ticks or fewer, which commands can't cancel, or over 10^14. Or it was outside the sensor's ranges, and no swing was found within them. |

Only one swing is learned, so a vibration at another frequency isn't cancelled. As a rule, it's the one that's highest when the readings begin. If that may be the frame's ringing, give [a range of expected periods](#a-range-of-expected-periods), and if the load has [two swings](#two-swings), give a range for each. The [limits](#limits) say what can go wrong.

## The calls
| Call | What it does |
|-|-|
| `Axis(start, sensor, tolerance: 0.05, memory: 5)` | Makes an axis at rest, which keeps its latest `memory` estimates. |
| `shape(commands)` | Shapes a whole move. The result is longer by up to the shaper's `length`. |
| `push(command)` | Shapes one tick of a move that's being streamed, and begins the move if need be. |
| `finish()` | Ends a streamed move, and returns the commands that are still to be sent. `ticks_to_settle()` says how many that would be. |
| `observe(readings)` | Learns from the vibration after a move, and returns an outcome. It fails with `NotFinite` if a reading is NaN or infinite. |
| `observe_swings(readings)` | Does the same, and also says what each of [two swings](#two-swings) was taught. |
| `remember(Estimate { period, decay })` | Adds an estimate that you already have, as from an earlier run. |
| `forget(swings)` | Drops all the estimates of the `:slow` swing, the `:fast` one or `:both`, as for [a change of load](#a-change-of-load). |
| `estimates`, `fast_estimates`, `is_moving`, `position()`, `target()` | What's been learned, and where the move has got to. |
| `shaper()` | The shaper for the next command: its `kind`, `length` and `impulses`, whose weights add up to `total_weight`. Its `residual(estimate)` predicts the share of the ringing that's left. |

A move lasts until you finish it, even if its commands hold still. What's learned or forgotten meanwhile applies from the next move.

## A range of expected periods
If the frame rings as a move stops, that *clang* can be higher than the swing, and be learned in its place. To prevent that, tell the sensor roughly how your load swings.

```stet
import math { tau }
import motion/wobble { Axis, PeriodRange, Sensor }

fn main() {
  expected_periods = PeriodRange { shortest: 100.0, longest: 400.0 }
  var axis = Axis(0, Sensor { noise: 0.01, expected_periods })

  // The clang is eight times as high as the swing.
  readings = List.filled_by(1200, tick => {
    (tau * F64(tick) / 200.0).cos() + 8.0 * (tau * F64(tick) / 10.0).cos()
  })

  if axis.observe(readings) is :learned(swing) {
    Console.print("a period of {swing.period.round()}")
  }
}
```

```text
a period of 200
```

The range is in ticks, whatever `ticks_per_reading` is, and includes both ends. Each end is a `Period`, and `shortest` is no longer than `longest`. `observe` never learns a period outside it, and never moves an estimate to fit it. So leave a few percent to spare, since a swing that's right at one end may be measured just outside. The range doesn't limit `remember`.

If the highest vibration is within the range, it's learned just as it would be with no range. Otherwise a clear swing within the range is found under the clang, whether that dies away or keeps going, within [some limits](#under-a-clang).

## Two swings
If the load sways on its rope and also rocks under the hook, give the sensor a second range for the faster swing. `expected_periods` is then the slow range.

```stet
import math { tau }
import motion/wobble { Axis, PeriodRange, Sensor }

fn main() {
  var axis = Axis(0, Sensor {
    noise: 0.01,
    expected_periods: PeriodRange { shortest: 80.0, longest: 400.0 },
    fast_periods: PeriodRange { shortest: 30.0, longest: 60.0 },
  })

  readings = List.filled_by(1200, tick => {
    (tau * F64(tick) / 99.0).cos() + 0.3 * (tau * F64(tick) / 45.0).cos()
  })

  lesson = axis.observe_swings(readings)
  if lesson.slow is some(swing) { Console.print("sways every {swing.period.round()}") }
  if lesson.fast is some(swing) { Console.print("rocks every {swing.period.round()}") }

  shaper = axis.shaper()
  Console.print("{shaper.kind.name}, {shaper.fast_kind.name}, {shaper.length}")
}
```

```text
sways every 99
rocks every 45
zv, zv, 73
```

The fast range's `longest` has to be less than the slow range's `shortest`, and there's no fast range without a slow one. As with one range, leave a few percent to spare at the ends of each. Two clear swings are both learned, within [some limits](#with-two-ranges).

| | Slow swing | Fast swing |
|-|-|-|
| Its range | `expected_periods` | `fast_periods` |
| What `observe_swings` taught it, if anything | `slow` | `fast` |
| Its latest `memory` estimates | `estimates` | `fast_estimates` |
| Its kind, in `shaper()` | `kind` | `fast_kind` |
| What `remember` gives it | any other period | a period up to the fast range's `longest` |

One set of readings teaches each swing at most one estimate, within its own range. What `observe_swings` returns also has the `outcome` that `observe` would. That's `:learned` if either swing was taught, and holds the slow one if both were. A lone swing that's outside both ranges, or between them, is `:out_of_range`.

Each swing gets the kind and tuning that its own estimates would get alone, and one with no estimates is `:unshaped` and adds nothing. A move goes through both as one shaper: each copy that one makes is delayed and scaled by each copy that the other makes, and each command is rounded once. The `length`, `impulses` and `residual` of `shaper()` are the whole's. Its length is the sum of the two, and it leaves no more of a swing than that swing's own shaper would, give or take a millionth.

## A change of load
When you know that the load has changed, forget the last one, and then supply what's known of the new one. Otherwise the old estimates disagree with the new, and the shaper is longer than it needs to be.

```stet
import motion/wobble { Axis, Estimate, Sensor }

fn main() {
  var axis = Axis(0, Sensor { noise: 0.01 })
  axis.remember(Estimate { period: 140.0, decay: 0.0 })
  _ = axis.shape([1000])

  // The hoist puts that load down, and picks up one that sways every 300 ticks.
  axis.forget(:both)
  axis.remember(Estimate { period: 300.0, decay: 0.0 })

  // Without the `forget`, this would be zvdd, 450.
  Console.print("{axis.shaper().kind.name}, {axis.shaper().length}")
}
```

```text
zv, 150
```

`forget` takes `:slow`, `:fast` or `:both`, which are the cases of `Swings`. With no fast range, the only swing is the slow one. All of that swing's estimates go, whether they were learned or supplied. It's then unshaped and adds no delay, until it's learned or supplied again as on a new axis. So if you know nothing of the new load, just forget, and `observe` after its first move.

The other swing's estimates, the position, the target and the settings stay as they were. Forgetting never fails, and changes nothing if the swing has no estimates.

If you stream your commands, call `finish` before the new load moves. A move that's under way keeps the shaper that it began with, even if it has paused, though the estimates go at once.

## Which shaper is used
It's the shortest kind that can be tuned to leave, under every estimate kept, at most `tolerance` of the ringing that an unshaped step would. If none can, it's the longest, tuned to as many of the newest estimates as it can serve.

A shaper is tuned to the middle of the estimates if that serves them, and otherwise to the best period and decay that a search finds between their extremes, up to twice the shortest period. It's never detuned just to save a few ticks.

| Kind | Adds to a move | Error in frequency that it forgives, at 5% |
|-|-|-|
| `:zv` | half a period | ±3% |
| `:zvd` | a period | ±14% |
| `:zvdd` | a period and a half | ±24% |

## The demo
A simulated crane moves a load by a meter, again and again, while its rope is let out. Build it with `stet build demo/main.stet -o tmp/demo`, and run `tmp/demo`:

```text
 rope  shaper      adds    sway  unshaped  then
4.0 m  unshaped  0.00 s  626 mm    626 mm  learned a period of 4.01 s
4.0 m  zv        2.02 s    0 mm    626 mm  too faint to learn from
4.0 m  zv        2.02 s    0 mm    626 mm  too faint to learn from
5.5 m  zv        2.02 s  159 mm    716 mm  learned a period of 4.71 s
5.5 m  zvd       4.36 s   10 mm    716 mm  learned a period of 4.70 s
5.5 m  zvd       4.36 s   11 mm    716 mm  learned a period of 4.71 s
9.0 m  zvd       4.36 s  142 mm    818 mm  learned a period of 6.02 s
9.0 m  zvdd      7.26 s   22 mm    818 mm  learned a period of 6.02 s
```

## Limits
These words have exact meanings here:
- Readings teach *the swing* if the estimate is within 3% of the true period, or 9% at a decay over 1, and its shaper leaves at most 10% of the true ringing.
- A swing is *clear* if it's still five times `noise` after four periods, and its decay is at most 2.
- A *jolt* is a brief disturbance as the move stops. A *clang* or a *hum* is a vibration that's much faster than the swing.

### The sensor
- A sensor that's read less than ten times a period, down to four, needs more periods to tell the swing from noise. At almost exactly four, some moves teach nothing however long the readings are.
- If `noise` is set too low, hum or wander can pass for a swing. Hiss is still turned away, though with a range of expected periods it gets in about once in 100,000 tries, or once in 10,000 beside one of two swings.
- A weak second vibration, a sensor that's still settling, a stray reading, or a rest before the ringing begins can each bend an estimate, so that its shaper leaves about 10% of the sway, and rarely more. A sensor that clips hard can give a rough estimate too.
- A stray reading in the first few periods can keep anything from being learned from that move, and so can a strong drift.

### After a jolt
- A jolt in the first quarter of a period is passed over, if the ringing after it is clean and the readings cover four periods.
- With fewer periods, or with a clang as well that's within [the limits below](#under-a-clang), the readings teach the swing or nothing. With no range, that holds only for a clang that's at most half as high as the swing.
- A jolt that itself swings out and back in time with a clang can pass for loud ringing of that period. And a jolt that outlasts a quarter of a clang's period can bend what's learned of the clang. A range keeps both out.

### Beside another vibration
- With no range, the highest vibration is learned, even if it's a brief, loud clang. Of two within one range, it's the highest too.
- A weaker, slower vibration that outlasts the highest one may be learned in its place, with no range or within one, since cancelling it settles the load sooner. If the range holds only the highest, the readings may teach nothing. [A range for each](#two-swings) gets both.
- A hum that's at least five times as fast as a swing whose decay is at most 2, and starts at most half as high, isn't learned in its place. The readings teach the swing or nothing. A higher hum may teach either, or nothing.
- Two vibrations of similar height and period can be learned as one that suits neither.

### A vibration that starts later
If the readings begin with two and a half periods of a clear swing, a vibration that starts after that isn't learned in its place, with any ranges. They teach the first swing or nothing, up to these limits:
- Nothing but noise is on the first swing. Under a jolt or a clang as well, the later one gets in about once in 100 tries. With a fast range, ringing that's over four times as fast as its `shortest` counts as a clang.
- The later one starts at least half of its own period in. Sooner than that, it can't always be told from a swing that a jolt held back.
- Both start at least 30 times as high as `noise`, and the later one at least a tenth as high as the first. Fainter ones are nearly always told apart too.

### Under a clang
With a range, a clear swing is found under a clang up to these limits, and beyond them the readings may teach nothing:
- The clang's period is at most a fifth of `shortest`.
- It's read at least four times a period.
- It's at most 30 times as high as the swing.
- The readings cover four of the swing's periods.

Swings that are fainter than a clear one are often found too, down to about three times `noise`.

Under a loud clang, the period is within about 1%. A weak clang can bend the estimate further, with a range or without: by up to 3% of the period at a decay of up to 1, and by 9% at up to 2. Its shaper then leaves at most 10% of the ringing.

### With two ranges
Two clear swings are both learned, each with a period within 2%, up to these limits:
- The slow period is at least twice the fast one.
- Neither decay is over 0.5.
- Neither starts over ten times as high as the other.
- The readings cover four slow periods, at ten or more readings to a fast period.

That holds after a jolt in the first quarter of the fast period, up to 1,000 times as high as the lower swing, though swings that are only just clear are then lost about once in 50,000 tries. A longer jolt, within the first quarter of the slow period, may lose the fast swing. About once in 1,500 tries it loses the slow one, as when it happens to undo that swing's start, and about once in 50,000 it bends the fast one.

If one is alone, or over ten times as high as the other, and meets the other limits, at least that one is learned. A clang hides neither, within the limits above for one range, measured against the fast range's `shortest` and the lower swing's height. Beyond these limits, the readings may teach only one, or neither. Readings that begin at rest, or drift, often teach only one. A swing that's found alone can be bent as it would be with one range, and by nearly 5% under a weak clang and a swing that's too weak to learn.

Whatever is within a range can be taken for its swing. A sensor that clips adds a vibration at a third of the slow period, which can be learned as the fast swing. And hum that's as large as `noise` and close to a barely clear swing's period can bend that by nearly 3%, or hide it.

A very wide fast range is slow on long readings that teach nothing. With a fast range of 3 to 10,000 ticks, 300,000 such readings took about 10 seconds, and with 2,500 to 10,000 they took under one. A million, with a wider range still, have taken minutes. So keep the fast range narrow.

### The choice of shaper
The search for a tuning can miss one that only just serves: by about 1% of the tolerance, or by more if the swing takes only a few ticks or fades noticeably in one, where misses of nearly half have been seen. A longer kind is then used, or a `:zvdd` serves fewer of the older estimates.

### Bad numbers
Making a `Sensor`, a `PeriodRange`, an `Estimate` or an `Axis` from a bad number panics in your code. Examples are a period of 2, a NaN, a `shortest` that's over `longest`, and a fast range that isn't below a slow one. Test such a number first, as with `Period.of(x)`.

## What's proved, and what's tested
In short, it's proved that a move ends where you asked and never leaves the range of its start and your commands, whatever has been learned. It's only tested that the right swing is learned, and that the shaper cancels it.

These are proved of a move, for every Int position and every shaper:
- Each command that's sent is the sum of the shaper's delayed and scaled copies of the move's commands, to the nearest whole number, with a half rounded up. A move doesn't end until that sum has come to rest.
- A finished move ends at exactly its last command.
- No shaped command leaves the range of the move's start and its commands.
- A move keeps one shaper throughout, whatever is learned or forgotten during it.
- A move made by `shape` from rest never takes a larger step than its commands do, in either direction, so it never backs up unless they do.

These are proved of learning and forgetting:
- Readings that span no more than four times `noise` are `:too_faint`.
- An outcome other than `:learned`, or a failure, changes nothing.
- With a range of expected periods, or two, no readings teach a swing a period outside its own range.
- Each swing keeps the latest `memory` estimates that were learned or supplied for it since it was last forgotten. Moving doesn't change them, nor does teaching or forgetting the other swing. `observe_swings` reports exactly what it added.
- Forgetting a swing drops all of its estimates, and none comes back unless it's learned or supplied again. The position, the target and the settings stay as they were. If the swing had no estimates, nothing changes.

These are proved of the next move's shaper:
- It's chosen for the estimates that are kept, so a forgotten one has no part in it.
- Each swing gets the kind that it would get alone, and the length is the sum of theirs. A swing is `:unshaped` when it has no estimates, and only then.
- A swing gets a `:zv` or a `:zvd` only if that shaper, taken alone, has a `residual` within `tolerance` under each of the swing's estimates. That's checked on every choice, and the proof is that the check can't be skipped. A `:zvdd` has no such promise.

It's also proved that `push`, `finish`, `shape`, `observe`, `observe_swings`, `remember` and `forget` never panic and always end, whatever the readings and estimates. That assumes enough memory for the readings and the shaper's length. It doesn't cover making a value from [a bad number](#bad-numbers).

This is where the proofs stop:
- Nothing proves that a shaper cancels a swing, or that `residual` is right. A shaper's weights are proved to add up to `total_weight`, and its delays to be within its `length`, but not to be the right ones.
- Nothing proves that clear ringing is learned, or that what's learned is the right swing.
- When a jolt, a clang or the other swing widens the span, it's only tested that faint ringing stays out. It's proved just that no search for a swing assumes less `noise` than the sensor has. With no fast range, a clang can get ringing learned that would be only just `:too_faint` without it. If a jolt lasts for a period and swings as that ringing does, it can bend the estimate too.
- With two swings, the rules about estimates are proved in full for `observe_swings`. For `observe`, which calls it, the proofs cover only the swing whose estimate it returns, and the other is only tested.

The rest is only tested, on made-up signals and a simulated crane, and not on a real machine. The tests check:
- That clear ringing is learned from, even after a jolt, and the estimates are accurate, and that hiss, a swing that's building up, or faint ringing with a drift, a jolt, a clang or both of those on top, teaches nothing.
- That a jolt and a clang together teach the swing or nothing.
- That a weaker, much faster vibration on top, or one that starts later, isn't learned in place of the swing.
- That with a range, a clear swing is found under a faster vibration, and what's learned within the range without one is unchanged.
- That two clear swings are both learned within the limits, even after a jolt, and that a faint one, a driven one or what's left of the other isn't.
- That two swings' impulses are the products of their own shapers', and together leave no more of either swing, give or take a millionth.
- That a shaper cancels the swing that it's tuned to, and adds to no other, and that `residual` is what a simulated load is left with.
- That an axis with no estimates, whether it's new or has forgotten them, passes commands through unchanged.
- That the shaper gets longer as the estimates disagree, and that a `:zvdd` serves as many of the newest as it can.
- That no tuning of a shorter kind would serve. That's compared with a grid of tunings, for periods of 20 ticks or more and decays of up to 1.
- That a crane whose axis forgets each load, and is given the next one's swing, is left with under 1% of the sway.
- The defaults, and the table of what each kind forgives.

## Finding your way in the code
wobble.stet has all of the public calls. To follow readings to what they teach, start at learning.stet. choice.stet picks a shaper for the estimates, shaper.stet builds it, and move.stet puts commands through it. proved.stet has the rules that span several calls, and NOTES.md has the finer rules that this page leaves out.

The tests in tests/ use only the public calls, and are filed by subject. They share the readings in signals.tests and the helpers in tests/helpers.tests and tests/draws.tests.
