import ./signals { ring, times }

const no_range = Sensor { noise: 0.01 }

fn swinging(period: F64) -> List<F64> { ring(period, 0.0, 1.0, size: 400) }

test "commands pass through until something is learned, and are shaped afterward" {
  var axis = Axis(0, no_range)
  expect axis.shape([100]) == [100]
  expect axis.observe(swinging(6.0)) is :learned(_)
  expect axis.shaper().kind == :zv
  expect axis.shape([300])[..4] == [200, 200, 200, 300]
  expect axis.position() == 300
}

test "a move can be streamed a tick at a time" {
  var axis = Axis(0, no_range)
  axis.remember(Estimate { period: 6.0, decay: 0.0 })
  expect axis.push(100) == 50 and axis.is_moving
  expect axis.push(100) == 50 and axis.ticks_to_settle() == 2
  expect axis.finish() == [50, 100] and not axis.is_moving
  expect axis.finish() == [] and axis.shape([]) == []
}

test "shaping no commands during a streamed move finishes that move" {
  var axis = Axis(0, no_range)
  axis.remember(Estimate { period: 6.0, decay: 0.0 })
  expect axis.push(100) == 50
  expect axis.shape([]) == [50, 50, 100]
  expect not axis.is_moving and axis.position() == 100
}

test "what's learned during a move waits for the next, even if the move has paused" {
  var axis = Axis(0, no_range)
  axis.remember(Estimate { period: 4.0, decay: 0.0 })
  for _ in 0..10 { _ = axis.push(100) }
  expect axis.observe(swinging(40.0)) is :learned(_)
  expect axis.shaper().kind == :zv
  expect axis.shape([200]) == [150, 150, 200]
  expect axis.shaper().kind == :zvdd
}

test "estimates that disagree bring a longer shaper, until newer ones push the odd one out" {
  var axis = Axis(0, no_range, memory: 3), kinds = List<Kind>()
  for period in [40.0, 40.5, 48.0, 48.0, 48.0] {
    _ = axis.observe(swinging(period))
    kinds.push(axis.shaper().kind)
  }

  expect kinds == [:zv, :zv, :zvd, :zvd, :zv]
  expect axis.estimates.size == 3
}

test "one new estimate wins at once over older ones that no shaper can serve with it" {
  var axis = Axis(0, no_range)
  supplied = Estimate { period: 200.0, decay: 0.0 }
  for _ in 0..5 { axis.remember(supplied) }

  :learned(swing) = axis.observe(ring(25.0, 0.0, 0.1)) else panic("it's clean ringing")
  expect (swing.period / 25.0 - 1.0).abs() < 0.01
  expect axis.estimates == List.filled(4, supplied) + [swing]
  expect axis.shaper().kind == :zvdd and axis.shaper().length <= 39
}

// A ZV shaper that's off by a share e of the frequency leaves sin(e × 90°), which is 4.99% at the
// first of these and 5.01% at the second.
test "by default, a shaper may leave 5% of the ringing" {
  (error, kind) = each((0.0318, Kind.zv), (0.0319, Kind.zvd))
  var axis = Axis(0, no_range)
  axis.remember(Estimate { period: 100.0 / (1.0 + error), decay: 0.0 })
  axis.remember(Estimate { period: 100.0 / (1.0 - error), decay: 0.0 })
  expect axis.shaper().kind == kind
}

test "by default, the latest five estimates are kept" {
  var axis = Axis(0, no_range)
  for period in 10..17 { axis.remember(Estimate { period: F64(period), decay: 0.0 }) }
  expect axis.estimates.map(swing => swing.period) == [12.0, 13.0, 14.0, 15.0, 16.0]
}

test "the first move begins where the axis was said to be" {
  var axis = Axis(-40, no_range)
  axis.remember(Estimate { period: 4.0, decay: 0.0 })
  expect axis.position() == -40 and axis.target() == -40
  expect axis.push(60) == 10
  expect axis.position() == 10 and axis.target() == 60
}

test "the caller's tolerance and sensor are the ones used" {
  var axis = Axis(0, Sensor { noise: 0.01, ticks_per_reading: 2.0 }, tolerance: 0.5)
  for period in [40.0, 48.0] { _ = axis.observe(swinging(period)) }
  expect axis.estimates.map(swing => swing.period.round()) == [80.0, 96.0]
  expect axis.shaper().kind == :zv
}

test "readings that teach nothing change nothing" {
  var axis = Axis(0, no_range, memory: 1)
  _ = axis.observe(swinging(40.0))
  _ = axis.push(100)
  var before = copy axis
  expect axis.observe(times(swinging(25.0), 0.015)) == :too_faint
  expect axis.observe(swinging(300.0)) == :too_few_peaks
  expect axis.observe(ring(20.0, -0.3, 1.0, size: 200)) == :irregular
  expect axis.observe(swinging(25.0) + [F64.nan()]) fails NotFinite { index: 400 }
  expect (axis.sensor, axis.tolerance, axis.memory) == (no_range, before.tolerance, 1)
  expect axis.estimates == before.estimates and axis.next_shaper == before.next_shaper
  expect axis.is_moving and axis.position() == before.position()
  expect axis.finish() == before.finish()
}

type Event = command(Int) | readings(u8)

test "a move's commands are shaped as if nothing had been learned during it" (
  known: u8,
  first: Int,
  events: List<Event>,
) {
  var axis = Axis(0, no_range)
  axis.remember(Estimate { period: 3.0 + F64(known) / 10.0, decay: 0.1 })
  var undisturbed = Move(axis.shaper(), 0)

  expect axis.push(first) == undisturbed.push(first)
  for event in events {
    match event {
      :command(command) => { expect axis.push(command) == undisturbed.push(command) }
      :readings(period) => _ = axis.observe(swinging(5.0 + F64(period) / 10.0))
    }
  }

  expect axis.finish() == undisturbed.settle()
}
