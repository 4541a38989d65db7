// This file is only here for its proofs, and the package's users can't import it.
import ./wobble { Axis, Estimate }

pub type Event = command(Int) | readings(List<F64>) | estimate(Estimate)

// A streamed move keeps its shaper, stays within any range that holds its start and its commands,
// and ends on its last command, whatever is learned along the way.
pub fn stream(edit axis: Axis, first: Int, events: [Event], low: Int, high: Int) -> Bool {
  require not axis.is_moving and low <= axis.position() <= high and low <= first <= high
  require events.all(event => event is not :command(command) or low <= command <= high)

  claim result

  shaper = axis.shaper()
  var target = first, sent = axis.push(first)
  if not (low <= sent <= high) { return false }
  for event in events {
    invariant axis.is_moving and identical(axis.shaper(), shaper)
    invariant low <= axis.low() and axis.high() <= high

    match event {
      :command(command) => (target, sent) = (command, axis.push(command))
      :readings(readings) => _ = axis.observe(readings) catch _ { continue }
      :estimate(swing) => axis.remember(swing)
    }

    if axis.shaper() != shaper or not (low <= sent <= high) { return false }
  }

  tail = axis.finish()
  tail.all(shaped => low <= shaped <= high) and (tail.last() else sent) == target
}
