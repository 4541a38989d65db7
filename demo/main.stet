// A crane carries a load back and forth, and its rope is let out twice without the package being
// told. A second crane makes the same moves unshaped, to compare with.
import unicode
import wobble { Axis, Outcome, Sensor }
import ./crane { Crane, ramp, ticks_per_second }

const rope_meters = [4.0, 4.0, 4.0, 5.5, 5.5, 5.5, 9.0, 9.0]

fn main() {
  var axis = Axis(0, Sensor { noise: crane.noise })
  var machine = Crane(rope_meters[0]), unshaped = Crane(rope_meters[0])
  var rows: List<List<Text>> = [["rope", "shaper", "adds", "sway", "unshaped", "then"]]

  for rope in rope_meters {
    (machine.rope_meters, unshaped.rope_meters) = (rope, rope)
    commands = ramp(axis.position(), if axis.position() == 0 { 1000 } else { 0 }, 100)
    shaper = axis.shaper()

    machine.follow(axis.shape(commands))
    sway = machine.sway()
    outcome = axis.observe(machine.watch(1000))

    unshaped.follow(commands)
    rows.push([
      "{rope.to_fixed(1)} m",
      shaper.kind.name,
      seconds(F64(shaper.length)),
      "{sway.to_fixed(0)} mm",
      "{unshaped.sway().to_fixed(0)} mm",
      describe(outcome),
    ])

    machine.steady()
    unshaped.steady()
  }

  Console.print(unicode.format_table(rows, [:right, :left, :right, :right, :right]).trim_end())
}

fn seconds(ticks: F64) -> Text { "{(ticks / ticks_per_second).to_fixed(2)} s" }

fn describe(outcome: Outcome) -> Text {
  match outcome {
    :learned(swing) => "learned a period of {seconds(swing.period)}"
    :too_faint => "too faint to learn from"
    :too_few_peaks => "too few clear peaks"
    :irregular => "not a free swing"
    :out_of_range => "a swing that can't be shaped"
  }
}
