import system { FakeLog, FakeStdout }

test "the crane's sway falls after each change of rope" {
  var stdout = FakeStdout.new()
  code = with Console = edit stdout, Log = FakeLog.new() { main() }
  expect code == 0
  expect stdout.out.utf8_lossy().lines() == [
    " rope  shaper      adds    sway  unshaped  then",
    "4.0 m  unshaped  0.00 s  626 mm    626 mm  learned a period of 4.01 s",
    "4.0 m  zv        2.02 s    0 mm    626 mm  too faint to learn from",
    "4.0 m  zv        2.02 s    0 mm    626 mm  too faint to learn from",
    "5.5 m  zv        2.02 s  159 mm    716 mm  learned a period of 4.71 s",
    "5.5 m  zvd       4.36 s   10 mm    716 mm  learned a period of 4.70 s",
    "5.5 m  zvd       4.36 s   11 mm    716 mm  learned a period of 4.71 s",
    "9.0 m  zvd       4.36 s  142 mm    818 mm  learned a period of 6.02 s",
    "9.0 m  zvdd      7.26 s   22 mm    818 mm  learned a period of 6.02 s",
  ]
}
