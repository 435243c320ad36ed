import system { FakeLog, FakeStdout }

test "the demo prints its steps and each kept track" {
  var stdout = FakeStdout.new()
  code = with Console = edit stdout, Log = FakeLog.new() { main() }
  expect code == 0
  expect stdout.out.utf8_lossy().lines() == [
    "separate: 3840000 to 2880000 bytes",
    "widen: 2880000 to 5760000 bytes",
    "horns: [0, 262144, 524288, 786432]",
    "violins: [0, 65536, 131072, 196608]",
    "cellos: [0, 131072, 262144, 393216]",
    "there and back restores every byte: true",
  ]
}
