import system { FakeLog, FakeStdout }

test "the demo reports how little each splice handles" {
  var stdout = FakeStdout.new()
  code = with Console = edit stdout, Log = FakeLog.new() { main() }
  expect code == 0
  expect stdout.out.utf8_lossy().lines() == [
    "Stamped: 1312 bytes, 20 handled, the rest in 2 stretches",
    "Combined: 1312 bytes, 34 handled, the rest in 4 stretches",
    "Moved by 4: 1240 bytes, 6 handled, the rest in 2 stretches",
    "Moved by 8: 1248 bytes, 0 handled, the rest in 1 stretch",
    "Taken out: 1204 bytes, 0 handled, the rest in 1 stretch",
  ]
}
