import system { FakeLog, FakeStdout }

test "the demo's advice" {
  var stdout = FakeStdout.new()
  code = with Console = edit stdout, Log = FakeLog.new() { main() }
  expect code == 0
  expect stdout.out.utf8_lossy().lines() == [
    "corner 0 keeps [101, 104, 103]",
    "monday 10:00: pharmacy 101, until monday 18:00",
    "monday 18:00: pharmacy 104, until monday 22:30",
    "saturday 12:00: nothing is open",
    "sunday 23:30: pharmacy 103, until monday 06:00",
  ]
}
