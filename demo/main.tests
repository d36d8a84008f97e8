import system { FakeLog, FakeStdout }

test "the west stops, and the east takes over its work a minute after the split" {
  var stdout = FakeStdout.new()
  code = with Console = edit stdout, Log = FakeLog.new() { main() }
  expect code == 0

  output = stdout.out.utf8_lossy()
  expect output.contains("16s west-a.1  stop:") and output.contains("16s west-b.1  stop:")
  expect output.contains("65s east-a.1  stay, and take over from west-a.1, west-b.1:")
  expect output.ends_with("66s east-a.1  stay: no link is reported broken\n")
}
