import system { FakeLog, FakeStdout }

test "the demo draws all three scenes" {
  var stdout = FakeStdout.new()
  code = with Console = edit stdout, Log = FakeLog.new() { main() }
  expect code == 0

  lines = stdout.out.utf8_lossy().lines().map(line => "{line}")
  expect lines.has(`..................................................\/....`)
  expect lines.has(".............................| Frame 3  |..######.......")
  expect lines.has("........+----------+| Picture  ||          |+----------+")
}
