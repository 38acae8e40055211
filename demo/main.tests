import system { FakeLog, FakeStdout }

test "the demo draws all four scenes" {
  var stdout = FakeStdout.new()
  code = with Console = edit stdout, Log = FakeLog.new() { main() }
  expect code == 0

  lines = stdout.out.utf8_lossy().lines().map(line => "{line}")
  expect lines.has(`..................................................\/....`)
  expect lines.has(".............................| Frame 3  |..######.......")
  expect lines.has("........+----------+| Picture  ||          |+----------+")
  expect lines.has("..| Slid   |%%%.......| Shrunk |.......%%%| Covers |%%%%")
  expect lines.has("..|        |.......%%%%%%%%%%%%%%%%%......|        |....")
  expect lines.filter(line => line.contains("had to cover"))
    == ["  The menu at 45 had to cover region 2."]
}
