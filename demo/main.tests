import system { FakeLog, FakeStdout }

test "the demo's numbers bear out what it says" {
  var stdout = FakeStdout.new()
  with Console = edit stdout, Log = FakeLog.new() { main() }
  output = stdout.out.utf8_lossy()
  lines = output.lines()
  expect lines[1] == "  leaves [8, 8, 8, 8, 6]"
  expect lines[5] == "  hits 69, misses 2, moves 0, disorder 0.029"
  expect lines[8] == "  hits 96, misses 5, moves 1, disorder 0.030"
  expect lines[10..].map(line => line.trim().cut(':').0) == ["38", "39", "40", "41"]
}
