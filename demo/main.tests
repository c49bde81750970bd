import system { FakeLog, FakeStdout }

test "the turn is put right, and each square gets one diagonal" {
  var stdout = FakeStdout.new()
  code = with Console = edit stdout, Log = FakeLog.new() { main() }
  lines = stdout.out.utf8_lossy().lines().map(line => "{line.trim()}")
  expect code == 0
  expect lines[1] == "ordinary arithmetic says -1"
  expect lines[2] == "side_of_line says 1, at the compensated stage"
  expect lines[4..] == ["0 1 3", "1 2 4", "1 3 4", "2 4 5"]
}
