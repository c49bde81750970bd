import system { FakeLog, FakeStdout }

test "the hidden point and the lighter copy are left out, and each place's owner is found" {
  var stdout = FakeStdout.new()
  code = with Console = edit stdout, Log = FakeLog.new() { main() }
  expect code == 0
  expect stdout.out.utf8_lossy() == "[[0, 1, 2], [1, 2, 5]]\n0 5\n"
}
