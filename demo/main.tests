import system { FakeLog, FakeStdout }

test "the demo finds the new layout's 8%" {
  var stdout = FakeStdout.new()
  code = with Console = edit stdout, Log = FakeLog.new() { main() }
  expect code == 0
  expect stdout.out.utf8_lossy().contains("relative difference: 7.527% (5.38% to 9.719%)")
}
