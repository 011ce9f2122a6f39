import system { FakeLog, FakeStdout }

test "the demo finds the order that was never paid for" {
  var stdout = FakeStdout.new()
  code = with Console = edit stdout, Log = FakeLog.new() { main() }
  expect code == 0

  lines = stdout.out.utf8_lossy()
  expect lines.contains("payment    skipped\n") and lines.contains("Cost 14, which is the lowest")
  expect lines.contains("Traces that follow the procedure: 2 of 5")
}
