import system { FakeLog, FakeStdout }

test "the demo finds the exaggeration on both sides, and corrects it" {
  set_time_limit(120s)
  var stdout = FakeStdout.new()
  code = with Console = edit stdout, Log = FakeLog.new() { main() }
  expect code == 0
  printed = stdout.out.utf8_lossy()
  expect printed.contains("Overconfident from 0% to") and printed.contains("to 100%: said")
  expect not printed.contains("Underconfident") and printed.contains("Verdict: helps")
}
