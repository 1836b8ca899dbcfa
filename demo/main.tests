import system { FakeLog, FakeStdout }

test "the sound change finishes, and the bad one halts" {
  var stdout = FakeStdout.new()
  code = with Console = edit stdout, Log = FakeLog.new() { main() }
  expect code == 0
  printed = stdout.out.utf8_lossy()
  expect printed.contains("day 8: done\nA change that's bad on phones\n")
  expect printed.ends_with("day 16: halt, because the allowance is spent\n")
}
