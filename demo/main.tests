import system { FakeLog, FakeStdout }

test "the sound and harmless changes finish, and the bad one halts" {
  var stdout = FakeStdout.new()
  code = with Console = edit stdout, Log = FakeLog.new() { main() }
  expect code == 0
  printed = stdout.out.utf8_lossy()
  expect printed.contains("day 8: done\nA change that's bad on phones\n")
  expect printed.contains("day 22: halt, because the allowance is spent\nA harmless change")
  expect printed.ends_with("day 4: web +29114, 171 failed\n  day 5: done\n")
}
