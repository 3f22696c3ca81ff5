import system { FakeLog, FakeStdout }

test "a margin survives lateness, but not a suspension and a swap" {
  var stdout = FakeStdout.new()
  code = with Console = edit stdout, Log = FakeLog.new() { main() }
  output = stdout.out.utf8_lossy()
  expect code == 0
  expect output.contains("- If renew (#1, deadline 9.98s) is 20ms late, the check fails.\n")
  expect output.contains("Renewing after 5 s:\nno problems\n")
  expect output.contains("and then expire (#3, deadline 15s) wins a tie with work_done")
}
