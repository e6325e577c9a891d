import system { FakeLog, FakeStdout }

test "the demo restores the section corner, and then the quarter corner" {
  var stdout = FakeStdout.new()
  code = with Console = edit stdout, Log = FakeLog.new() { main() }
  report = stdout.out.utf8_lossy()
  expect code == 0
  expect report.contains("1. cor 15-16-21-22, by double proportion")
  expect report.contains("2. 1/4 15-16, by single proportion")
  expect report.ends_with("= 10041 6043/16000\n")
}
