import system { FakeLog, FakeStdout }

test "the demo draws every edge of nine views" {
  var stdout = FakeStdout.new()
  code = with Console = edit stdout, Log = FakeLog.new() { main() }
  sheet = stdout.out.utf8_lossy()
  expect code == 0
  expect sheet.count("<text") == 9 and sheet.count("<line") == 9 * 4 * 12
}
