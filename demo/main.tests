import system { FakeLog, FakeStdout }

test "the second boot serves the mirror first, and leaves only the seized drive off" {
  var stdout = FakeStdout.new()
  with Console = edit stdout, Log = FakeLog.new() { main() }
  out = stdout.out.utf8_lossy()
  expect out.lines().first_where(line => line.ends_with("ready."))?.contains("[22, 23]") == true
  expect out.contains("bay 9 didn't reach speed") and out.contains("23 drives are running")
  expect out.contains("bay 9 is late") and out.count("is late") == 1
}
