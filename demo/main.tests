import system { FakeLog, FakeStdout }

test "the demo finds the kettle and the oven" {
  var stdout = FakeStdout.new()
  with Console = edit stdout, Log = FakeLog.new() { main() }

  printed = stdout.out.utf8_lossy()
  expect printed.starts_with("Kept 64 details of 86400 readings.\nRoot mean square error: 3.2 W\n")
  expect printed.contains("At 07:01: about 2200 W\n") and printed.contains("18:00  1175 W")
}
