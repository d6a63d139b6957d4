import system { FakeLog, FakeStdout }

test "the demo shows a history, and the machines that pile up overnight" {
  var stdout = FakeStdout.new()
  code = with Console = edit stdout, Log = FakeLog.new() { main() }
  expect code == 0
  expect stdout.out.contains("  5.49  restart, after the repair at 3.49\n")
  expect stdout.out.contains("    28  ####......  no mechanics\n")
}
