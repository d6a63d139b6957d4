import system { FakeLog, FakeStdout }

test "the demo shows a history, and the machines that pile up overnight" {
  var stdout = FakeStdout.new()
  code = with Console = edit stdout, Log = FakeLog.new() { main() }
  expect code == 0
  expect stdout.out.contains("  5.49  restart, after the repair at 3.49\n")
  expect stdout.out.contains("    28  ####......  no mechanics\n")
}

test "the demo reports each day's repairs, mean working machines and most broken" {
  var stdout = FakeStdout.new()
  _ = with Console = edit stdout, Log = FakeLog.new() { main() }
  expect stdout.out.contains(" day 1  5 repairs, 7.79 working on average, at most 4 broken\n")
  expect stdout.out.contains(" day 2  13 repairs, 4.87 working on average, at most 9 broken\n")
}

test "the chart shows the machines that are restarting" {
  var stdout = FakeStdout.new()
  _ = with Console = edit stdout, Log = FakeLog.new() { main() }
  expect stdout.out.contains("    36  ####++++..\n    40  #######...\n")
}

test "the shop's counters always add up to its ten machines" (seed: Int) {
  var shop = machine_shop()
  shop.add_measure("machines", "working + broken + restarting")
  var run = Simulation.new(shop, random.new(seed))
  expect run.summaries([48.0])[0].measure("machines") is some(it)
    and (it.lowest, it.highest) == (10.0, 10.0)
}
