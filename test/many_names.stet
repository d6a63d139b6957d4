// Sums up models in which each interruption has its own name. It fails if a period pays for the
// names of those that didn't happen in it.

import nextevent { Interruption, Model, Simulation }
import random
import unix { Process }

fn hourly(hours: Size) -> Model {
  var model = Model.new()
  model.add_counter("n", 0)
  for hour in 1..=hours {
    model.add_interruption(Interruption {
      name: "hour {hour}",
      at: F64(hour),
      changes: [:add("n", 1)],
    })
  }

  model
}

fn peak_memory() -> Int {
  :ok(_, _, bytes) = Process.resource_usage() else panic("a process can read its own usage")
  bytes
}

fn check_three_years() {
  hours = 26_280
  var run = Simulation.new(hourly(hours), random.new(1))
  periods = run.summaries(List.filled_by(hours, i => F64(i + 1)))
  totals = [100, 99, 101, 0].map(hour => periods[99].interrupted("hour {hour}"))
  if totals != [1, 0, 0, none] { panic("the period that ends at 100 has the wrong totals") }
  Console.print("three years by the hour: {peak_memory() / 1_000_000} MB")
  if peak_memory() >= 100_000_000 { panic("three years by the hour took 100 MB or more") }
}

// Times periods that have none, one or several interruptions, with this many others before them and
// as many after. It's the best of five tries, since the machine may be busy.
fn time_periods(others: Size) -> Duration {
  var run = Simulation.new(hourly(others + 2000 + others), random.new(1))
  _ = run.snapshots([F64(others)])
  ends = List.filled_by(1500, i => run.now + F64(4 * (i / 3)) + [0.5, 1.0, 4.0][i % 3])
  var best = 1h
  for _ in 0..5 {
    var trial = copy run
    start = Clock.monotonic()
    _ = trial.summaries(ends)
    best = min(best, Clock.monotonic() - start)
  }

  Console.print("beside {2 * others} other names: {best.micros() * 1000 / ends.size} ns a period")
  best
}

fn main() {
  if time_periods(others: 50_000) > time_periods(others: 0) * 10 {
    panic("other names slowed the periods")
  }

  check_three_years()
}
