// Compares long runs with results from probability theory, which the plain simulator can't confirm,
// since it uses the same method. Each tolerance is about four standard errors.

import nextevent { Delayed, Event, Interruption, Model, Simulation }
import random
import ./helpers { decay, model_of }

// Samples a counter 4000 times, at intervals that are long enough for it to forget its past.
fn samples(model: Model, counter: Str, interval: F64) -> List<F64> {
  var run = Simulation.new(model, random.new(1))
  snapshots = run.snapshots(List.filled_by(4000, i => F64(i + 1) * interval))
  snapshots.map(it => F64(it.count(counter) else panic("the model has that counter")))
}

fn mean(xs: [F64]) -> F64 {
  var total = 0.0
  for x in xs { total += x }
  total / F64(xs.size)
}

fn variance(xs: [F64]) -> F64 { mean(xs.map(x => x * x)) - mean(xs).powi(2) }

fn is_within(value: F64, expected: F64, error: F64) -> Bool { (value - expected).abs() <= error }

test "arrivals that each leave at random make a Poisson crowd" {
  arrive = Event { name: "arrive", rate: "3", produces: [("n", 1)] }
  leave = Event { name: "leave", rate: "n", consumes: [("n", 1)] }
  crowd = samples(model_of([("n", 0)], [arrive, leave]), "n", 5.0)
  expect is_within(mean(crowd), 3.0, 0.11) and is_within(variance(crowd), 3.0, 0.29)
}

test "calls of a fixed length are lost as often as Erlang's formula says" {
  hang_up = Delayed { name: "hang up", after: 1.0, produces: [("lines", 1)] }
  call = Event { name: "call", rate: "2", consumes: [("lines", 1)], delayed: [hang_up] }
  free_lines = samples(model_of([("lines", 3)], [call]), "lines", 5.0)

  // With a load of 2 on 3 lines, that's (8/6) / (1 + 2 + 4/2 + 8/6).
  expect is_within(mean(free_lines.map(it => if it == 0.0 { 1.0 } else { 0.0 })), 4.0 / 19.0, 0.026)
}

test "the time that five atoms take to decay is the harmonic number, on average" {
  model = decay(5)
  times = List.filled_by(2000, i => {
    var run = Simulation.new(model, random.stream(1, i))
    _ = run.history()
    run.now
  })

  expect is_within(mean(times), 137.0 / 60.0, 0.11)
}

test "events share by their rates, even when their waits are too short to move the time" {
  left = Event { name: "left", rate: "1e12", consumes: [("n", 1)], produces: [("left", 1)] }
  right = Event { name: "right", rate: "3e12", consumes: [("n", 1)] }
  var model = model_of([("n", 0), ("left", 0)], [left, right])
  start = each(0.0, 1e9)
  model.add_interruption(Interruption { name: "start", at: start, changes: [:add("n", 10_000)] })

  var run = Simulation.new(model, random.new(1))
  expect run.history().ending == :nothing_left
  expect run.count("left") is some(went_left) and is_within(F64(went_left), 2500.0, 175.0)
}
