import nextevent { Event, Simulation }
import random
import ./helpers { decay, model_of, waits }

test "a history has everything up to its time, and the next one carries on from there" {
  var run = Simulation.new(decay(3), waits([3.0, 2.0, 1.0, 1.0]))
  first = run.history(until: 2.5)
  expect first.happenings.map(it => it.time.round_to(9)) == [1.0, 2.0]
  expect first.ending == :reached_time and run.now == 2.5

  rest = run.history()
  expect rest.happenings.map(it => it.time.round_to(9)) == [3.0]
  expect rest.ending == :nothing_left and run.now == rest.happenings[0].time
}

test "a limit stops a system that explodes, at the last thing that happened" {
  split = Event { name: "split", rate: "cells ^ 2", produces: [("cells", 1)] }
  var run = Simulation.new(model_of([("cells", 1)], [split]), random.new(1))
  history = run.history(until: 1000.0, limit: 50)
  expect history.happenings.size == 50 and history.ending == :reached_limit
  expect run.count("cells") == 51 and run.now == history.happenings[49].time
}

test "a limit is only reported if it cut something off" {
  var run = Simulation.new(decay(3), waits([3.0, 2.0, 1.0, 1.0]))
  expect run.history(limit: 0).ending == :reached_limit
  expect run.history(until: 2.5, limit: 2).ending == :reached_time
  expect run.history(limit: 1).ending == :nothing_left
}

test "a run that goes wrong hands over what happened before that" {
  var run = Simulation.new(decay(3), waits([3.0, 2.0]))
  _ = run.history() catch stopped {
    expect stopped.error == :out_of_random_numbers and stopped.happenings.size == 1
    expect "{stopped}" == "the random numbers have run out"
    return
  }

  panic("the history needs more numbers than it was given")
}

test "a copy of a run carries on by itself, in the same way" (seed: Int) {
  var run = Simulation.new(decay(20), random.new(seed))
  _ = run.history(limit: 5)
  var fork = copy run
  expect fork.history() == run.history()
}
