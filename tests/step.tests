import nextevent { Event, Interruption, Model, Numbers, RandomSource, Simulation }
import random
import ./helpers { decay, has_happened, model_of, waits }

test "a small run comes out as it does by hand" {
  model = model_of(
    [("n", 1)],
    [
      Event { name: "arrive", rate: "1", produces: [("n", 1)] },
      Event { name: "leave", rate: "n", consumes: [("n", 1)] },
    ],
  )

  // Leaving has 3 units of work. It does 1 before the arrival, and the rest at twice the rate.
  var run = Simulation.new(model, waits([1.0, 3.0, 4.0, 0.5, 1.0, 2.0]))
  expect has_happened(run.step(), 1.0, :fired("arrive")) and run.count("n") == 2
  expect has_happened(run.step(), 2.0, :fired("leave")) and run.count("n") == 1
  expect has_happened(run.step(), 2.5, :fired("leave")) and run.count("n") == 0
  expect has_happened(run.step(), 5.0, :fired("arrive")) and run.count("n") == 1
  expect run.count("m") is none
}

test "an event can't fire without its inputs, whatever its formula says" {
  pair_up = Event { name: "pair up", rate: "100", consumes: [("single", 2)] }
  var run = Simulation.new(model_of([("single", 3)], [pair_up]), random.new(1))
  expect run.step() is :happened(_)
  expect run.step() == :nothing_left and run.count("single") == 1
}

test "a system with nothing left to happen says so" {
  model = each(Model.new(), decay(0), model_of([], [Event { name: "never", rate: "0" }]))
  var run = Simulation.new(model, random.new(1))
  expect run.is_finished()
  expect run.step() == :nothing_left and run.now == 0.0
  expect run.step(until: 3.0) == :nothing_left and run.now == 3.0
}

test "a run pauses at the time that's asked for, and can't go back" {
  var run = Simulation.new(decay(1), waits([2.0, 1.0]))
  expect run.step(until: 1.5) == :reached_time and run.now == 1.5 and not run.is_finished()
  expect run.step(until: each(1.4, -1.0, F64.nan())) fails :invalid_time(_)
  _ = run.step(until: 1.4) catch error { expect error == :invalid_time(1.4) }
  expect has_happened(run.step(until: 9.0), 2.0, :fired("decay"))
}

test "events that tie fire in the order they were added" {
  model = model_of([], [Event { name: "z", rate: "1" }, Event { name: "a", rate: "1" }])
  var run = Simulation.new(model, waits([1.0, 1.0, 1.0, 1.0]))
  expect has_happened(run.step(), 1.0, :fired("z")) and has_happened(run.step(), 1.0, :fired("a"))
}

test "a run that's out of random numbers carries on when it's given more" {
  expect Simulation.new(decay(2), Numbers.new([])) fails :out_of_random_numbers

  var run = Simulation.new(decay(2), waits([2.0]))
  expect run.step() fails :out_of_random_numbers
  expect run.count("atoms") == 2 and run.now == 0.0
  run.source.extend([0.5])
  expect has_happened(run.step(), 1.0, :fired("decay"))
}

test "a random number has to be at least 0 and below 1" {
  bad = each(-0.1, 1.0, F64.infinity(), F64.nan())
  expect Simulation.new(decay(2), Numbers.new([bad])) fails :invalid_random_number(_)

  var run = Simulation.new(decay(2), Numbers.new([0.5, bad]))
  expect run.step() fails :invalid_random_number(_)
  expect run.count("atoms") == 2
}

type AlwaysZero {}

AlwaysZero is RandomSource {
  fn next_number(edit self) -> F64? { 0.0 }
}

test "a user's own type can supply the random numbers" {
  var run = Simulation.new(decay(1), AlwaysZero {})
  expect has_happened(run.step(), 0.0, :fired("decay"))
}

test "an invalid rate stops the run for good, after the step that led to it" {
  grow = Event { name: "grow", rate: each("0.5 - n", "1 / (1 - n)", "sqrt(0.5 - n)") }
  events = [Event { ..grow, produces: [("n", 1)] }]
  expect Simulation.new(model_of([("n", 1)], events), random.new(1)) fails :invalid_rate("grow", _)

  var run = Simulation.new(model_of([("n", 0)], events), random.new(1))
  expect run.step() is :happened(_) and not run.is_finished()
  expect run.step() fails :invalid_rate("grow", _)
  expect run.step(until: run.now) fails :invalid_rate("grow", _)
}

test "a count that would overflow stops the run, and nothing is half done" {
  grow = Event { name: "grow", rate: "1", consumes: [("a", 1)], produces: [("b", 1)] }
  var run = Simulation.new(model_of([("a", 1), ("b", Int.max_value())], [grow]), random.new(1))
  expect run.step() fails :count_overflow("b")
  expect run.count("a") == 1 and run.now == 0.0
}

test "an event that's too slow for a float isn't mistaken for nothing" {
  var run = Simulation.new(model_of([], [Event { name: "rare", rate: "1e-320" }]), waits([1.0]))
  expect run.step(until: 1e300) == :reached_time
  expect run.step() fails :time_overflow
}

test "a step doesn't work out the rates of events that it can't affect" {
  var model = decay(2)
  model.add_counter("bystanders", 1)
  for i in 0..50 {
    model.add_event(Event { name: "wait {i}", rate: "1e-9 * bystanders" })
  }

  var run = Simulation.new(model, random.new(1))
  expect run.rate_updates() == 51
  expect run.step() is :happened(happening) and happening.cause == :fired("decay")
  expect run.rate_updates() == 52
}

test "a run doesn't see what's added to its model later" {
  var model = decay(1)
  var run = Simulation.new(model, random.new(1))
  model.add_counter("ions", 3)
  model.add_event(Event { name: "glow", rate: "ions" })
  expect run.history().happenings.size == 1 and run.count("ions") is none
  expect Simulation.new(model, random.new(1)).count("ions") == 3
}

test "a formula that would overflow isn't worked out without its inputs" {
  meet = Event { name: "meet", rate: "1e300 * a * b", consumes: [("b", 1)] }
  expect Simulation.new(model_of([("a", 1 << 60), ("b", 0)], [meet]), random.new(1)).is_finished()
}

test "each call that's refused says why, and leaves the run at its time" {
  var model = model_of([("n", Int.max_value())], [])
  model.add_interruption(Interruption { name: "gift", at: 5.0, changes: [:add("n", 1)] })
  var run = Simulation.new(model, random.new(1))
  _ = run.history(until: 1.0)

  expect run.step(until: 0.5) fails error
    and "{error}" == "can't run to 0.5, which isn't the present or a later time"
  expect run.summaries([4.0, 2.0]) fails error
    and "{error}" == "a period can't end at 2, after one that ends at 4"
  expect run.snapshots([6.0], limit: 0) fails error
    and "{error}" == "more is due than the limit of 0 allows"
  expect run.step() fails error and "{error}" == "the count of n would be more than an Int holds"
  expect run.now == 1.0
}
