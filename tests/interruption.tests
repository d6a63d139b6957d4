import nextevent { Delayed, Event, Interruption, Numbers, Simulation }
import random
import ./helpers { decay, has_happened, model_of, waits }

test "an interruption adds, removes no more than there is, and sets" {
  var model = model_of([("a", 5), ("b", 5), ("c", 5), ("d", 5)], [])
  model.add_interruption(Interruption {
    name: "audit",
    at: 2.0,
    changes: [:set("d", 1), :add("a", 2), :remove_up_to("b", 3), :remove_up_to("c", 9)],
  })

  var run = Simulation.new(model, Numbers.new([]))
  expect has_happened(run.step(), 2.0, :interrupted("audit"))
  expect ["a", "b", "c", "d"].map(name => run.count(name)) == [7, 2, 0, 1]
  expect run.step() == :nothing_left
}

test "an interruption can stop a clock through a counter, and another can restart it" {
  var model = model_of([("is_open", 1)], [Event { name: "visit", rate: "2 * is_open" }])
  model.add_interruption(Interruption { name: "open", at: 10.0, changes: [:set("is_open", 1)] })
  model.add_interruption(Interruption { name: "close", at: 1.0, changes: [:set("is_open", 0)] })

  var run = Simulation.new(model, waits([3.0, 1.0]))
  expect has_happened(run.step(), 1.0, :interrupted("close"))
  expect has_happened(run.step(), 10.0, :interrupted("open"))
  expect has_happened(run.step(), 10.5, :fired("visit"))
}

test "an event that was due doesn't fire once an interruption has taken its inputs" {
  var model = decay(1)
  model.add_interruption(Interruption { name: "clear", at: 0.0, changes: [:set("atoms", 0)] })
  var run = Simulation.new(model, Numbers.new([0.0]))
  expect has_happened(run.step(), 0.0, :interrupted("clear"))
  expect run.step() == :nothing_left
}

test "a system isn't finished while an interruption is still to come" {
  var model = decay(0)
  model.add_interruption(Interruption { name: "refill", at: 1e15, changes: [:add("atoms", 1)] })
  var run = Simulation.new(model, random.new(1))
  expect run.step(until: 100.0) == :reached_time
  expect run.step() is :happened(_) and run.step() is :happened(_) and run.step() == :nothing_left
}

test "at one instant, interruptions come in the order they were added, and then landings" {
  arrive = Delayed { name: "arrive", after: 4.0, produces: [("stock", 1)] }
  order = Event { name: "order", rate: "1", consumes: [("cash", 1)], delayed: [arrive] }
  var model = model_of([("cash", 1), ("stock", 3)], [order])
  model.add_interruption(Interruption { name: "z", at: 4.0, changes: [:add("stock", 5)] })
  model.add_interruption(Interruption { name: "a", at: 4.0, changes: [:set("stock", 0)] })

  var run = Simulation.new(model, Numbers.new([0.0, 0.5]))
  expect has_happened(run.step(), 0.0, :fired("order"))
  expect has_happened(run.step(), 4.0, :interrupted("z"))
  expect has_happened(run.step(), 4.0, :interrupted("a"))
  expect has_happened(run.step(), 4.0, :landed("arrive", 0.0)) and run.count("stock") == 1
}

fn full_room(interruptions: [Interruption]) -> Simulation<random.Rng> {
  arrive = Event { name: "arrive", rate: "cap - n", produces: [("n", 1)] }
  var model = model_of([("cap", 5), ("n", 5)], [arrive])
  for interruption in interruptions { model.add_interruption(interruption) }
  Simulation.new(model, random.new(1))
}

test "a rate that's invalid between two interruptions at one time stops the run" {
  var run = full_room([
    Interruption { name: "shrink", at: 1.0, changes: [:set("cap", 2)] },
    Interruption { name: "clear", at: 1.0, changes: [:set("n", 2)] },
  ])

  expect run.history() fails stopped
    and stopped.error == :invalid_rate("arrive", -3.0)
    and stopped.happenings.map(it => it.cause) == [:interrupted("shrink")]
  expect run.count("n") == 5
}

test "no rate is checked between the changes of one interruption" {
  shrink = Interruption { name: "shrink", at: 1.0, changes: [:set("cap", 2), :set("n", 2)] }
  var run = full_room([shrink])
  history = run.history()
  expect history.happenings.map(it => it.cause) == [:interrupted("shrink")]
  expect history.ending == :nothing_left
}
