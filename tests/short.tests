// Counting the landings that find less than they consume.

import nextevent { Amounts, Delayed, Event, Interruption, Model, Numbers, Simulation, Stopped }
import random
import ./helpers { depot, forever, model_of, one_order, run_by_each_call, with_idle_events }

// An animal that dies while it's incubating still falls sick.
fn herd() -> Model {
  incubating: Amounts = [("incubating", 1)]
  infect = Event {
    name: "infect",
    rate: "healthy",
    consumes: [("healthy", 1)],
    produces: incubating,
    delayed: [Delayed { name: "onset", after: 3.0, consumes: incubating, produces: [("sick", 1)] }],
  }

  die = Event {
    name: "die",
    rate: "0.1 * incubating",
    consumes: incubating,
    produces: [("dead", 1)],
  }

  model_of([("healthy", 1000), ("incubating", 0), ("sick", 0), ("dead", 0)], [infect, die])
}

test "a herd grows by just its short landings, in every call and size of model" {
  model = with_idle_events(herd())
  for run in run_by_each_call(model, seed: each(0..5), times: [3.5, forever]).runs {
    expect run.count("sick") == 1000 and run.count("dead") == run.short_landings()
  }
}

test "a copy of a run starts with its number of short landings, and then keeps its own" {
  var run = Simulation.new(herd(), random.new(1))
  expect run.short_landings() == 0
  _ = run.history(until: 5.0)
  so_far = run.short_landings()
  var fork = copy run
  expect 0 < so_far < 219 and fork.short_landings() == so_far
  _ = fork.history()
  expect fork.short_landings() == 219 and run.short_landings() == so_far
}

test "a landing counts once however much it lacks, and an interruption never does" {
  var model = depot(
    [("orders", 3), ("stock", 2), ("boxes", 1), ("shipped", 0)],
    consumes: [("stock", 1), ("boxes", 1)],
    produces: [("shipped", 1)],
  )

  model.add_interruption(Interruption {
    name: "clear",
    at: 5.0,
    changes: [:remove_up_to("shipped", 10)],
  })

  var run = Simulation.new(model, Numbers.new([0.0, 0.5, 0.5, 0.5]))
  for (time, short) in [(2.0, 0), (3.0, 1), (4.0, 2), (6.0, 2)] {
    _ = run.history(until: time)
    expect run.short_landings() == short
  }
}

test "a landing is short even if it produces all that it lacked" {
  stock = each(0..=6)
  var run = Simulation.new(one_order(stock, produces: [("stock", 5)]), random.new(1))
  _ = run.history()
  expect run.short_landings() == Int(stock < 5)
}

test "a short landing that fails to happen isn't counted, however often it's tried" {
  model = depot(
    [("orders", 1), ("stock", 0), ("shipped", Int.max_value())],
    consumes: [("stock", 1)],
    produces: [("shipped", 1)],
  )

  var run = Simulation.new(model, random.new(1))
  expect run.history() fails Stopped { error: :count_overflow("shipped"), .. }
  expect run.step() fails :count_overflow("shipped")
  expect run.short_landings() == 0
}

test "a short landing that makes a rate invalid has happened, so it's counted" {
  var model = depot([("orders", 1), ("stock", 1)], consumes: [("stock", 2)], produces: [])
  model.add_event(Event { name: "rare", rate: "1e-9 / stock" })
  var run = Simulation.new(model, random.new(1))
  expect run.history() fails Stopped { error: :invalid_rate("rare", _), .. }
  expect run.short_landings() == 1
}
