import nextevent { Delayed, Event, Model, Numbers, Simulation }
import random
import ./helpers { has_happened, model_of, waits }

// Each loaf needs the oven, which is free again after 2. The loaf is ready after 3.
fn bakery(dough: Int, ovens: Int) -> Model {
  bake = Event {
    name: "bake",
    rate: "1",
    consumes: [("dough", 1), ("ovens", 1)],
    delayed: [
      Delayed { name: "cool", after: 3.0, produces: [("loaves", 1)] },
      Delayed { name: "take out", after: 2.0, produces: [("ovens", 1)] },
    ],
  }

  model_of([("dough", dough), ("ovens", ovens), ("loaves", 0)], [bake])
}

test "inputs go at once, and a run isn't finished until the outputs have landed" {
  var run = Simulation.new(bakery(1, 1), waits([0.0, 1.0]))
  expect has_happened(run.step(), 0.0, :fired("bake"))
  expect run.count("dough") == 0 and run.count("ovens") == 0 and run.count("loaves") == 0
  expect has_happened(run.step(), 2.0, :landed("take out", 0.0)) and run.count("ovens") == 1
  expect run.step(until: 2.9) == :reached_time and not run.is_finished()
  expect has_happened(run.step(until: 3.0), 3.0, :landed("cool", 0.0)) and run.count("loaves") == 1
  expect run.step() == :nothing_left
}

test "a landing starts the clock of an event that was waiting for it" {
  var run = Simulation.new(bakery(2, 1), waits([0.0, 0.5, 1.0]))
  expect has_happened(run.step(), 0.0, :fired("bake"))
  expect has_happened(run.step(), 2.0, :landed("take out", 0.0))
  expect has_happened(run.step(), 2.5, :fired("bake"))
}

test "an effect with no delay lands before the next event, even one that's due too" {
  ring = Event { name: "ring", rate: "1", delayed: [Delayed { name: "echo", after: 0.0 }] }
  var run = Simulation.new(model_of([], [ring]), Numbers.new([0.0, 0.0, 0.0]))
  expect has_happened(run.step(), 0.0, :fired("ring"))
  expect has_happened(run.step(), 0.0, :landed("echo", 0.0))
  expect has_happened(run.step(), 0.0, :fired("ring"))
}

test "every firing's effect lands once, and on time" (seed: Int, dough: u8) {
  var run = Simulation.new(bakery(dough, 5), random.new(seed))
  var baked = List<F64>(), cooled = List<F64>()
  while run.step() is :happened(happening) {
    match happening.cause {
      :fired(_) => baked.push(happening.time)
      :landed("cool", fired_at) => {
        expect happening.time.is_near(fired_at + 3.0, 1e-12)
        cooled.push(fired_at)
      }
      else => {}
    }
  }

  expect cooled == baked and run.count("loaves") == Int(dough) and run.count("ovens") == 5
}

test "an effect that would overflow a count stops the run, and isn't dropped" {
  flood = Delayed { name: "flood", after: 1.0, produces: [("n", Int.max_value())] }
  rain = Event { name: "rain", rate: "1", consumes: [("n", 1)], delayed: [flood] }
  var run = Simulation.new(model_of([("n", 2)], [rain]), waits([0.0, 9.0]))
  expect has_happened(run.step(), 0.0, :fired("rain"))
  for _ in 0..2 { expect run.step() fails :count_overflow("n") }
}

// It needn't be that very sum, since the delay is added to a finer time than the firing shows.
test "a landing is within one float of its firing's time plus its delay" (seed: Int) {
  after = each(1e-12, 0.7, 7.0)
  ring = Event { name: "ring", rate: "1", delayed: [Delayed { name: "echo", after }] }
  var run = Simulation.new(model_of([], [ring]), random.new(seed))
  for happening in run.history(limit: 60).happenings {
    :landed(_, fired_at) = happening.cause else continue
    sum = fired_at + after
    expect sum.nextafter(0.0) <= happening.time <= sum.nextafter(F64.infinity())
  }
}
