// Runs rings of queues, from small to very large, and prints how long a step takes in each. It
// fails if a step updates more rates than the two stations that it touches, or a customer goes
// missing.

import nextevent { Delayed, Event, Model, Simulation }
import random

const steps = 2_000_000
const customers_per_station = 3

// Customers walk from every other station to the next, which takes a fixed time.
fn ring(stations: Int) -> Model {
  var model = Model.new()
  for i in 0..stations { model.add_counter("queue_{i}", customers_per_station) }
  for i in 0..stations {
    next = "queue_{(i + 1) % stations}"
    var serve = Event {
      name: "serve {i}",
      rate: "1.5 * min(queue_{i}, 2)",
      consumes: [("queue_{i}", 1)],
    }

    if i % 2 == 0 {
      serve.produces = [(next, 1)]
    } else {
      serve.delayed = [Delayed { name: "walk", after: 0.25, produces: [(next, 1)] }]
    }

    model.add_event(serve)
  }

  model
}

fn measure(stations: Int) {
  start = Clock.monotonic()
  var run = Simulation.new(ring(stations), random.new(1))
  built = Clock.monotonic()

  var walking = 0
  for _ in 0..steps {
    updates_before = run.rate_updates()
    :happened(happening) = run.step() else panic("a ring never stops")
    if run.rate_updates() - updates_before > 2 { panic("too many rates were updated") }
    match happening.cause {
      :fired(name) => if name[name.size - 1] is '1' | '3' | '5' | '7' | '9' { walking += 1 }
      :landed(_, _) => walking -= 1
      :interrupted(_) => panic("a ring has no interruptions")
    }
  }

  nanoseconds = (Clock.monotonic() - built).micros() * 1000 / steps
  queuing = run.snapshots([run.now])[0].counts.sum()
  if queuing + walking != stations * customers_per_station { panic("a customer went missing") }
  Console.print("{stations} events: built in {built - start}, {nanoseconds} ns a step")
}

fn main() {
  for stations in [10, 1000, 100_000] { measure(stations) }
}
