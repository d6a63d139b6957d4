// Things that are due very close together, after delays that are much longer than that gap.

import nextevent { Delayed, Event, Happening, Interruption, Model, Numbers, Simulation }
import random
import ./helpers { model_of }

const forever = F64.infinity()
const day = 86_400.0

fn names(happenings: [Happening]) -> List<Text> {
  happenings.map(it => match it.cause {
    :fired(name) | :landed(name, _) | :interrupted(name) => name
  })
}

fn start_packing(rate: Str = "1e12", stage: F64 = day) -> Event {
  pack = Delayed { name: "pack", after: stage, produces: [("dock", 1)] }
  Event { name: "start", rate, consumes: [("made", 1)], delayed: [pack] }
}

// An order takes one stage to make and one to pack, with a moment in between. The truck calls after
// just two stages, so it's always that moment too early.
fn factory(order_rate: Str = "0.0001", start_rate: Str = "1e12", stage: F64 = day) -> Model {
  order = Event {
    name: "order",
    rate: order_rate,
    consumes: [("orders", 1)],
    delayed: [
      Delayed { name: "make", after: stage, produces: [("made", 1)] },
      Delayed { name: "truck", after: 2.0 * stage, consumes: [("dock", 1)] },
    ],
  }

  model_of([("orders", 1), ("made", 0), ("dock", 0)], [order, start_packing(start_rate, stage)])
}

test "a truck that calls just before an order is packed leaves it on the dock" {
  var run = Simulation.new(factory(), Numbers.new([0.25, 0.5, 0.5, 0.5]))
  expect names(run.history().happenings) == ["order", "make", "start", "truck", "pack"]
  expect run.count("dock") == 1
}

test "the truck is too early with any seed, in every call and size of model" {
  var model = each(factory(), factory(order_rate: "1", start_rate: "1e18", stage: 1.0))
  for i in 0..each(0, 20) { model.add_event(Event { name: "idle {i}", rate: "0" }) }
  for seed in 0..10_000 {
    var stepped = Simulation.new(model, random.new(seed))
    var told = copy stepped, watched = copy stepped, summed = copy stepped
    while stepped.step() is :happened(_) {}
    _ = told.history()
    expect stepped.count("dock") == 1 and told.count("dock") == 1
    expect watched.snapshots([forever])[0].count("dock") == 1
    expect summed.summaries([forever])[0].counter("dock")?.last == 1
  }
}

test "an event that's due just before a long delay ends fires first" {
  leave = Event { name: "leave", rate: "1e12", consumes: [("van", 1)] }
  var model = model_of([("made", 0), ("dock", 0), ("van", 0)], [start_packing(), leave])
  model.add_interruption(Interruption { name: "deliver", at: day, changes: [:add("made", 1)] })
  model.add_interruption(Interruption { name: "call", at: 2.0 * day, changes: [:add("van", 1)] })
  var run = Simulation.new(model, Numbers.new([0.9, 0.1, 0.5, 0.5]))
  expect names(run.history().happenings) == ["deliver", "start", "call", "leave", "pack"]
}
