// Things that are due very close together, after delays that are much longer than that gap.

import math
import nextevent { Delayed, Event, Happening, Interruption, Model, Numbers, Simulation }
import random
import sim
import ./helpers { forever, model_of, run_by_each_call, with_idle_events }

const day = 86_400.0

fn names(happenings: [Happening]) -> List<Text> {
  happenings.map(it => match it.cause {
    :fired(name) | :landed(name, _) | :interrupted(name) => name
  })
}

fn start_packing(rate: Str = "1e12", stage: F64 = day) -> Event {
  pack = Delayed { name: "pack", after: stage, produces: [("dock", 1)] }
  Event { name: "start", rate, consumes: [("made", 1)], delayed: [pack] }
}

// An order takes one stage to make and one to pack, with a moment in between. The truck calls after
// just two stages, so it's always that moment too early.
fn factory(order_rate: Str = "0.0001", start_rate: Str = "1e12", stage: F64 = day) -> Model {
  order = Event {
    name: "order",
    rate: order_rate,
    consumes: [("orders", 1)],
    delayed: [
      Delayed { name: "make", after: stage, produces: [("made", 1)] },
      Delayed { name: "truck", after: 2.0 * stage, consumes: [("dock", 1)] },
    ],
  }

  model_of([("orders", 1), ("made", 0), ("dock", 0)], [order, start_packing(start_rate, stage)])
}

test "a truck that calls just before an order is packed leaves it on the dock" {
  var run = Simulation.new(factory(), Numbers.new([0.25, 0.5, 0.5, 0.5]))
  expect names(run.history().happenings) == ["order", "make", "start", "truck", "pack"]
  expect run.count("dock") == 1 and run.short_landings() == 1
}

test "the truck is too early with any seed, in every call and size of model" {
  quick_factory = factory(order_rate: "1", start_rate: "1e18", stage: 1.0)
  model = with_idle_events(each(factory(), quick_factory))
  for seed in 0..10_000 {
    ended = run_by_each_call(model, seed, times: [forever])
    expect ended.runs.all(run => run.count("dock") == 1)
    expect ended.snapshots[0].count("dock") == 1
    expect ended.summaries[0].counter("dock")?.last == 1
  }
}

test "an event that's due just before a long delay ends fires first" {
  leave = Event { name: "leave", rate: "1e12", consumes: [("van", 1)] }
  var model = model_of([("made", 0), ("dock", 0), ("van", 0)], [start_packing(), leave])
  model.add_interruption(Interruption { name: "deliver", at: day, changes: [:add("made", 1)] })
  model.add_interruption(Interruption { name: "call", at: 2.0 * day, changes: [:add("van", 1)] })
  var run = Simulation.new(model, Numbers.new([0.9, 0.1, 0.5, 0.5]))
  expect names(run.history().happenings) == ["deliver", "start", "call", "leave", "pack"]
}

// Each relay is a chain of events that fire once, joined by delays. So each happening is due at a
// sum of waits and delays, which this adds up with no rounding at all.
test "relays of any waits and delays keep the order of their exact times" (seed: Int) {
  unit = sim.one_of([1e-9, 0.1, 1.0, day, 1e15, 1e200])
  var model = Model.new(), rng = random.new(seed), numbers = List<F64>()
  var terms_of = Map<Text, List<F64>>()
  for relay in 0..sim.one_of([2, 2, 3, 8]) {
    var terms = List<F64>()
    model.add_counter("at_{relay}_0", 1)
    for leg in 0..sim.one_of([1, 2, 3, 4]) {
      rate = sim.one_of([1.0, 1e15, 1e17, 1e21, 1e24]) / unit
      after = sim.one_of([0.0, 1.0, 1.0, 2.0]) * unit
      number = sim.one_of([0.0, 0.5, 0.50001, rng.float()])
      next = "at_{relay}_{leg + 1}"
      model.add_counter(next, 0)
      model.add_event(Event {
        name: "leave {relay}.{leg}",
        rate: "{rate}",
        consumes: [("at_{relay}_{leg}", 1)],
        delayed: [Delayed { name: "arrive {relay}.{leg}", after, produces: [(next, 1)] }],
      })

      numbers.push(number)
      terms.push(-(-number).log1p() / rate)
      terms_of["leave {relay}.{leg}"] = terms
      terms.push(after)
      terms_of["arrive {relay}.{leg}"] = terms
    }
  }

  var run = Simulation.new(model, Numbers.new(numbers + numbers)), stepped = copy run
  happenings = run.history().happenings
  for happening in happenings { expect stepped.step() == :happened(happening) }
  order = names(happenings)
  expect order.sorted() == terms_of.keys().sorted()
  for i in 1..order.size {
    // README.md allows this much rounding for each term.
    gap = terms_of[order[i]] + terms_of[order[i - 1]].map(term => -term)
    expect math.exact_sum(gap) >= -3e-32 * F64(gap.size) * happenings[i].time
  }
}

test "delays of 0.1 and 0.2 end after one of 0.3" {
  near = Delayed { name: "near", after: 0.1, produces: [("b", 1)] }
  far = Delayed { name: "far", after: 0.3 }
  onward = Delayed { name: "onward", after: 0.2 }
  first = Event { name: "first", rate: "1", consumes: [("a", 1)], delayed: [near, far] }
  second = Event { name: "second", rate: "1", consumes: [("b", 1)], delayed: [onward] }
  model = model_of([("a", 1), ("b", 0)], [first, second])

  var run = Simulation.new(model, Numbers.new([0.0, 0.0, 0.5, 0.5]))
  history = run.history(until: 0.3)
  expect names(history.happenings) == ["first", "near", "second", "far"]
  expect history.ending == :reached_time
  expect run.step()
    == :happened(Happening { time: 0.30000000000000004, cause: :landed("onward", 0.1) })
}
