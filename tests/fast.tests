// Events with very high rates, which users write to mean "at once".

import nextevent { Amounts, Cause, Event, Interruption, Model, Simulation, Stopped }
import random
import sim
import ./helpers { model_of }

test "a run doesn't quietly favor the first of two very fast events" {
  model = model_of(
    [("outside", 1000), ("n", 0), ("left", 0)],
    [
      Event { name: "arrive", rate: "1", consumes: [("outside", 1)], produces: [("n", 1)] },
      Event { name: "left", rate: "1e99", consumes: [("n", 1)], produces: [("left", 1)] },
      Event { name: "right", rate: "3e99", consumes: [("n", 1)] },
    ],
  )

  var run = Simulation.new(model, random.new(1))
  expect run.history() fails Stopped { error: :too_fast("left", "right"), .. }
  expect run.count("n") == 1
}

// From `start` on, customers arrive one at a time, and each goes left or right. The idle events
// never fire, but decide which loop runs the model.
data Fork { start: F64, left: F64, right: F64, idle_events: Int }

fn Fork.model(self) -> Model {
  var model = model_of([("room", 0), ("n", 0)], [])
  room: Amounts = [("room", 1)]
  n: Amounts = [("n", 1)]
  model.add_event(Event { name: "left", rate: "{@left}", consumes: n, produces: room })
  for i in 0..@idle_events { model.add_event(Event { name: "idle {i}", rate: "1e-99" }) }
  model.add_event(Event { name: "right", rate: "{@right}", consumes: n, produces: room })
  model.add_event(Event { name: "arrive", rate: "1", consumes: room, produces: n })
  model.add_interruption(Interruption { name: "open", at: @start, changes: [:add("room", 1)] })
  model
}

// What should happen. This compares the waits themselves, and never adds one to a time. It stops
// short of a race so close that any rounding could decide it.
fn Fork.causes(self, seed: Int) -> List<Cause> {
  var rng = random.new(seed), causes: List<Cause> = [:interrupted("open")]
  works = List.filled_by(@idle_events + 3, _ => new_work(edit rng))
  var left = works[0] / @left, right = works[@idle_events + 1] / @right
  for _ in 0..20 {
    if (left - right).abs() * max(@left, @right) < 1e-3 { break }
    _ = new_work(edit rng)
    causes.extend([:fired("arrive"), :fired(if left < right { "left" } else { "right" })])
    (left, right) = if left < right {
      (new_work(edit rng) / @left, right - left)
    } else {
      (left - right, new_work(edit rng) / @right)
    }
  }

  causes
}

fn new_work(edit rng: random.Rng) -> F64 { -(1.0 - rng.float()).ln() }

test "at any speed the shorter wait wins, or else the run stops" (seed: Int) {
  rates = [1.0, 1e12, 1e17, 1e24, 1e30, 1e99, 1e300]
  left = sim.one_of(rates)
  fork = Fork {
    start: sim.one_of([0.0, 1000.0, 1e9]),
    left,
    right: 3.0 * sim.one_of([left, sim.one_of(rates)]),
    idle_events: sim.one_of([0, 4, 20, 300]),
  }

  expected = fork.causes(seed)
  var run = Simulation.new(fork.model(), random.new(seed)), stepped = copy run
  happenings = run.history(limit: expected.size).happenings catch stopped {
    expect min(fork.left, fork.right) * run.now > 1e26
    stopped.happenings
  }

  expect happenings.map(it => it.cause) == expected[..happenings.size]
  for happening in happenings { expect stepped.step() == :happened(happening) }
  if happenings.size < expected.size { expect stepped.step() fails :too_fast(_, _) }
}
