import nextevent {
  Amounts, Cause, Count, Delayed, Event, Figures, Interruption, Model, Numbers, Simulation,
  Snapshot, Step, Summary,
}
import random

pub const forever = F64.infinity()

// Random numbers that give these amounts of work, and so these waits at a rate of 1.
pub fn waits(lengths: [F64]) -> Numbers { Numbers.new(lengths.map(it => 1.0 - (-it).exp())) }

pub fn has_happened(step: Step, time: F64, cause: Cause) -> Bool {
  step is :happened(happening) and happening.cause == cause and happening.time.is_near(time, 1e-9)
}

pub fn figures(last: Count, mean: F64, lowest: Count, highest: Count, at: F64) -> Figures<Count> {
  Figures { last, mean, lowest, highest, highest_at: at }
}

pub fn model_of(counters: [(Str, Int)], events: [Event]) -> Model {
  var model = Model.new()
  for (name, initial) in counters { model.add_counter(name, initial) }
  for event in events { model.add_event(event) }
  model
}

// Each atom decays at a rate of 1.
pub fn decay(atoms: Int) -> Model {
  model_of([("atoms", atoms)], [Event { name: "decay", rate: "atoms", consumes: [("atoms", 1)] }])
}

// `q` is 2 until time 1, then 6 until 3, then 0 until 6, and 6 from then on.
pub fn yard() -> Model {
  var model = model_of([("q", 2)], [])
  model.add_interruption(Interruption { name: "rush", at: 1.0, changes: [:add("q", 4)] })
  model.add_interruption(Interruption { name: "clear", at: 3.0, changes: [:remove_up_to("q", 10)] })
  model.add_interruption(Interruption { name: "rush", at: 6.0, changes: [:add("q", 6)] })
  model
}

// Each order is shipped 2 after it comes.
pub fn depot(counters: [(Str, Int)], consumes: Amounts, produces: Amounts) -> Model {
  ship = Delayed { name: "ship", after: 2.0, consumes, produces }
  model_of(counters, [
    Event { name: "order", rate: "1", consumes: [("orders", 1)], delayed: [ship] },
  ])
}

// A depot with one order, whose shipping takes 5 of `stock`, listed as 3 and 2.
pub fn one_order(stock: Int, produces: Amounts) -> Model {
  depot([("orders", 1), ("stock", stock)], [("stock", 3), ("stock", 2)], produces)
}

// The test runs without idle events and again with 20, so it tries both of the quick loops.
pub fn with_idle_events(take model: Model) -> Model {
  var wide = take model
  for i in 0..each(0, 20) { wide.add_event(Event { name: "idle {i}", rate: "0" }) }
  wide
}

pub data Outcomes {
  runs: List<Simulation<random.Rng>>,
  snapshots: List<Snapshot>,
  summaries: List<Summary>,
}

// Runs the model four times: to its end by steps and by a history, and to each of the times by
// snapshots and by summaries.
pub fn run_by_each_call(model: Model, seed: Int, times: [F64]) -> Outcomes {
  var stepped = Simulation.new(model, random.new(seed))
  var told = copy stepped, watched = copy stepped, summed = copy stepped
  while stepped.step() is :happened(_) {}
  _ = told.history()
  snapshots = watched.snapshots(times)
  summaries = summed.summaries(times)
  Outcomes { runs: [stepped, told, watched, summed], snapshots, summaries }
}
