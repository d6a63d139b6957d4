import nextevent { Cause, Count, Event, Figures, Interruption, Model, Numbers, Step }

// Random numbers that give these amounts of work, and so these waits at a rate of 1.
pub fn waits(lengths: [F64]) -> Numbers { Numbers.new(lengths.map(it => 1.0 - (-it).exp())) }

pub fn has_happened(step: Step, time: F64, cause: Cause) -> Bool {
  step is :happened(happening) and happening.cause == cause and happening.time.is_near(time, 1e-9)
}

pub fn figures(last: Count, mean: F64, lowest: Count, highest: Count, at: F64) -> Figures<Count> {
  Figures { last, mean, lowest, highest, highest_at: at }
}

pub fn model_of(counters: [(Str, Int)], events: [Event]) -> Model {
  var model = Model.new()
  for (name, initial) in counters { model.add_counter(name, initial) }
  for event in events { model.add_event(event) }
  model
}

// Each atom decays at a rate of 1.
pub fn decay(atoms: Int) -> Model {
  model_of([("atoms", atoms)], [Event { name: "decay", rate: "atoms", consumes: [("atoms", 1)] }])
}

// `q` is 2 until time 1, then 6 until 3, then 0 until 6, and 6 from then on.
pub fn yard() -> Model {
  var model = model_of([("q", 2)], [])
  model.add_interruption(Interruption { name: "rush", at: 1.0, changes: [:add("q", 4)] })
  model.add_interruption(Interruption { name: "clear", at: 3.0, changes: [:remove_up_to("q", 10)] })
  model.add_interruption(Interruption { name: "rush", at: 6.0, changes: [:add("q", 6)] })
  model
}
