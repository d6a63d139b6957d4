import nextevent { Event, Figures, Interruption, Simulation, Stopped }
import random
import ./helpers { model_of, yard }

fn yard_run(measures: [(Str, Str)]) -> Simulation<random.Rng> {
  var model = yard()
  for (name, formula) in measures { model.add_measure(name, formula) }
  Simulation.new(model, random.new(1))
}

test "a measure has the same five figures as a counter, and may be negative" {
  var run = yard_run([("long", "q > 4"), ("gap", "q - 3")])
  periods = run.summaries([4.0, 8.0])
  expect periods[0].measure("long")
    == Figures { last: 0.0, mean: 0.5, lowest: 0.0, highest: 1.0, highest_at: 1.0 }
  expect periods[0].measure("gap")
    == Figures { last: -3.0, mean: 0.5, lowest: -3.0, highest: 3.0, highest_at: 1.0 }
  expect periods[1].measure("long")
    == Figures { last: 1.0, mean: 0.5, lowest: 0.0, highest: 1.0, highest_at: 6.0 }
  expect periods[1].measure("gap")
    == Figures { last: 3.0, mean: 0.0, lowest: -3.0, highest: 3.0, highest_at: 6.0 }
  expect periods[1].measure("q") is none and periods[1].counter("gap") is none
}

test "a measure can share a counter's name, or read no counter" {
  var run = yard_run([("q", "10 * q"), ("twice q", "2 * q"), ("fixed", "-7")])
  period = run.summaries([4.0])[0]
  expect ["q", "twice q", "fixed"].map(name => period.measure(name)?.mean) == [35.0, 7.0, -7.0]
  expect period.counter("q")?.mean == 3.5
}

test "a measure never sees half of a happening" {
  var model = model_of([("a", 1), ("b", 0)], [])
  model.add_measure("share", "1 / (a + b)")
  model.add_interruption(Interruption {
    name: "move",
    at: 1.0,
    changes: [:set("a", 0), :add("b", 1)],
  })

  var run = Simulation.new(model, random.new(1))
  expect run.summaries([2.0])[0].measure("share")
    == Figures { last: 1.0, mean: 1.0, lowest: 1.0, highest: 1.0, highest_at: 0.0 }
}

test "a measure that isn't finite stops the call after that happening, and a history carries on" {
  var run = yard_run([("share", "1 / q")])
  expect run.summaries([2.0, 4.0]) fails stopped
    and stopped.error == :invalid_measure("share", 3.0)
    and "{stopped}" == "the measure share isn't finite at time 3"
    and stopped.summaries is [first]
    and (first.start, first.end) == (0.0, 2.0)
    and first.measure("share") == Figures {
      last: 1.0 / 6.0,
      mean: 1.0 / 3.0,
      lowest: 1.0 / 6.0,
      highest: 0.5,
      highest_at: 0.0,
    }

  expect run.now == 3.0 and run.count("q") == 0
  rest = run.history()
  expect rest.happenings.map(it => (it.time, it.cause)) == [(6.0, :interrupted("rush"))]
  expect rest.ending == :nothing_left
}

test "a measure is checked at a period's opening, but not by any other call" {
  var run = yard_run([("odd", each("1 / (q - 2)", "ln(abs(q - 2))", "0 / (q - 2)"))])
  expect run.step(until: 0.25) == :reached_time and run.snapshots([0.5]).size == 1
  expect run.summaries([]).is_empty()
  expect run.summaries([each(0.5, 8.0)]) fails stopped
    and stopped == Stopped { error: :invalid_measure("odd", 0.5) }

  expect run.now == 0.5 and run.step() is :happened(_)
  expect run.summaries([8.0])[0].start == 1.0
}

test "of several measures that fail at once, the first is named, even if a rate fails too" {
  var model = model_of([("a", 1), ("b", 1)], [Event { name: "rare", rate: "1e-9 / a" }])
  model.add_measure("per b", "1 / b")
  model.add_measure("per a", "1 / a")
  model.add_interruption(Interruption {
    name: "wipe",
    at: 1.0,
    changes: [:set("a", 0), :set("b", 0)],
  })

  var run = Simulation.new(model, random.new(1))
  expect run.summaries([1.0]) fails stopped
    and stopped == Stopped { error: :invalid_measure("per b", 1.0) }
}

test "a run doesn't see a measure that's added after it has started" {
  var model = yard()
  var run = Simulation.new(model, random.new(1))
  model.add_measure("share", "1 / q")
  expect run.summaries([8.0])[0].measure("share") is none
}

fn measured(formula: Str) -> F64? {
  var model = model_of([], [])
  model.add_measure("m", formula)
  var run = Simulation.new(model, random.new(1))
  run.summaries([1.0])[0].measure("m")?.last
}

test "a negative parameter needs parentheses to be squared" {
  offset = -3.0
  expect measured("({offset})^2") == 9.0 and measured("-3^2") == -9.0
}

test "any finite parameter in parentheses stands for its own value" (parameter: F64) {
  if not parameter.is_finite() { return }
  expect measured("({parameter})") == parameter and measured("({parameter})^0") == 1.0
}

// A herd with 3 of its 4 animals sick is sold at time 2.
fn sold_herd(share: Str) -> Simulation<random.Rng> {
  var model = model_of([("healthy", 1), ("sick", 3)], [])
  sale = Interruption { name: "sale", at: 2.0, changes: [:set("healthy", 0), :set("sick", 0)] }
  model.add_interruption(sale)
  model.add_measure("share", share)
  Simulation.new(model, random.new(1))
}

test "a share stops summaries once its total is 0, unless it's divided by at least 1" {
  var plain = sold_herd("sick / (healthy + sick)")
  expect plain.summaries([4.0]) fails stopped
    and stopped == Stopped { error: :invalid_measure("share", 2.0) }

  var careful = sold_herd("sick / max(1, healthy + sick)")
  expect careful.summaries([4.0])[0].measure("share")
    == Figures { last: 0.0, mean: 0.375, lowest: 0.0, highest: 0.75, highest_at: 0.0 }
}
