// It isn't proved that no call panics, so this tries models whose numbers are all at their limits.

import nextevent {
  Amounts, Change, Delayed, Event, Interruption, Model, Numbers, Simulation, Summary,
}
import random
import sim

fn any_amount() -> Int { sim.one_of([1, 1, 1, 1, 0, 2, 40, 1 << 61, Int.max_value()]) }

fn any_amounts() -> Amounts {
  ["a", "b", "c"].filter(_ => Sim.below(3) == 1).map(name => (Text(name), any_amount()))
}

fn any_time() -> F64 {
  sim.one_of([1.0, 0.0, -0.0, 5e-324, 1e-17, 0.3, 1e9, 1e292, 9e307, F64.max_value()])
}

fn any_model() -> Model {
  var model = Model.new()
  for name in ["a", "b", "c"] { model.add_counter(name, any_amount()) }
  for i in 0..sim.one_of([1, 2, 3, 8, 9, 17]) {
    factor = sim.one_of(["1", "0.3", "0", "-0", "1e-320", "1e-308", "1e20", "1e280"])
    law = sim.one_of(["", "* a", "* a * b", "* min(b, c)", "/ (1 + c)", "* exp(-a)"])
    model.add_event(Event {
      name: "e{i}",
      rate: "{factor} {law}",
      consumes: any_amounts(),
      produces: any_amounts(),
      delayed: List.filled_by(Sim.below(3), j => Delayed {
        name: "d{i}.{j}",
        after: any_time(),
        consumes: any_amounts(),
        produces: any_amounts(),
      }),
    })
  }

  for i in 0..Sim.below(4) {
    changes = any_amounts().map(((name, n)) => sim.one_of([
      Change.add(name, n),
      Change.set(name, n),
      Change.remove_up_to(name, n),
    ]))
    model.add_interruption(Interruption { name: "v{i}", at: any_time(), changes })
  }

  model.add_measure("m", sim.one_of(["a - b", "if(a > c, 1.7e308, -1.7e308)", "1e-320 * b"]))
  model
}

fn any_numbers(seed: Int) -> Numbers {
  var rng = random.new(seed)
  edges = [0.0, -0.0, 5e-324, 1e-17, 0.5, 1.0.nextafter(0.0)]
  numbers = List.filled_by(60, _ => if rng.chance(0.3) { edges[rng.below(6)] } else { rng.float() })
  Numbers.new(numbers)
}

test "at the limits of its numbers, a history goes and fails just as single steps do" (seed: Int) {
  var run = Simulation.new(any_model(), any_numbers(seed)) catch error {
    expect error is :invalid_rate(_, rate) and rate == F64.infinity()
    return
  }

  var stepped = copy run, ending: Text = "nothing left"
  happenings = run.history().happenings catch stopped {
    ending = "{stopped}"
    stopped.happenings
  }

  for happening in happenings { expect stepped.step() == :happened(happening) }
  last = stepped.step() catch error {
    expect ending == "{error}"
    return
  }

  expect last == :nothing_left and ending == "nothing left"
}

fn has_means_in_range(summary: Summary) -> Bool {
  summary.measure("m") is some(m)
    and m.lowest <= m.mean <= m.highest
    and ["a", "b", "c"].all(
      name => summary.counter(name) is some(it) and F64(it.lowest) <= it.mean <= F64(it.highest)
    )
}

test "at the limits of their numbers, summaries go and fail just as snapshots do" (seed: Int) {
  var run = Simulation.new(any_model(), any_numbers(seed)) catch :invalid_rate(_, _) { return }
  var watched = copy run, ending: Text = "", expected_ending: Text = ""
  ends = List.filled_by(4, _ => sim.one_of([any_time(), F64.infinity()])).sorted_by(end => end)
  limit = sim.one_of([0, 1, 2, 5, 1000, 1000])
  snapshots = watched.snapshots(ends, limit) catch stopped {
    expected_ending = "{stopped}"
    stopped.snapshots
  }

  summaries = run.summaries(ends, limit) catch stopped {
    ending = "{stopped}"
    stopped.summaries
  }

  expect ending == expected_ending and run.now == watched.now
  expect summaries.map(it => (it.counter("a")?.last, it.is_finished))
    == snapshots.map(it => (it.count("a"), it.is_finished))
  expect summaries.all(has_means_in_range)
}
