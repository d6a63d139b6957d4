import nextevent {
  Amounts, Change, Delayed, Event, History, Interruption, Model, Numbers, RandomSource, Simulation,
  Stopped,
}
import random
import tasks
import ./helpers { decay, has_happened, model_of, waits }

test "a history has everything up to its time, and the next one carries on from there" {
  var run = Simulation.new(decay(3), waits([3.0, 2.0, 1.0, 1.0]))
  first = run.history(until: 2.5)
  expect first.happenings.map(it => it.time.round_to(9)) == [1.0, 2.0]
  expect first.ending == :reached_time and run.now == 2.5

  rest = run.history()
  expect rest.happenings.map(it => it.time.round_to(9)) == [3.0]
  expect rest.ending == :nothing_left and run.now == rest.happenings[0].time
}

test "a limit stops a system that explodes, at the last thing that happened" {
  split = Event { name: "split", rate: "cells ^ 2", produces: [("cells", 1)] }
  var run = Simulation.new(model_of([("cells", 1)], [split]), random.new(1))
  history = run.history(until: 1000.0, limit: 50)
  expect history.happenings.size == 50 and history.ending == :reached_limit
  expect run.count("cells") == 51 and run.now == history.happenings[49].time
}

test "a limit is only reported if it cut something off" {
  var run = Simulation.new(decay(3), waits([3.0, 2.0, 1.0, 1.0]))
  expect run.history(limit: 0).ending == :reached_limit
  expect run.history(until: 2.5, limit: 2).ending == :reached_time
  expect run.history(limit: 1).ending == :nothing_left
}

test "a run that goes wrong hands over what happened before that" {
  var run = Simulation.new(decay(3), waits([3.0, 2.0]))
  _ = run.history() catch stopped {
    expect stopped.error == :out_of_random_numbers and stopped.happenings.size == 1
    expect "{stopped}" == "the random numbers have run out"
    return
  }

  panic("the history needs more numbers than it was given")
}

test "a copy of a run carries on by itself, in the same way" (seed: Int) {
  var run = Simulation.new(decay(20), random.new(seed))
  _ = run.history(limit: 5)
  var fork = copy run
  expect fork.history() == run.history()
}

test "a copy's new source only supplies the numbers that haven't been taken yet" {
  rivals = ["first", "second"].map(name => Event { name, rate: "1", consumes: [("item", 1)] })
  var run = Simulation.new(model_of([("item", 1)], rivals), Numbers.new([0.75, 0.5]))
  var fork = copy run
  fork.source = Numbers.new([0.1, 0.9, 0.5])
  expect fork.history().happenings is [only]
    and only.cause == :fired("second")
    and only.time.is_near(2.0.ln(), 1e-15)
  expect fork.source.next_number() == 0.9 and run.source.next_number() is none
}

// Small models take a path of their own, so each of these is also tried with many counters.
fn padded(take model: Model) -> Model {
  var wide = take model
  for i in 0..each(0, 20) { wide.add_counter("spare_{i}", 0) }
  wide
}

test "a history stops short of any step that would overflow a count" {
  gifts: Amounts = [("a", 1), ("b", 1), ("c", 1), ("d", 1)]
  full = each(0..4)
  counters =
    List.filled_by(4, i => (gifts[i].0[..], if i == full { Int.max_value() - 2 } else { 0 }))
  var model = model_of(counters, [])
  match each(0..3) {
    0 => model.add_event(Event { name: "give", rate: "1", produces: gifts })
    1 => model.add_event(Event {
      name: "send",
      rate: "1",
      delayed: [Delayed { name: "give", after: 1.0, produces: gifts }],
    })
    else => for day in 0..3 {
      model.add_interruption(Interruption {
        name: "give",
        at: F64(day),
        changes: gifts.map(it => Change.add(it.0, it.1)),
      })
    }
  }

  var run = Simulation.new(padded(model), random.new(1))
  expect run.history() fails Stopped { error: :count_overflow(_), .. }
  for (name, initial) in counters { expect run.count(name) == initial + 2 }
}

test "a history that runs out of random numbers carries on when it's given more" {
  var run = Simulation.new(padded(decay(3)), waits([3.0, 2.0]))
  expect run.history() fails Stopped { error: :out_of_random_numbers, .. }
  expect run.count("atoms") == 2 and run.now.round_to(9) == 1.0

  run.source = waits([1.0, 1.0])
  expect run.history().happenings.map(it => it.time.round_to(9)) == [2.0, 3.0]
}

test "of two rates that turn invalid together, the one on the earlier counter is reported" {
  step = Event { name: "step", rate: "1 - 2 * b", produces: [("a", 1), ("b", 1)] }
  model = model_of([("a", 0), ("b", 0)], [step, Event { name: "other", rate: "-a" }])
  var run = Simulation.new(padded(model), random.new(1))
  expect run.history() fails Stopped { error: :invalid_rate("other", _), .. }
}

// It's large enough that a history prefetches, which single steps never do.
test "a large model's history is the same as its single steps" {
  stations = 2100
  var ring = Model.new()
  for i in 0..stations { ring.add_counter("q{i}", i % 3) }
  for i in 0..stations {
    next: Amounts = [("q{(i + 1) % stations}", 1)]
    walk = Delayed { name: "walk", after: 0.002, produces: next }
    serve = Event { name: "{i}", rate: "sqrt(q{i})", consumes: [("q{i}", 1)] }
    ring.add_event(
      if i % 2 == 0 {
        Event { ..serve, produces: next }
      } else {
        Event { ..serve, delayed: [walk] }
      }
    )
  }

  var run = Simulation.new(ring, random.new(1)), stepped = copy run
  for happening in run.history(limit: 300).happenings {
    expect stepped.step() == :happened(happening)
  }
}

test "a history stops short of an overflow that comes after many firings" {
  var model = model_of([("n", Int.max_value())], [])
  late = Delayed { name: "late", after: 90.0 }
  if each(false, true) {
    model.add_event(Event { name: "tick", rate: "1" })
    model.add_interruption(Interruption { name: "gift", at: 50.0, changes: [:add("n", 1)] })
  } else {
    // The gift overtakes the landing that's booked just before it.
    gift = Delayed { name: "gift", after: 50.0, produces: [("n", 1)] }
    model.add_event(Event { name: "tick", rate: "1", delayed: [late, gift] })
  }

  var run = Simulation.new(padded(model), random.new(1)), stepped = copy run
  _ = run.history() catch stopped {
    for happening in stopped.happenings { expect stepped.step() == :happened(happening) }
    expect stepped.step() fails :count_overflow("n")
    expect stopped.error == :count_overflow("n") and run.count("n") == Int.max_value()
    return
  }

  panic("the gift doesn't fit")
}

test "a small model's event can change more counts than the quick path holds" {
  counters = [("a", 0), ("b", 0), ("c", 0), ("d", 0), ("source", 30)]
  split = Event {
    name: "split",
    rate: "source",
    consumes: [("source", 1)],
    produces: [("a", 1), ("b", 2), ("c", 3), ("d", 4)],
  }

  var run = Simulation.new(model_of(counters, [split]), random.new(1))
  expect run.snapshots([F64.infinity()])[0].counts == [30, 60, 90, 120, 0]
}

test "a history reports the bad number that its source gave, and only that one is used up" {
  var numbers = List.filled(60, 0.5)
  numbers[40] = each(1.0, -0.5)
  var run = Simulation.new(padded(decay(58)), Numbers.new(numbers))
  _ = run.history() catch stopped {
    expect stopped.error == :invalid_random_number(numbers[40]) and stopped.happenings.size == 39
    expect run.history().happenings.size == 19 and run.source.next_number() is none
    return
  }

  panic("the run has to come to the bad number")
}

fn history_with_glow(model: Model, seed: Int) -> History {
  var own = copy model
  if seed % 2 == 0 { own.add_event(Event { name: "glow", rate: "atoms" }) }
  var run = Simulation.new(own, random.new(seed))
  _ = run.history(limit: 5)
  _ = tasks.sleep(1ms)
  run.history()
}

test "runs that share a model at the same time don't affect each other" {
  model = padded(decay(20))
  seeds = [1, 2, 3, 4, 5]
  expect tasks.map(seeds, seed => history_with_glow(model, seed))
    == seeds.map(seed => history_with_glow(decay(20), seed))
}

fn growth(rate: Str) -> Simulation<Numbers> {
  grow = Event { name: "grow", rate, produces: [("n", 1)] }
  Simulation.new(model_of([("n", 1)], [grow]), Numbers.new([0.5, 0.5, 0.5]))
}

test "a rate that's 0 on paper can be just below 0 in floats" {
  var run = growth("0.3 - 0.1 * n")
  expect run.history() fails stopped
    and stopped.happenings.map(it => it.cause) == [:fired("grow"), :fired("grow")]
    and stopped.error is :invalid_rate("grow", rate)
    and -1e-16 < rate < 0.0
}

test "a rate that subtracts whole numbers before it multiplies reaches exactly 0" {
  var run = growth("0.1 * (3 - n)")
  history = run.history()
  expect history.happenings is [first, second]
    and has_happened(:happened(first), 5.0 * 2.0.ln(), :fired("grow"))
    and has_happened(:happened(second), 15.0 * 2.0.ln(), :fired("grow"))
  expect history.ending == :nothing_left and run.count("n") == 3
}

test "a rate that's too small for a float is 0, even for an event with no wait" {
  model = model_of([], [Event { name: "rare", rate: "1e-999" }])
  var run = Simulation.new(model, Numbers.new([0.0]))
  expect run.is_finished()
  expect run.history() == History { happenings: [], ending: :nothing_left }
}
