// Compares the package with a slow and obvious simulator, which shares none of its code. That one
// works out every rate and looks at every clock on every step, and its formulas are plain
// functions.

import nextevent {
  Amounts, Cause, Change, Delayed, Event, Happening, Interruption, Model, Simulation,
}
import random

// Everything is drawn from a few values, so that events compete for the same counters.
type Counter = a | b | c
type Small = Int where 0 <= it <= 3

type Law =
  | constant
  | linear(Counter)
  | product(Counter, Counter)
  | crowded(Counter)
  | below(Counter)

data Portion { counter: Counter, amount: Small }
type Portions = List<Portion> where it.size <= 3
data Later { after: Small, consumes: Portions, produces: Portions }

data Reaction { law: Law, consumes: Portions, produces: Portions, delayed: List<Later> }
  where delayed.size <= 2

type Verb = add | remove_up_to | set
data Visit { at: Small, verb: Verb, portion: Portion }

data System { initial: [Small; 3], reactions: List<Reaction>, visits: List<Visit> }
  where reactions.size <= 8 and visits.size <= 4

fn Law.formula(self) -> Text {
  match self {
    :constant => "1.5"
    :linear(x) => "0.7 * {x.name}"
    :product(x, y) => "{x.name} * {y.name} / 4"
    :crowded(x) => "2 / (1 + {x.name})"
    :below(x) => "{x.name} < 2"
  }
}

fn Law.rate(self, counts: [Int]) -> F64 {
  match self {
    :constant => 1.5
    :linear(x) => 0.7 * F64(counts[Int(x)])
    :product(x, y) => F64(counts[Int(x)] * counts[Int(y)]) / 4.0
    :crowded(x) => 2.0 / F64(1 + counts[Int(x)])
    :below(x) => if counts[Int(x)] < 2 { 1.0 } else { 0.0 }
  }
}

fn amounts(portions: [Portion]) -> Amounts {
  portions.map(it => (Text(it.counter.name), Int(it.amount)))
}

fn System.model(self) -> Model {
  var model = Model.new()
  for counter in Counter.all { model.add_counter(counter.name, @initial[Int(counter)]) }
  for i, reaction in @reactions {
    var delayed = List<Delayed>()
    for j, later in reaction.delayed {
      delayed.push(Delayed {
        name: "{i}.{j}",
        after: F64(later.after),
        consumes: amounts(later.consumes),
        produces: amounts(later.produces),
      })
    }

    model.add_event(Event {
      name: "{i}",
      rate: reaction.law.formula(),
      consumes: amounts(reaction.consumes),
      produces: amounts(reaction.produces),
      delayed,
    })
  }

  for i, visit in @visits {
    Portion { counter, amount } = visit.portion
    change: Change = match visit.verb {
      :add => :add(counter.name, amount)
      :remove_up_to => :remove_up_to(counter.name, amount)
      :set => :set(counter.name, amount)
    }

    model.add_interruption(Interruption { name: "{i}", at: F64(visit.at), changes: [change] })
  }

  model
}

type Task = visit(Int) | land(Int, Int, F64) | fire(Int)

type PlainRun {
  system: System,
  rng: random.Rng,
  counts: List<Int>,
  now: F64 = 0.0,
  short_landings: Int = 0,

  // A reaction fires when the integral of its rate over time has used this up.
  work: List<F64> = [],
  pending: List<(F64, Task)> = [],
}

fn PlainRun.new(take system: System, seed: Int) -> PlainRun {
  var run = PlainRun { system, rng: random.new(seed), counts: system.initial.map(it => Int(it)) }
  for _ in system.reactions { run.work.push(run.new_work()) }
  for i, visit in system.visits { run.pending.push((F64(visit.at), :visit(i))) }
  run
}

fn PlainRun.new_work(edit self) -> F64 { -(1.0 - @rng.float()).ln() }

fn PlainRun.rate(self, reaction: Reaction) -> F64 {
  var left = copy @counts
  add(edit left, reaction.consumes, -1)
  if left.any(it => it < 0) { 0.0 } else { reaction.law.rate(@counts) }
}

fn add(edit counts: List<Int>, portions: [Portion], sign: Int) {
  for portion in portions { counts[Int(portion.counter)] += sign * portion.amount }
}

fn PlainRun.step(edit self) -> Happening? {
  rates = @system.reactions.map(it => @rate(it))
  var candidates = copy @pending
  for i, rate in rates {
    if rate > 0.0 { candidates.push((@now + @work[i] / rate, :fire(i))) }
  }

  first = try candidates.find_min_by(it => it.0)
  (time, task) = candidates[first]
  if first < @pending.size { @pending.remove(first) }
  for i, rate in rates { @work[i] -= rate * (time - @now) }
  @now = time
  Happening { time, cause: @perform(task) }
}

fn PlainRun.perform(edit self, task: Task) -> Cause {
  match task {
    :fire(i) => {
      reaction = @system.reactions[i]
      add(edit @counts, reaction.consumes, -1)
      add(edit @counts, reaction.produces, 1)
      for j, later in reaction.delayed {
        @pending.push((@now + F64(later.after), :land(i, j, @now)))
      }

      @work[i] = @new_work()
      :fired("{i}")
    }
    :land(i, j, fired_at) => {
      later = @system.reactions[i].delayed[j]
      add(edit @counts, later.consumes, -1)
      if @counts.any(it => it < 0) { @short_landings += 1 }
      for edit count in @counts { count = max(count, 0) }
      add(edit @counts, later.produces, 1)
      :landed("{i}.{j}", fired_at)
    }
    :visit(i) => {
      Visit { verb, portion, .. } = @system.visits[i]
      edit count = @counts[Int(portion.counter)]
      count = match verb {
        :add => count + portion.amount
        :remove_up_to => max(count - portion.amount, 0)
        :set => portion.amount
      }

      :interrupted("{i}")
    }
  }
}

// The two round differently, so their times agree only closely.
fn is_close(a: F64, b: F64) -> Bool { (a - b).abs() <= 1e-9 }

fn agree(a: Happening, b: Happening) -> Bool {
  is_close(a.time, b.time) and match (a.cause, b.cause) {
    (:landed(x, from_x), :landed(y, from_y)) => x == y and is_close(from_x, from_y)
    else => a.cause == b.cause
  }
}

test "any system runs as it does in the plain simulator" (system: System, seed: Int) {
  var run = Simulation.new(system.model(), random.new(seed)), plain = PlainRun(system, seed)
  for _ in 0..100 {
    before = run.now
    expected = plain.step() else {
      expect run.is_finished() and run.step() == :nothing_left
      return
    }

    expect not run.is_finished()
    expect run.step() is :happened(happening) and agree(happening, expected)
    expect run.now >= before and run.short_landings() == plain.short_landings
    expect Counter.all.all(it => run.count(it.name) == plain.counts[Int(it)])
  }
}
