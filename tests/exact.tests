// Checks that tuning changes no answer, by comparing the package with a plain simulator that rounds
// just as it does. The two have to agree on every bit of every time, on every failure, and on how
// many rates are worked out. This one searches whole lists, and shares no code with the package.

import nextevent {
  Amounts, Cause, Change, Delayed, Event, Figures, Happening, Interruption, Model, Numbers,
  RandomSource, RunError, Simulation, Snapshot, Step, Summary,
}
import random
import sim

type Law = number(F64) | count(Int) | call(Text, List<Law>)

// A counter's position, and an amount.
type Portions = List<(Int, Int)>

data Later { after: F64, consumes: Portions = [], produces: Portions }

data Reaction {
  law: Law,
  consumes: Portions = [],
  produces: Portions = [],
  delayed: List<Later> = [],
}

type Verb = add | remove_up_to | set
data Visit { at: F64, changes: List<(Verb, Int, Int)> }

data System {
  initial: List<Int>,
  reactions: List<Reaction>,
  visits: List<Visit> = [],
  measures: List<Law> = [],
}

fn Law.formula(self) -> Text {
  match self {
    :number(number) => "{number}"
    :count(counter) => "c{counter}"
    :call(name, [a, b]) if not name[0].is_letter() => "({a.formula()} {name} {b.formula()})"
    :call(name, arguments) => "{name}({arguments.map(it => it.formula()).join(", ")})"
  }
}

fn Law.value(self, counts: [Int]) -> F64 {
  match self {
    :number(number) => number
    :count(counter) => F64(counts[counter])
    :call(name, arguments) => match (name[..], arguments.map(it => it.value(counts))) {
      ("+", [a, b]) => a + b
      ("-", [a, b]) => a - b
      ("*", [a, b]) => a * b
      ("/", [a, b]) => a / b
      ("min", [a, b]) => min(a, b)
      ("max", [a, b]) => max(a, b)
      ("<", [a, b]) => if a.is_nan() or b.is_nan() { F64.nan() } else { F64(Int(a < b)) }
      ("sqrt", [a]) => a.sqrt()
      ("if", [test, a, b]) => if test.is_nan() { test } else if test != 0.0 { a } else { b }
      else => panic("no law uses {name}")
    }
  }
}

fn Law.reads(self, counter: Int) -> Bool {
  match self {
    :number(_) => false
    :count(read_counter) => read_counter == counter
    :call(_, arguments) => arguments.any(it => it.reads(counter))
  }
}

fn amounts(portions: Portions) -> Amounts { portions.map(it => ("c{it.0}", it.1)) }

fn total(portions: Portions, counter: Int) -> Int {
  portions.sum(it => if it.0 == counter { it.1 } else { 0 })
}

fn System.model(self) -> Model {
  var model = Model.new()
  for counter, initial in @initial { model.add_counter("c{counter}", initial) }
  for i, law in @measures { model.add_measure("m{i}", law.formula()) }
  for i, reaction in @reactions {
    model.add_event(Event {
      name: "e{i}",
      rate: reaction.law.formula(),
      consumes: amounts(reaction.consumes),
      produces: amounts(reaction.produces),
      delayed: List.filled_by(reaction.delayed.size, j => Delayed {
        name: "d{i}.{j}",
        after: reaction.delayed[j].after,
        consumes: amounts(reaction.delayed[j].consumes),
        produces: amounts(reaction.delayed[j].produces),
      }),
    })
  }

  for i, visit in @visits {
    changes = visit.changes.map(((verb, counter, amount)) => match verb {
      :add => Change.add("c{counter}", amount)
      :remove_up_to => Change.remove_up_to("c{counter}", amount)
      :set => Change.set("c{counter}", amount)
    })

    model.add_interruption(Interruption { name: "v{i}", at: visit.at, changes })
  }

  model
}

// A time, and what rounding it to a float has lost.
type When = (F64, F64)

const unreachable: When = (F64.infinity(), 0.0)

fn later(start: When, wait: F64) -> When {
  guess = start.0 + (start.1 + wait)
  taken = guess - start.0
  lost = (start.0 - (guess - taken)) + (wait - taken) + start.1
  time = guess + lost
  rest = lost - (time - guess)
  if rest.is_finite() { (time, rest) } else { unreachable }
}

data Timer { work: F64, rate: F64 = 0.0, since: When = (0.0, 0.0) }
type Task = visit(Int) | land(Int, Int, F64) | fire(Int)

type PlainRun<Source: RandomSource> {
  system: System,
  source: Source,
  counts: List<Int>,
  now: When = (0.0, 0.0),
  timers: List<Timer> = [],
  pending: List<(When, Task)> = [],
  rate_updates: Int = 0,
  short_landings: Int = 0,
  failure: RunError? = none,
}

fn PlainRun.new(take system: System, take source: Source) -> PlainRun<Source> {
  var run = PlainRun { system, source, counts: system.initial }
  for _ in system.reactions { run.timers.push(Timer { work: run.new_work() }) }
  for i in 0..system.reactions.size { run.update(i) }
  for i, visit in system.visits { run.pending.push(((visit.at, 0.0), :visit(i))) }
  run
}

fn PlainRun.new_work(edit self) -> F64 {
  -(-(@source.next_number() else panic("the tests give enough numbers"))).log1p()
}

fn PlainRun.update(edit self, i: Int) {
  @rate_updates += 1
  reaction = @system.reactions[i]
  has_inputs = reaction.consumes.all(it => @counts[it.0] >= total(reaction.consumes, it.0))
  var rate = if has_inputs { reaction.law.value(@counts) } else { 0.0 }
  if not (rate >= 0.0 and rate.is_finite()) {
    if @failure is none { @failure = RunError.invalid_rate("e{i}", rate) }
    rate = 0.0
  }

  edit timer = @timers[i]
  if rate == timer.rate { return }
  elapsed = (@now.0 - timer.since.0) + (@now.1 - timer.since.1)
  timer = Timer { work: timer.work - timer.rate * elapsed, rate, since: @now }
}

// Interruptions, landings and events, in the order that breaks their ties.
fn PlainRun.candidates(self) -> List<(When, Task)> {
  var all = copy @pending
  for i, timer in @timers {
    if timer.rate == 0.0 { continue }
    all.push((later(timer.since, max(timer.work, 0.0) / timer.rate), :fire(i)))
  }

  all
}

fn PlainRun.is_finished(self) -> Bool { @failure is none and @candidates().is_empty() }

fn PlainRun.step(edit self) -> Happening? {
  candidates = @candidates()
  first = try candidates.find_min_by(it => it.0)
  (when, task) = candidates[first]
  if not when.0.is_finite() {
    @failure = RunError.time_overflow
    return none
  }

  // Rounding mustn't be what decides between two events.
  second = candidates.filter(it => it.1 is :fire(_) and it.1 != task).min_by(it => it.0)
  if task is :fire(i) and second is some((next, :fire(j))) {
    if min(@timers[i].rate * when.1.abs(), @timers[j].rate * next.1.abs()) > 2e10 {
      @failure = RunError.too_fast("e{i}", "e{j}")
      return none
    }
  }

  if first < @pending.size { @pending.remove(first) }
  @now = when
  before = copy @counts
  cause = @perform(task)

  var affected = List<Int>()
  for counter, count in @counts {
    if count == before[counter] { continue }
    for i, reaction in @system.reactions {
      if reaction.law.reads(counter) or total(reaction.consumes, counter) > 0 {
        affected.push_unique(i)
      }
    }
  }

  for i in affected { @update(i) }
  Happening { time: when.0, cause }
}

fn PlainRun.perform(edit self, task: Task) -> Cause {
  match task {
    :fire(i) => {
      reaction = @system.reactions[i]
      for (counter, amount) in reaction.consumes { @counts[counter] -= amount }
      for (counter, amount) in reaction.produces { @counts[counter] += amount }
      for j, effect in reaction.delayed {
        @pending.push((later(@now, effect.after), :land(i, j, @now.0)))
      }

      @timers[i] = Timer { work: @new_work(), rate: @timers[i].rate, since: @now }
      :fired("e{i}")
    }
    :land(i, j, fired_at) => {
      effect = @system.reactions[i].delayed[j]
      if effect.consumes.any(it => @counts[it.0] < total(effect.consumes, it.0)) {
        @short_landings += 1
      }

      for (counter, amount) in effect.consumes { @counts[counter] -= min(amount, @counts[counter]) }
      for (counter, amount) in effect.produces { @counts[counter] += amount }
      :landed("d{i}.{j}", fired_at)
    }
    :visit(i) => {
      for (verb, counter, amount) in @system.visits[i].changes {
        @counts[counter] = match verb {
          :add => @counts[counter] + amount
          :remove_up_to => max(@counts[counter] - amount, 0)
          :set => amount
        }
      }

      :interrupted("v{i}")
    }
  }
}

// Failures are compared as text, since they can hold a NaN.
fn compare<Source: RandomSource + Copy>(system: System, source: Source, steps: Int) {
  compare_steps(system, source, steps)
  compare_history(system, source, steps)
  compare_mixed_calls(system, source, steps)
  compare_summaries(system, source, steps)
}

// A plain run, and what it has done. `states` and `sources` have an item for its start, and then
// one for each happening.
data Recording<Source: RandomSource> {
  plain: PlainRun<Source>,
  happenings: List<Happening>,
  states: List<List<Int>>,
  sources: List<Source>,
}

// Returns none if the system can't start.
fn record<Source: RandomSource + Copy>(
  system: System,
  source: Source,
  limit: Int,
) -> Recording<Source>? {
  var plain = PlainRun<Source>.new(system, source), happenings = List<Happening>()
  if plain.failure is not none { return none }

  var states = [copy plain.counts].list(), sources = [copy plain.source].list()
  while happenings.size < limit and plain.failure is none and plain.step() is some(happening) {
    happenings.push(happening)
    states.push(plain.counts)
    sources.push(plain.source)
  }

  Recording { plain, happenings, states, sources }
}

// The run has had the first `done` happenings. Its history has the rest, and ends in the same way.
fn Recording.check_rest(self, edit run: Simulation<Source>, done: Int, limit: Int) {
  rest = run.history(limit: limit).happenings catch stopped {
    expect @plain.failure is some(failure) and "{stopped.error}" == "{failure}"
    stopped.happenings
  }

  expect rest == @happenings[done..] and run.rate_updates() == @plain.rate_updates
  expect run.short_landings() == @plain.short_landings
}

fn Recording.check_snapshots(self, snapshots: [Snapshot]) {
  for snapshot in snapshots {
    due = @happenings.count(it => it.time <= snapshot.time)
    expect snapshot.counts.map(it => Int(it)) == @states[due]
  }
}

// However a run is cut up by snapshots, pauses and limits, it takes the same random numbers, and
// has the same history.
fn compare_mixed_calls<Source: RandomSource + Copy>(system: System, source: Source, limit: Int) {
  recording = record(system, source, limit) else return
  expected = recording.happenings

  // More may be due at the last time, or the run may fail there, so the calls stop short of it.
  end = expected.last()?.time else return
  var run = Simulation.new(system.model(), source), done = 0
  for _ in 0..12 {
    next = expected[min(done + Sim.below(12), expected.size - 1)].time
    time = sim.one_of([next, max(run.now, next.nextafter(0.0)), run.now + (next - run.now) / 2.0])
    if time >= end { break }
    due = expected.count(it => it.time <= time)
    match Sim.below(3) {
      0 => {
        recording.check_snapshots(run.snapshots([time, run.now]))
        done = due
      }
      1 => {
        most = Sim.below(12)
        stop = min(due, done + most)
        expect run.history(until: time, limit: most).happenings == expected[done..stop]
        done = stop
      }
      else => {
        expect run.step(until: time)
          == if due > done { Step.happened(expected[done]) } else { Step.reached_time }
        done = min(due, done + 1)
      }
    }

    expect coming_number(run.source) == coming_number(recording.sources[done])
  }

  recording.check_rest(edit run, done, limit: expected.size - done)
}

fn coming_number<Source: RandomSource + Copy>(source: Source) -> F64? {
  var ahead = copy source
  ahead.next_number()
}

// Histories and snapshots take a quicker path than single steps do.
fn compare_history<Source: RandomSource + Copy>(system: System, source: Source, limit: Int) {
  recording = record(system, source, limit) else return
  expected = recording.happenings
  var run = Simulation.new(system.model(), source), watched = copy run
  recording.check_rest(edit run, done: 0, limit: limit)
  expect run.now == (expected.last()?.time else 0.0)

  // More may be due at the last time, so that one is left out.
  times = expected.map(it => it.time).filter(time => time < run.now and Sim.below(8) == 0)
  recording.check_snapshots(watched.snapshots(times))
}

fn compare_steps<Source: RandomSource + Copy>(system: System, source: Source, steps: Int) {
  var plain = PlainRun<Source>.new(system, source)
  var run = Simulation.new(system.model(), source) catch error {
    expect plain.failure is some(failure) and "{error}" == "{failure}"
    return
  }

  for _ in 0..steps {
    expect run.rate_updates() == plain.rate_updates and run.short_landings() == plain.short_landings
    expect run.is_finished() == plain.is_finished()
    expected = if plain.failure is none { plain.step() } else { none }
    step = run.step() catch error {
      expect expected is none and plain.failure is some(failure) and "{error}" == "{failure}"
      expect coming_number(run.source) == coming_number(plain.source)
      return
    }

    happening = expected else {
      expect step == :nothing_left and plain.failure is none
      return
    }

    expect step == :happened(happening)
    for counter, count in plain.counts { expect run.count("c{counter}") == count }
  }

  expect run.source.next_number() == plain.source.next_number()
}

// Summaries tell of the plain run's happenings and counts, and leave the rest of its history as it
// is.
fn compare_summaries<Source: RandomSource + Copy>(system: System, source: Source, limit: Int) {
  recording = record(system, source, limit) else return
  expected = recording.happenings
  is_over = recording.plain.is_finished()
  ends = any_ends(expected, is_over)
  var run = Simulation.new(system.model(), source), failure: RunError? = none
  summaries = run.summaries(ends) catch stopped {
    failure = stopped.error
    stopped.summaries
  }

  var start = 0.0, done = 0, completed = 0, fault: RunError? = none
  for end in ends {
    due = expected.count(it => it.time <= end)
    times = [start] + expected[done..due].map(it => it.time)
    states = recording.states[done..due + 1]
    if system.first_fault(states) is some((at, measure)) {
      fault = :invalid_measure("m{measure}", times[at])
      start = times[at]
      done += at
      break
    }

    summary = summaries[completed]
    expect summary.start == start
      and summary.end == if end.is_finite() { end } else { times[due - done] }
    expect summary.is_finished == (is_over and due == expected.size)
    system.check_figures(summary, states, times)
    system.check_totals(summary, expected[done..due])
    start = summary.end
    done = due
    completed += 1
  }

  expect failure == fault and summaries.size == completed and run.now == start
  recording.check_rest(edit run, done, limit: expected.size - done)
}

// Ends at, just before and well before some happenings. They stop short of the last time, unless
// it's known that nothing comes after it.
fn any_ends(happenings: [Happening], is_over: Bool) -> List<F64> {
  times = [0.0] + happenings.map(it => it.time)
  ends = List.filled_by(Sim.below(6), _ => {
    time = sim.one_of(times)
    sim.one_of([time, time, time.nextafter(0.0), 0.7 * time, 2.0 * time, F64.infinity()])
  })

  ends.filter(end => is_over or end < times[times.size - 1]).sorted_by(end => end)
}

// The first state in which a measure isn't finite, and the first such measure.
fn System.first_fault(self, states: [List<Int>]) -> (Int, Int)? {
  for at, counts in states {
    if @measures.find_where(law => not law.value(counts).is_finite()) is some(i) { return (at, i) }
  }

  none
}

// Each state began at the time with the same position.
fn System.check_figures(self, summary: Summary, states: [List<Int>], times: [F64]) {
  for i in 0..@initial.size {
    it = summary.counter("c{i}") else panic("each counter has figures")
    as_floats = Figures {
      last: F64(it.last),
      mean: it.mean,
      lowest: F64(it.lowest),
      highest: F64(it.highest),
      highest_at: it.highest_at,
    }

    check_series(as_floats, states.map(counts => F64(counts[i])), times, summary.end)
  }

  for i, law in @measures {
    it = summary.measure("m{i}") else panic("each measure has figures")
    check_series(it, states.map(counts => law.value(counts)), times, summary.end)
  }
}

fn check_series(it: Figures<F64>, values: [F64], times: [F64], end: F64) {
  expect it.last == values.last()
  expect values.has(it.lowest) and values.all(value => it.lowest <= value <= it.highest)
  expect values.find(it.highest) is some(at) and it.highest_at == times[at]

  var area = 0.0
  for i, value in values {
    area += value * (((times.get(i + 1) else end) - times[i]) / (end - times[0]))
  }

  mean = if end == times[0] { it.last } else { area }

  // The second term allows for values so small that each product loses most of its digits.
  expect it.mean.is_near(mean, 1e-13 * max(-it.lowest, it.highest) + 1e-320)
  expect it.lowest <= it.mean <= it.highest
}

fn System.check_totals(self, summary: Summary, happenings: [Happening]) {
  var totals = Map<Text, Int>()
  for happening in happenings {
    match happening.cause {
      :fired(name) | :landed(name, _) | :interrupted(name) => totals.increment(name)
    }
  }

  for i, reaction in @reactions {
    expect summary.fired("e{i}") == (totals.get("e{i}") else 0)
    for j in 0..reaction.delayed.size {
      expect summary.landed("d{i}.{j}") == (totals.get("d{i}.{j}") else 0)
    }
  }

  for i in 0..@visits.size {
    expect summary.interrupted("v{i}") == (totals.get("v{i}") else 0)
  }
}

fn of(name: Str, a: Law, b: Law) -> Law { :call(name, [a, b]) }
fn scaled(factor: F64, law: Law) -> Law { of("*", :number(factor), law) }

test "the machine shop runs just as it does in the plain simulator" (seed: Int) {
  (working, broken, mechanics) = (0, 1, 2)
  breakdown = Reaction {
    law: scaled(0.06, :count(working)),
    consumes: [(working, 1)],
    produces: [(broken, 1)],
  }

  repair = Reaction {
    law: scaled(0.5, of("min", :count(broken), :count(mechanics))),
    consumes: [(broken, 1)],
    delayed: [Later { after: 2.0, produces: [(working, 1)] }],
  }

  visits = List.filled_by(20, i => Visit {
    at: F64(24 * (i / 2) + 16 + 8 * (i % 2)),
    changes: [(:set, mechanics, 2 * (i % 2))],
  })

  shop = System { initial: [10, 0, 2], reactions: [breakdown, repair], visits }
  compare(shop, random.new(seed), steps: 300)
}

test "a region of herds runs just as it does in the plain simulator" {
  herds = 40
  var region = System { initial: [], reactions: [] }, rng = random.new(1)
  for herd in 0..herds {
    (healthy, sick, immune) = (3 * herd, 3 * herd + 1, 3 * herd + 2)
    region.initial.extend([20, Int(herd < 5), 0])
    var nearby = Law.count(3 * rng.below(herds) + 1)
    for _ in 1..4 { nearby = of("+", nearby, :count(3 * rng.below(herds) + 1)) }
    pressure = of("+", scaled(0.4, :count(sick)), scaled(0.1, nearby))
    all = of("+", of("+", :count(healthy), :count(sick)), :count(immune))
    region.reactions.extend([
      Reaction {
        law: of("/", of("*", :count(healthy), pressure), of("max", :number(1.0), all)),
        consumes: [(healthy, 1)],
        delayed: [Later { after: 3.0, produces: [(sick, 1)] }],
      },
      Reaction { law: scaled(0.15, :count(sick)), consumes: [(sick, 1)], produces: [(immune, 1)] },
      Reaction {
        law: scaled(0.01, :count(immune)),
        consumes: [(immune, 1)],
        produces: [(healthy, 1)],
      },
    ])
  }

  compare(region, rng, steps: 3000)
}

// The idle events decide which loop runs it, and a second delay puts the landings out of order.
test "a herd that loses incubating animals runs just as it does in the plain simulator" (
  seed: Int,
) {
  (healthy, incubating, sick) = (0, 1, 2)
  onset = Later { after: 3.0, consumes: [(incubating, 1)], produces: [(sick, 1)] }
  checkup = Later { after: 1.0, consumes: [(sick, 2)], produces: [(sick, sim.one_of([1, 2]))] }
  reactions: List<Reaction> = [
    Reaction {
      law: scaled(0.5, :count(healthy)),
      consumes: [(healthy, 1)],
      produces: [(incubating, 1)],
      delayed: if Sim.below(2) == 0 { [onset] } else { [onset, checkup] },
    },
    Reaction { law: scaled(0.3, :count(incubating)), consumes: [(incubating, 1)] },
    Reaction { law: scaled(0.4, :count(sick)), consumes: [(sick, 1)], produces: [(healthy, 1)] },
  ]

  idle = List.filled(sim.one_of([0, 3, 9]), Reaction { law: :number(0.0) })
  compare(System { initial: [10, 0, 0], reactions: reactions + idle }, random.new(seed), steps: 100)
}

// Some rates are too fast to move a late time, and some too slow for their wait to fit in a float.
fn any_number() -> Law {
  :number(sim.one_of([0.0, 0.1, 0.5, 1.0, 1.0, 2.0, 3.7, 1e12, 1e30, 1e-320]))
}

// A risky law can be negative or NaN, which ends the run.
fn any_law(counters: Int, depth: Int, is_risky: Bool) -> Law {
  if depth == 0 {
    return if Sim.below(3) == 0 { any_number() } else { :count(Sim.below(counters)) }
  }

  a = any_law(counters, Sim.below(depth), is_risky)
  b = any_law(counters, Sim.below(depth), is_risky)
  match Sim.below(if is_risky { 8 } else { 6 }) {
    0 | 1 => of("*", any_number(), a)
    2 | 3 => of(sim.one_of(["+", "*", "min", "max", "<"]), a, b)
    4 => of("/", a, of("max", :number(1.0), b))
    5 => :call("if", [a, b, :call("sqrt", [any_law(counters, depth - 1, is_risky)])])
    else => of(sim.one_of(["-", "/"]), a, b)
  }
}

fn any_portions(counters: Int) -> Portions {
  List.filled_by(
    sim.one_of([0, 1, 1, 1, 2, 3]),
    _ => (Sim.below(counters), sim.one_of([1, 1, 0, 2])),
  )
}

fn any_time() -> F64 { sim.one_of([0.0, 0.1, 1.0, 1.0, 2.0, 3.0, 1e9]) }

fn any_system() -> System {
  counters = sim.one_of([1, 2, 3, 6, 20])
  is_risky = Sim.below(4) == 0
  landings_consume = Sim.below(2) == 0
  System {
    initial: List.filled_by(counters, _ => sim.one_of([0, 1, 2, 5, 30])),
    reactions: List.filled_by(sim.one_of([0, 1, 2, 3, 4, 5, 9, 17, 40]), _ => Reaction {
      law: any_law(counters, Sim.below(4), is_risky),
      consumes: any_portions(counters),
      produces: any_portions(counters),
      delayed: List.filled_by(Sim.below(3), _ => Later {
        after: any_time(),
        consumes: if landings_consume { any_portions(counters) } else { [] },
        produces: any_portions(counters),
      }),
    }),
    visits: List.filled_by(Sim.below(6), _ => Visit {
      at: any_time(),
      changes: List
        .filled_by(counters, i => (sim.one_of(Verb.all), i, Sim.below(4)))
        .filter(_ => Sim.below(2) == 0),
    }),
    measures: List.filled_by(Sim.below(4), _ => any_law(counters, Sim.below(4), is_risky: true)),
  }
}

test "any system runs just as it does in the plain simulator" (seed: Int) {
  compare(any_system(), random.new(seed), steps: 100)
}

test "any system breaks its ties just as the plain simulator does" (seed: Int) {
  var rng = random.new(seed)
  numbers = List.filled_by(200, _ => F64(rng.below(3)) / 4.0)
  compare(any_system(), Numbers.new(numbers), steps: 100)
}
