// A plain simulator that rounds just as the package does. It searches whole lists, and must share
// no code with the package, or with the simulator in tests/plain.tests.

import nextevent { Cause, Happening, RandomSource, RunError }
import ./system { Portions, System }

// A time, and what rounding it to a float has lost.
type When = (F64, F64)

const unreachable: When = (F64.infinity(), 0.0)

fn later(start: When, wait: F64) -> When {
  guess = start.0 + (start.1 + wait)
  taken = guess - start.0
  lost = (start.0 - (guess - taken)) + (wait - taken) + start.1
  time = guess + lost
  rest = lost - (time - guess)
  if rest.is_finite() { (time, rest) } else { unreachable }
}

data Timer { work: F64, rate: F64 = 0.0, since: When = (0.0, 0.0) }
type Task = visit(Int) | land(Int, Int, F64) | fire(Int)

pub data PlainRun<Source: RandomSource> {
  system: System,
  source: Source,
  counts: List<Int>,
  now: When = (0.0, 0.0),
  timers: List<Timer> = [],
  pending: List<(When, Task)> = [],
  rate_updates: Int = 0,
  short_landings: Int = 0,
  failure: RunError? = none,
}

pub fn PlainRun.new(take system: System, take source: Source) -> PlainRun<Source> {
  var run = PlainRun { system, source, counts: system.initial }
  for _ in system.reactions { run.timers.push(Timer { work: run.new_work() }) }
  for i in 0..system.reactions.size { run.update(i) }
  for i, visit in system.visits { run.pending.push(((visit.at, 0.0), :visit(i))) }
  run
}

fn PlainRun.new_work(edit self) -> F64 {
  -(-(@source.next_number() else panic("the tests give enough numbers"))).log1p()
}

fn PlainRun.update(edit self, i: Int) {
  @rate_updates += 1
  reaction = @system.reactions[i]
  has_inputs = reaction.consumes.all(it => @counts[it.0] >= total(reaction.consumes, it.0))
  var rate = if has_inputs { reaction.law.value(@counts) } else { 0.0 }
  if not (rate >= 0.0 and rate.is_finite()) {
    if @failure is none { @failure = RunError.invalid_rate("e{i}", rate) }
    rate = 0.0
  }

  edit timer = @timers[i]
  if rate == timer.rate { return }
  elapsed = (@now.0 - timer.since.0) + (@now.1 - timer.since.1)
  timer = Timer { work: timer.work - timer.rate * elapsed, rate, since: @now }
}

// Interruptions, landings and events, in the order that breaks their ties.
fn PlainRun.candidates(self) -> List<(When, Task)> {
  var all = copy @pending
  for i, timer in @timers {
    if timer.rate == 0.0 { continue }
    all.push((later(timer.since, max(timer.work, 0.0) / timer.rate), :fire(i)))
  }

  all
}

pub fn PlainRun.is_finished(self) -> Bool { @failure is none and @candidates().is_empty() }

pub fn PlainRun.step(edit self) -> Happening? {
  candidates = @candidates()
  first = try candidates.find_min_by(it => it.0)
  (when, task) = candidates[first]
  if not when.0.is_finite() {
    @failure = RunError.time_overflow
    return none
  }

  // Rounding mustn't be what decides between two events.
  second = candidates.filter(it => it.1 is :fire(_) and it.1 != task).min_by(it => it.0)
  if task is :fire(i) and second is some((next, :fire(j))) {
    if min(@timers[i].rate * when.1.abs(), @timers[j].rate * next.1.abs()) > 2e10 {
      @failure = RunError.too_fast("e{i}", "e{j}")
      return none
    }
  }

  if first < @pending.size { @pending.remove(first) }
  @now = when
  before = copy @counts
  cause = @perform(task)

  var affected = List<Int>()
  for counter, count in @counts {
    if count == before[counter] { continue }
    for i, reaction in @system.reactions {
      if reaction.law.reads(counter) or total(reaction.consumes, counter) > 0 {
        affected.push_unique(i)
      }
    }
  }

  for i in affected { @update(i) }
  Happening { time: when.0, cause }
}

fn PlainRun.perform(edit self, task: Task) -> Cause {
  match task {
    :fire(i) => {
      reaction = @system.reactions[i]
      for (counter, amount) in reaction.consumes { @counts[counter] -= amount }
      for (counter, amount) in reaction.produces { @counts[counter] += amount }
      for j, effect in reaction.delayed {
        @pending.push((later(@now, effect.after), :land(i, j, @now.0)))
      }

      @timers[i] = Timer { work: @new_work(), rate: @timers[i].rate, since: @now }
      :fired("e{i}")
    }
    :land(i, j, fired_at) => {
      effect = @system.reactions[i].delayed[j]
      if effect.consumes.any(it => @counts[it.0] < total(effect.consumes, it.0)) {
        @short_landings += 1
      }

      for (counter, amount) in effect.consumes { @counts[counter] -= min(amount, @counts[counter]) }
      for (counter, amount) in effect.produces { @counts[counter] += amount }
      :landed("d{i}.{j}", fired_at)
    }
    :visit(i) => {
      for (verb, counter, amount) in @system.visits[i].changes {
        @counts[counter] = match verb {
          :add => @counts[counter] + amount
          :remove_up_to => max(@counts[counter] - amount, 0)
          :set => amount
        }
      }

      :interrupted("v{i}")
    }
  }
}

fn total(portions: Portions, counter: Int) -> Int {
  portions.sum(it => if it.0 == counter { it.1 } else { 0 })
}
