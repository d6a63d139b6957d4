// The next-reaction method, stated plainly: how a run starts, and what one step of it is.
//
// None of the definitions runs. Each way that the engine has of taking a step is proved to meet
// `is_step`, and journal.stet proves the package's rules from that.

import ./blueprint { Blueprint }
import ./clock { Clock }
import ./clocks { Firing, have_moved_on, is_toss_up }
import ./counts { Count, adjusts, turns, turns_up_to }
import ./instant { Instant }
import ./ledger { Job, Ledger, books, is_clear, is_first, is_opening, strikes_off }
import ./race { is_leader }
import ./work { work_for }

// What a step does. It has positions in the model, so that a run needn't copy names that nobody
// reads.
pub type Action = fire(Size) | perform(Job)

pub data Move { due: Instant, action: Action }

// All that the rest of a run depends on, besides its model and its random numbers, and how many of
// its landings were short. `now` is when the last thing happened.
pub spec data State {
  counts: List<Count>,
  now: Instant,
  clocks: List<Clock>,
  ledger: Ledger,
  short_landings: Int,
}

// A step, with the random number that it took if it's a firing, and the state that it led to.
pub spec data Turn { action: Action, number: F64 = 0.0, after: State }

// A run starts at time 0, with a random number for each event.
pub spec fn is_start(model: Blueprint, numbers: [F64], state: State) -> Bool {
  opaque

  identical(state.now, Instant { time: 0.0 })
    and state.counts == model.counters.map(counter => counter.initial)
    and is_opening(state.ledger, model.fixtures)
    and state.short_landings == 0
    and numbers.size == model.rules.size
    and state.clocks.size == numbers.size
    and every event, clock in state.clocks {
      clock.follows(Clock.new(work_for(numbers[event])), model.rate(event, state.counts), state.now)
    }
}

// Whatever is next happens, at its time. Only a firing uses the random number.
pub spec fn is_step(model: Blueprint, before: State, turn: Turn) -> Bool {
  opaque

  Turn { action, number, after } = turn
  model.has_valid_rates(before.counts)
    and before.is_next(action, after.now)
    and not before.is_unsure_of(action)
    and after.now.is_reachable()
    and changes_counts(model, action, before.counts, after.counts)
    and changes_ledger(model, action, after.now, before.ledger, after.ledger)
    and after.short_landings == before.short_landings + Int(is_short(model, action, before.counts))
    and have_moved_on(
      before.clocks,
      after.clocks,
      model,
      after.counts,
      after.now,
      firing(action, number),
    )
}

pub spec fn firing(action: Action, number: F64) -> Firing? {
  if action is :fire(event) { Firing { event, work: work_for(number) } } else { none }
}

// The action is due then, and nothing is due earlier. If a job and an event tie, the job is next.
pub spec fn State.is_next(self, action: Action, due: Instant) -> Bool {
  match action {
    :fire(event) => is_leader(@clocks, event)
      and identical(due, @clocks[event].due)
      and every entry in @ledger { entry is not some(it) or due.is_before(it.due) }
    :perform(job) => (any ticket in 0..@ledger.size { is_first(@ledger, ticket, due, job) })
      and every clock in @clocks { not (clock.rate > 0.0 and clock.due.is_before(due)) }
  }
}

// Times are too coarse to say whether the action or another event is really next.
pub spec fn State.is_unsure_of(self, action: Action) -> Bool {
  action is :fire(event) and is_toss_up(@clocks, event)
}

pub spec fn changes_counts(
  model: Blueprint,
  action: Action,
  before: [Count],
  after: [Count],
) -> Bool {
  match action {
    :fire(event) =>
      model.rules.get(event) is some(rule) and turns(rule.exchange.terms, before, after)
    :perform(:land(landing)) => model.effects.get(landing.effect) is some(effect)
      and turns_up_to(effect.exchange.terms, before, after)
    :perform(:interrupt(at)) =>
      model.fixtures.get(at) is some(fixture) and adjusts(fixture.adjustments, before, after)
  }
}

// The action is a landing, and some counter has less than it consumes.
pub spec fn is_short(model: Blueprint, action: Action, counts: [Count]) -> Bool {
  action is :perform(:land(landing))
    and model.effects.get(landing.effect) is some(effect)
    and not effect.exchange.is_covered_by(counts)
}

// The action would take this counter past the largest Int.
pub spec fn overflows(model: Blueprint, action: Action, counts: [Count], counter: Int) -> Bool {
  match action {
    :fire(event) => model.rules.get(event) is some(it) and it.exchange.overflows(counts, counter)
    :perform(:land(landing)) =>
      model.effects.get(landing.effect) is some(it) and it.exchange.overflows(counts, counter)
    :perform(:interrupt(at)) => model.fixtures.get(at) is some(it) and it.overflows(counts, counter)
  }
}

// A firing books each of its delayed effects, and a job that's done is struck off.
pub spec fn changes_ledger(
  model: Blueprint,
  action: Action,
  now: Instant,
  before: Ledger,
  after: Ledger,
) -> Bool {
  match action {
    :fire(event) => model.rules.get(event) is some(rule)
      and books(before, model.effects, rule.effects, now, after)
    :perform(job) => any ticket in 0..before.size {
      is_first(before, ticket, now, job) and strikes_off(before, ticket, after)
    }
  }
}

// What's true of a run between any two steps.
pub spec fn State.is_sound(self, model: Blueprint) -> Bool {
  @counts.size == model.counters.size
    and @has_present_rates(model)
    and @now.is_reachable()
    and @has_nothing_before(@now)
    and (every entry in @ledger { entry is not some(it) or it.due.is_comparable() })
    and every entry in @ledger {
      entry?.job is not some(:land(landing)) or landing.effect < model.effects.size
    }
}

// Each event has a clock, which runs at what its formula gives for the counts as they are.
pub spec fn State.has_present_rates(self, model: Blueprint) -> Bool {
  @clocks.size == model.rules.size
    and every event, clock in @clocks { clock.rate == model.rate(event, @counts) }
}

pub spec fn State.has_nothing_before(self, instant: Instant) -> Bool {
  (every clock in @clocks { not clock.due.is_before(instant) })
    and every entry in @ledger { entry is not some(it) or not it.due.is_before(instant) }
}

pub spec fn State.has_nothing_sooner(self, time: F64) -> Bool {
  (every clock in @clocks { clock.due.time >= time })
    and every entry in @ledger { entry is not some(it) or it.due.time >= time }
}

// Something is due at or before this time.
pub spec fn State.has_due_by(self, time: F64) -> Bool {
  (any clock in @clocks { clock.rate > 0.0 and clock.due.time <= time })
    or any entry in @ledger { entry is some(it) and it.due.time <= time }
}

// Nothing is booked, and each event's formula gives 0.
pub spec fn State.is_finished(self, model: Blueprint) -> Bool {
  is_clear(@ledger) and every event in 0..model.rules.size { model.value(event, @counts) == 0.0 }
}

pub proof fn starts_sound(model: Blueprint, numbers: [F64], state: State) {
  require is_start(model, numbers, state)

  claim state.is_sound(model)
}

pub proof fn stays_sound(model: Blueprint, before: State, turn: Turn) {
  require before.is_sound(model), is_step(model, before, turn)

  claim turn.after.is_sound(model) and not turn.after.now.is_before(before.now)

  unfold is_step(model, before, turn)
}

// Only one thing is next, and a step leaves nothing open.
pub proof fn steps_agree(model: Blueprint, before: State, one: Turn, other: Turn) {
  require is_step(model, before, one), is_step(model, before, other)

  claim identical(one.action, other.action)
  claim if one.action is :perform(_) or identical(one.number, other.number) {
    identical(one.after, other.after)
  }

  // The same thing is next, so it has the same effects.
  prove identical(one.action, other.action) and identical(one.after.now, other.after.now)
  prove one.after.counts == other.after.counts
  prove identical(one.after.ledger, other.after.ledger)
}
