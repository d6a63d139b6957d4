// The clocks of all the events, kept in step with the counts.

import ./blueprint { Blueprint, is_watched }
import ./clock { Clock, Rate }
import ./counts { Count, Exchange, Term }
import ./instant { Instant, end_of_time }
import ./race { Race }

// An event whose formula gave something other than a finite number of at least zero.
pub data InvalidRate { event: Size, value: F64 }

pub data Entry { due: Instant, event: Size }

pub type Clocks {
  clocks: List<Clock>,
  race: Race,

  // The first invalid rate. Its clock is stopped, and it's up to the caller not to go on.
  pub readonly invalid_rate: InvalidRate? = none,

  // How many times a rate has been worked out.
  pub readonly rate_updates: Int = 0,

  // For each event, what rate_updates was just after its rate was last worked out.
  updated_at: List<Int>,

  stack: List<F64>,
}
  tested claim @race.follows(@clocks) and @updated_at.size == @clocks.size
  tested claim every clock in @clocks { clock.rate > 0.0 or clock.due == end_of_time }
  tested claim every stamp in @updated_at { stamp <= @rate_updates }

pub spec fn Clocks.size(self) -> Int { @clocks.size }

pub spec fn Clocks.is_running(self, event: Int) -> Bool {
  0 <= event < @clocks.size and @clocks[event].rate > 0.0
}

pub spec fn Clocks.has_nothing_before(self, instant: Instant) -> Bool {
  every event in 0..@clocks.size { not @clocks[event].due.is_before(instant) }
}

// The event's clock isn't running, or else the event has its inputs.
pub spec fn Clocks.is_safe(self, model: Blueprint, counts: [Count], event: Int) -> Bool {
  not @is_running(event)
    or (event < model.rules.size and model.rules[event].exchange.is_covered_by(counts))
}

// Starts the clocks at time 0, with an amount of work for each of the model's events.
pub fn Clocks.new(model: Blueprint, counts: [Count], works: [F64]) -> Clocks {
  require works.size == model.rules.size

  tested claim result.size() == model.rules.size
    and result.has_nothing_before(Instant { time: 0.0 })
  tested claim every event in 0..result.size() { result.is_safe(model, counts, event) }

  start = Instant { time: 0.0 }
  var all = Clocks {
    clocks: works.map(work => Clock.new(work)),
    race: Race.new(model.rules.size),
    updated_at: List.filled(model.rules.size, 0),
    stack: List.filled(model.stack_size, 0.0),
  }

  for event in 0..model.rules.size {
    invariant all.size() == model.rules.size and all.has_nothing_before(start)
    invariant every any_event in 0..all.size() { all.is_safe(model, counts, any_event) }

    all.update_rate(model, counts, event, start, none)
  }

  all
}

// Returns the event that's due first, or none if no clock is running.
pub fn Clocks.leader(self) -> Entry? {
  tested claim (result is none) == every event in 0..@size() { not @is_running(event) }
  tested claim if result is some(first) { @has_nothing_before(first.due) }
  tested claim if result is some(first) { @is_running(first.event) }
  tested claim if result is some(first) {
    every now: Instant {
      if @has_nothing_before(now) { not first.due.is_before(now) }
    }
  }

  event = try @race.leader()
  Entry { due: @clocks[event].due, event }
}

pub data Firing { event: Size, work: F64 }

// Updates each event that watches a counter that the exchange has changed, once. If the
// exchange was a firing, that event is also given its new work.
pub fn Clocks.update_after(
  edit self,
  model: Blueprint,
  counts: [Count],
  exchange: Exchange,
  now: Instant,
  fired: Firing? = none,
) {
  tested claim @size() == (old self).size()
  tested claim if (old self).has_nothing_before(now) { @has_nothing_before(now) }
  tested claim every event in 0..@size() {
    if (old self).is_safe(model, counts, event) or is_affected(model, exchange.terms, event) {
      @is_safe(model, counts, event)
    }
  }

  if fired is some(firing) { @clocks[firing.event].restart(firing.work, now) }
  updates_before = @rate_updates
  for at, term in exchange.terms {
    if term.consumed == term.produced { continue }
    watchers = model.counters[term.counter].watchers
    for next, event in watchers {
      invariant @has_updated(old self, model, counts, now)
      invariant every other in 0..@size() {
        if is_affected(model, exchange.terms[..at], other) { @updated_at[other] > updates_before }
      }

      invariant every done in watchers[..next] {
        done < @size() and @updated_at[done] > updates_before
      }

      if @updated_at[event] <= updates_before {
        @update_rate(model, counts, event, now, fired?.event)
      }
    }
  }

  if fired is some(firing) and @updated_at[firing.event] <= updates_before {
    @set_rate(firing.event, @clocks[firing.event].rate, now)
  }
}

// One of the terms changes a counter that the event watches.
pub spec fn is_affected(model: Blueprint, terms: [Term], event: Int) -> Bool {
  any term in terms {
    term.consumed != term.produced and is_watched(model.counters, term.counter, event)
  }
}

// What holds partway through update_after, which began with the clocks as in `before`.
spec fn Clocks.has_updated(
  self,
  before: Clocks,
  model: Blueprint,
  counts: [Count],
  now: Instant,
) -> Bool {
  @size() == before.size()
    and @updated_at.size == @size()
    and @rate_updates >= before.rate_updates
    and (not before.has_nothing_before(now) or @has_nothing_before(now))
    and every event in 0..@size() {
      if before.is_safe(model, counts, event) or @updated_at[event] > before.rate_updates {
        @is_safe(model, counts, event)
      }
    }
}

inline fn Clocks.update_rate(
  edit self,
  model: Blueprint,
  counts: [Count],
  event: Size,
  now: Instant,
  restarted: Size?,
) {
  tested claim @size() == (old self).size()
  tested claim if (old self).has_nothing_before(now) { @has_nothing_before(now) }
  tested claim @is_safe(model, counts, event)
  tested claim every other in 0..@size() {
    other == event or @is_running(other) == (old self).is_running(other)
  }

  tested claim @rate_updates == old @rate_updates + 1
  tested claim event < @size() and @updated_at[event] == @rate_updates
  tested claim every other in 0..@size() {
    other == event or @updated_at[other] == (old @updated_at)[other]
  }

  @rate_updates += 1
  @updated_at[event] = @rate_updates

  // The formula is skipped if inputs are missing, so it's free to divide by one of them.
  rule = model.rules[event]
  value = if rule.exchange.has_inputs(counts) {
    rule.rate.evaluate(counts, edit @stack)
  } else {
    0.0
  }

  rate = Rate.of(value) else {
    if @invalid_rate is none { @invalid_rate = InvalidRate { event, value } }
    return @set_rate(event, 0.0, now)
  }

  if rate != @clocks[event].rate or event == restarted { @set_rate(event, rate, now) }
}

inline fn Clocks.set_rate(edit self, event: Size, rate: Rate, now: Instant) {
  @clocks[event].set_rate(rate, now)
  @race.update(event, @clocks)
}
