// The clocks of all the events, kept in step with the counts.

import ./blueprint { Blueprint }
import ./clock { Clock, Rate, is_rate }
import ./counts { Count }
import ./instant { Instant }
import ./race { Race, is_leader, is_runner_up }

// An event whose formula gave something other than a finite number of at least zero.
pub data InvalidRate { event: Size, value: F64 }

pub data Entry { due: Instant, event: Size }

// An event that has just fired, and the work that it has to do before it fires again.
pub data Firing { event: Size, work: F64 }

pub type Clocks {
  pub readonly clocks: List<Clock>,
  race: Race,

  // The first invalid rate. Its clock is stopped, and it's up to the caller not to go on.
  pub readonly invalid_rate: InvalidRate? = none,

  // How many times a rate has been worked out.
  pub readonly rate_updates: Int = 0,
  stack: List<F64>,
}
  claim identical(@race.seen, @clocks)
  tested claim every clock in @clocks { clock.due.is_rounded() }

// Each clock has gone on from `before` at the rate for these counts.
pub spec fn have_moved_on(
  before: [Clock],
  after: [Clock],
  model: Blueprint,
  counts: [Count],
  now: Instant,
  fired: Firing?,
) -> Bool {
  after.size == before.size and every event, clock in after {
    has_moved_on(before[event], clock, event, model.rate(event, counts), now, fired)
  }
}

// An event that has fired starts on its new work, and any other carries on with what it had.
pub spec fn has_moved_on(
  before: Clock,
  after: Clock,
  event: Int,
  rate: F64,
  now: Instant,
  fired: Firing?,
) -> Bool {
  if fired is some(firing) and firing.event == event {
    after.was_started(firing.work, rate, now)
  } else {
    after.follows(before, rate, now)
  }
}

// A note is true of these counts, and if there's none, all the rates are valid.
pub spec fn is_verdict(note: InvalidRate?, model: Blueprint, counts: [Count]) -> Bool {
  if note is some(invalid) { invalid.is_true(model, counts) } else { model.has_valid_rates(counts) }
}

pub spec fn InvalidRate.is_true(self, model: Blueprint, counts: [Count]) -> Bool {
  @event < model.rules.size
    and identical(@value, model.value(@event, counts))
    and not is_rate(@value)
}

// Starts the clocks at time 0, with an amount of work for each of the model's events.
pub fn Clocks.new(model: Blueprint, counts: [Count], works: [F64]) -> Clocks {
  require works.size == model.rules.size

  spec start = Instant { time: 0.0 }

  claim result.clocks.size == works.size and every event, clock in result.clocks {
    clock.follows(Clock.new(works[event]), model.rate(event, counts), start)
  }

  claim is_verdict(result.invalid_rate, model, counts)

  clocks = works.map(work => Clock.new(work))
  var all = Clocks { race: Race.new(clocks), clocks, stack: List.filled(model.stack_size, 0.0) }

  events = List.filled_by(works.size, event => Size(event))
  prove every event in 0..works.size { events[event] == event and events.has(Size(event)) }
  all.update(model, counts, events, Instant { time: 0.0 })
  all
}

// Returns the event that's due first, or none if no clock is running.
pub inline fn Clocks.leader(self) -> Entry? {
  claim if result is some(first) {
    is_leader(@clocks, first.event) and identical(first.due, @clocks[first.event].due)
  } else {
    every clock in @clocks { not clock.rate > 0.0 }
  }

  event = try @race.leader()
  Entry { due: @clocks[event].due, event }
}

// The first two events are both so fast that rounding may be what put them in that order.
pub spec fn is_toss_up(clocks: [Clock], leader: Int) -> Bool {
  0 <= leader < clocks.size
    and clocks[leader].is_blurred()
    and any other, clock in clocks { is_runner_up(clocks, leader, other) and clock.is_blurred() }
}

// Returns the other event, if it's a toss-up.
pub inline fn Clocks.rival(self, leader: Size) -> Size? {
  claim if is_leader(@clocks, leader) { (result is not none) == is_toss_up(@clocks, leader) }

  if not @clocks[leader].is_blurred() { return none }
  other = try @race.runner_up(leader, @clocks)
  if @clocks[other].is_blurred() { other } else { none }
}

// Works out the rates of these events again. An event that has just fired is also given its new
// work, whether or not it's one of them.
pub simd fn Clocks.update(
  edit self,
  model: Blueprint,
  counts: [Count],
  events: [Size],
  now: Instant,
  fired: Firing? = none,
) {
  require now.is_reachable()

  // That brings all of the clocks up to date, if no other event's formula has a new value.
  spec is_enough = old @clocks.size == model.rules.size
    and old @invalid_rate is none
    and (fired is not some(it) or ((old @clocks).get(it.event) is some(own) and own.rate > 0.0))
    and every event, clock in old @clocks {
      events.has(Size(event)) or clock.rate == model.value(event, counts)
    }

  claim if is_enough {
    have_moved_on(old @clocks, @clocks, model, counts, now, fired)
  }

  claim if is_enough { is_verdict(@invalid_rate, model, counts) }
  claim @clocks.size == old @clocks.size and @rate_updates == old @rate_updates + events.size

  @rate_updates += events.size
  var is_restarted = false
  for at, event in events {
    invariant is_restarted == (fired is some(it) and events[..at].has(it.event))
    invariant every other, clock in @clocks {
      if events[..at].has(Size(other)) {
        has_moved_on((old @clocks)[other], clock, other, model.rate(other, counts), now, fired)
      } else {
        identical(clock, (old @clocks)[other])
      }
    }

    invariant if @invalid_rate is some(invalid) {
      old @invalid_rate is not none or invalid.is_true(model, counts)
    } else {
      every done in events[..at] { is_rate(model.value(done, counts)) }
    }

    rate = @rate(model, counts, event)
    if fired is some(firing) and firing.event == event {
      @clocks[event].restart(firing.work, rate, now)
      is_restarted = true
    } else if rate != @clocks[event].rate {
      @clocks[event].set_rate(rate, now)
    } else {
      continue
    }

    @race.update(event, @clocks)
  }

  if fired is some(firing) and not is_restarted {
    @clocks[firing.event].restart(firing.work, @clocks[firing.event].rate, now)
    @race.update(firing.event, @clocks)
  }
}

pub inline fn Clocks.prefetch(self, event: Size) {
  @clocks.prefetch(event)
  @race.prefetch(event)
}

pub inline fn Clocks.successor(self, event: Size) -> Size { @race.successor(event) }

// Takes back clocks that were run elsewhere, where this many rates were worked out.
pub inline fn Clocks.replace_all(edit self, clocks: [Clock], rate_updates: Int) {
  claim identical(@clocks, clocks) and identical(@invalid_rate, old @invalid_rate)

  @rate_updates += rate_updates
  @clocks.copy_from(clocks)
  @race.update_all(@clocks)
}

// Works out an event's rate. One that's invalid is noted, and counts as 0.
pub inline fn Clocks.rate(edit self, model: Blueprint, counts: [Count], event: Size) -> F64 {
  claim identical(result, model.rate(event, counts))
  claim if old @invalid_rate is none and not is_rate(model.value(event, counts)) {
    @invalid_rate is some(invalid) and invalid.is_true(model, counts)
  } else {
    identical(@invalid_rate, old @invalid_rate)
  }

  value = model.formulas[event].evaluate(counts, edit @stack)
  if Rate.of(value) is not none { return value }

  if @invalid_rate is none { @invalid_rate = InvalidRate { event, value } }
  0.0
}

// This notes nothing, and returns none if the rate is invalid.
pub inline fn Clocks.try_rate(edit self, model: Blueprint, counts: [Count], event: Size) -> Rate? {
  Rate.of(model.formulas[event].evaluate(counts, edit @stack))
}
