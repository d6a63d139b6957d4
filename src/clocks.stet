// The clocks of all the events, kept in step with the counts.

import ./blueprint { Blueprint }
import ./clock { Clock, Rate }
import ./counts { Count }
import ./instant { Instant }
import ./race { Race }

// An event whose formula gave something other than a finite number of at least zero.
pub data InvalidRate { event: Size, value: F64 }

pub data Entry { due: Instant, event: Size }

// An event that has just fired, and the work that it has to do before it fires again.
pub data Firing { event: Size, work: F64 }

pub type Clocks {
  clocks: List<Clock>,
  race: Race,

  // The first invalid rate. Its clock is stopped, and it's up to the caller not to go on.
  pub readonly invalid_rate: InvalidRate? = none,

  // How many times a rate has been worked out.
  pub readonly rate_updates: Int = 0,
  stack: List<F64>,
}
  claim identical(@race.seen, @clocks)
  tested claim every clock in @clocks { clock.due.is_rounded() }

pub spec fn Clocks.size(self) -> Int { @clocks.size }

pub spec fn Clocks.is_running(self, event: Int) -> Bool {
  0 <= event < @clocks.size and @clocks[event].rate > 0.0
}

pub spec fn Clocks.has_nothing_before(self, instant: Instant) -> Bool {
  every clock in @clocks { not clock.due.is_before(instant) }
}

// The event's clock isn't running, or else the event has its inputs.
pub spec fn Clocks.is_safe(self, model: Blueprint, counts: [Count], event: Int) -> Bool {
  not @is_running(event)
    or (event < model.rules.size and model.rules[event].exchange.is_covered_by(counts))
}

// Starts the clocks at time 0, with an amount of work for each of the model's events.
pub fn Clocks.new(model: Blueprint, counts: [Count], works: [F64]) -> Clocks {
  require works.size == model.rules.size

  tested claim result.size() == model.rules.size
    and result.has_nothing_before(Instant { time: 0.0 })
  tested claim every event in 0..result.size() { result.is_safe(model, counts, event) }

  clocks = works.map(work => Clock.new(work))
  var all = Clocks { race: Race.new(clocks), clocks, stack: List.filled(model.stack_size, 0.0) }

  all.update(model, counts, List.filled_by(works.size, event => Size(event)), Instant { time: 0.0 })
  all
}

// Returns the event that's due first, or none if no clock is running.
pub inline fn Clocks.leader(self) -> Entry? {
  tested claim (result is none) == every event in 0..@size() { not @is_running(event) }
  tested claim if result is some(first) { @has_nothing_before(first.due) }
  tested claim if result is some(first) { @is_running(first.event) }
  claim if result is some(first) {
    every now: Instant {
      if @has_nothing_before(now) { not first.due.is_before(now) }
    }
  }

  event = try @race.leader()
  Entry { due: @clocks[event].due, event }
}

// Works out the rates of these events again. An event that has just fired is also given its new
// work, whether or not it's one of them.
pub simd fn Clocks.update(
  edit self,
  model: Blueprint,
  counts: [Count],
  events: [Size],
  now: Instant,
  fired: Firing? = none,
) {
  require now.is_reachable()

  claim @size() == (old self).size() and @rate_updates == old @rate_updates + events.size
  tested claim if (old self).has_nothing_before(now) { @has_nothing_before(now) }
  tested claim every event in 0..@size() {
    if (old self).is_safe(model, counts, event) or any other in events { other == event } {
      @is_safe(model, counts, event)
    }
  }

  @rate_updates += events.size
  var is_restarted = false
  for event in events {
    rate = @rate(model, counts, event)
    if fired is some(firing) and firing.event == event {
      @clocks[event].restart(firing.work, rate, now)
      is_restarted = true
    } else if rate != @clocks[event].rate {
      @clocks[event].set_rate(rate, now)
    } else {
      continue
    }

    @race.update(event, @clocks)
  }

  if fired is some(firing) and not is_restarted {
    @clocks[firing.event].restart(firing.work, @clocks[firing.event].rate, now)
    @race.update(firing.event, @clocks)
  }
}

pub inline fn Clocks.prefetch(self, event: Size) {
  @clocks.prefetch(event)
  @race.prefetch(event)
}

pub inline fn Clocks.successor(self, event: Size) -> Size { @race.successor(event) }

pub inline fn Clocks.clock(self, event: Size) -> Clock { @clocks[event] }

// Takes back clocks that were run elsewhere, where this many rates were worked out.
pub inline fn Clocks.replace_all(edit self, clocks: [Clock], rate_updates: Int) {
  @rate_updates += rate_updates
  @clocks.copy_from(clocks)
  @race.update_all(@clocks)
}

// Works out an event's rate. One that's invalid is noted, and counts as 0.
pub inline fn Clocks.rate(edit self, model: Blueprint, counts: [Count], event: Size) -> F64 {
  value = model.formulas[event].evaluate(counts, edit @stack)
  if Rate.of(value) is not none { return value }

  if @invalid_rate is none { @invalid_rate = InvalidRate { event, value } }
  0.0
}

// This notes nothing, and returns none if the rate is invalid.
pub inline fn Clocks.try_rate(edit self, model: Blueprint, counts: [Count], event: Size) -> Rate? {
  Rate.of(model.formulas[event].evaluate(counts, edit @stack))
}
