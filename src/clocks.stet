// The clocks of all the events, kept in step with the counts.

import ./clock { Clock, Rate, Uniform }
import ./counts { Count, Exchange }
import ./instant { Instant }
import ./model { Model }
import ./race { Entry, Race }

// An event whose formula gave something other than a finite number of at least zero.
pub data InvalidRate { event: Size, value: F64 }

pub type Clocks {
  clocks: List<Clock>,
  race: Race,

  // How many clocks have a rate above zero.
  pub readonly running: Size = 0,

  // The first invalid rate. Its clock is stopped, and it's up to the caller not to go on.
  pub readonly invalid_rate: InvalidRate? = none,

  // How many times a rate has been worked out.
  pub readonly rate_updates: Int = 0,

  // For each event, what rate_updates was just after its rate was last worked out.
  updated_at: List<Int>,

  stack: List<F64> = [],
}

// Starts the clocks at time 0, with one random number for each of the model's events.
pub fn Clocks.new(model: Model, counts: [Count], random_numbers: [Uniform]) -> Clocks {
  require random_numbers.size == model.rules.size

  start = Instant { time: 0.0 }
  var all = Clocks {
    clocks: random_numbers.map(number => Clock.new(number, 0.0, start)),
    race: Race.new(model.rules.size),
    updated_at: List.filled(model.rules.size, 0),
  }

  for event in 0..model.rules.size { all.update_rate(model, counts, event, start) }
  all
}

// Returns the event that's due first, or none if there are no events.
pub fn Clocks.leader(self) -> Entry? { @race.leader() }

// Gives an event that has just fired a new clock, at the same rate.
pub fn Clocks.restart(edit self, event: Size, random_number: Uniform, now: Instant) {
  @clocks[event] = Clock.new(random_number, @clocks[event].rate, now)
  @race.set(event, @clocks[event].due())
}

// Updates each event that watches a counter that the exchange has changed, once.
pub fn Clocks.update_after(
  edit self,
  model: Model,
  counts: [Count],
  exchange: Exchange,
  now: Instant,
) {
  updates_before = @rate_updates
  for term in exchange.terms {
    if term.consumed == term.produced { continue }
    for event in model.counters[term.counter].watchers {
      if @updated_at[event] <= updates_before { @update_rate(model, counts, event, now) }
    }
  }
}

fn Clocks.update_rate(edit self, model: Model, counts: [Count], event: Size, now: Instant) {
  @rate_updates += 1
  @updated_at[event] = @rate_updates

  // The formula is skipped if inputs are missing, so it's free to divide by one of them.
  rule = model.rules[event]
  value = if rule.exchange.has_inputs(counts) {
    rule.rate.evaluate(counts, edit @stack)
  } else {
    0.0
  }

  rate = Rate.of(value)
  if rate is none and @invalid_rate is none { @invalid_rate = InvalidRate { event, value } }
  @set_rate(event, rate else 0.0, now)
}

fn Clocks.set_rate(edit self, event: Size, rate: Rate, now: Instant) {
  edit clock = @clocks[event]
  if rate == clock.rate { return }

  @running += Int(rate > 0.0) - Int(clock.rate > 0.0)
  clock.set_rate(rate, now)
  @race.set(event, clock.due())
}
