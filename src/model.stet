// What the user declares. It's checked as it comes in, and its names are turned into positions.

import scan
import ./counts { Adjustment, AdjustmentKind, Count, Exchange, Term }
import ./formula { Formula }
import ./instant { Time }

// Counters by name, each with an amount. If a counter is listed twice, its amounts add up.
pub type Amounts = List<(Text, Int)>

// Something that happens at random, on average `rate` times for each unit of time, as long as
// there's enough of all that it consumes.
pub data Event {
  name: Text,
  rate: Text,
  consumes: Amounts = [],
  produces: Amounts = [],
  delayed: List<Delayed> = [],
}

// What an event produces a fixed time after each firing. It can't consume, so nothing can stop it.
pub data Delayed { name: Text, after: F64, produces: Amounts = [] }

// Changes that are made together, at a fixed time. Each counter can have only one of them.
pub data Interruption { name: Text, at: F64, changes: List<Change> = [] }

// A counter's name and an amount. `remove_up_to` takes all that there is, if that's less.
pub type Change = add(Text, Int) | remove_up_to(Text, Int) | set(Text, Int)

pub type ModelError =
  | invalid_counter_name(Text)
  | duplicate_counter(Text)
  | duplicate_event(Text)
  | unknown_counter(Text)
  | negative_amount(Text)
  | amount_too_large(Text)
  | invalid_formula(Text, scan.ParseError)
  | invalid_delay(Text)
  | invalid_interruption_time(Text)
  | changed_twice(Text)

pub ModelError is Shown {
  fn text(self) -> Text {
    match self {
      :invalid_counter_name(name) =>
        "\"{name}\" can't name a counter: use letters, digits and _, and don't start with a digit"
      :duplicate_counter(name) => "there's already a counter named {name}"
      :duplicate_event(name) => "there's already an event named {name}"
      :unknown_counter(name) => "no counter is named {name}"
      :negative_amount(counter) => "an amount of {counter} is negative"
      :amount_too_large(counter) => "the amounts of {counter} add up to more than an Int holds"
      :invalid_formula(event, error) => "in the rate of {event}: {error}"
      :invalid_delay(name) => "the delay of {name} must be finite and at least 0"
      :invalid_interruption_time(name) => "the time of {name} must be finite and at least 0"
      :changed_twice(counter) => "one interruption changes {counter} twice"
    }
  }
}

// An Event, once it has been checked.
internal data Rule { name: Text, rate: Formula, exchange: Exchange, effects: List<Effect> }

// A Delayed, once it has been checked.
internal data Effect { name: Text, delay: Time, exchange: Exchange }

// An Interruption, once it has been checked. Its adjustments are in the order of their counters.
internal data Fixture { name: Text, time: Time, adjustments: List<Adjustment> }

// `watchers` has the position of each rule that consumes the counter or reads it in its formula.
internal data Counter { name: Text, initial: Count, watchers: List<Size> }

// A system's counters, events and interruptions. A declaration that's refused leaves the model as
// it was.
pub type Model {
  internal readonly counters: List<Counter> = [],
  internal readonly positions: Map<Text, Size> = Map(),
  internal readonly rules: List<Rule> = [],
  internal readonly fixtures: List<Fixture> = [],
  event_names: Set<Text> = Set(),
}
  // An event hears of every change to its inputs, and a delayed effect needs none.
  claim every event, rule in @rules { watches_inputs(@counters, event, rule.exchange.terms) }
  claim every rule in @rules {
    every effect in rule.effects { effect.exchange.consumes_nothing() }
  }

internal spec fn watches_inputs(counters: [Counter], event: Int, terms: [Term]) -> Bool {
  every term in terms {
    term.consumed == 0 or is_watched(counters, term.counter, event)
  }
}

internal spec fn is_watched(counters: [Counter], counter: Int, event: Int) -> Bool {
  0 <= counter < counters.size and any watcher in counters[counter].watchers { watcher == event }
}

pub fn Model.new() -> Model { Model {} }

// A counter has to be added before anything that mentions it.
pub fn Model.add_counter(edit self, name: Str, initial: Int) fails ModelError {
  if not formula.is_name(name) { fail :invalid_counter_name(name) }
  if @positions.has(name) { fail :duplicate_counter(name) }
  counter = Counter { name, initial: checked_amount(name, initial), watchers: [] }

  @positions[name] = @counters.size
  @counters.push(counter)
}

pub fn Model.add_event(edit self, event: Event) fails ModelError {
  if @event_names.has(event.name) { fail :duplicate_event(event.name) }
  rate = formula.parse(event.rate, @positions) catch e { fail :invalid_formula(event.name, e) }
  exchange = @exchange(event.consumes, event.produces)
  effects = event.delayed.map(delayed => @effect(delayed))

  inputs = exchange.terms.filter(term => term.consumed > 0).map(term => term.counter)
  watch(edit @counters, rate.counters(), @rules.size)
  watch(edit @counters, inputs, @rules.size)
  @event_names.add(event.name)
  @rules.push(Rule { name: event.name, rate, exchange, effects })
}

// Interruptions can be added in any order. Those at the same time happen in the order they're
// added.
pub fn Model.add_interruption(edit self, interruption: Interruption) fails ModelError {
  name = interruption.name
  time = finite_time(interruption.at) else fail :invalid_interruption_time(name)
  adjustments = interruption.changes.map(change => @adjustment(change)).sorted_by(it => it.counter)
  for i in 1..adjustments.size {
    counter = adjustments[i].counter
    if counter == adjustments[i - 1].counter { fail :changed_twice(@counters[counter].name) }
  }

  @fixtures.push(Fixture { name, time, adjustments })
}

fn Model.adjustment(self, change: Change) -> Adjustment fails ModelError {
  (kind, name, amount) = match change {
    :add(name, amount) => (AdjustmentKind.add, name, amount)
    :remove_up_to(name, amount) => (AdjustmentKind.remove_up_to, name, amount)
    :set(name, amount) => (AdjustmentKind.set, name, amount)
  }

  Adjustment { counter: @position(name), kind, amount: checked_amount(name, amount) }
}

// The exchange that makes the interruption's changes to these counts.
internal fn Fixture.exchange(self, counts: [Count]) -> Exchange {
  claim result.is_covered_by(counts)

  Exchange { terms: @adjustments.map(it => it.term(counts[it.counter])) }
}

fn Model.effect(self, delayed: Delayed) -> Effect fails ModelError {
  claim if succeeds { result.exchange.consumes_nothing() }

  delay = finite_time(delayed.after) else fail :invalid_delay(delayed.name)
  Effect { name: delayed.name, delay, exchange: @exchange([], delayed.produces) }
}

fn finite_time(time: F64) -> Time? {
  if time.is_finite() { Time.of(time) } else { none }
}

fn watch(edit counters: List<Counter>, watched: [Size], event: Size) {
  claim keeps_watchers(old counters, counters)
  claim every counter in watched { is_watched(counters, counter, event) }

  for counter in watched {
    // Events are added one at a time, so a repeat can only be at the end of the list.
    edit watchers = counters[counter].watchers
    if watchers.last() != event { watchers.push(event) }
  }
}

spec fn keeps_watchers(before: [Counter], after: [Counter]) -> Bool {
  every position, counter in before {
    every event in counter.watchers { is_watched(after, position, event) }
  }
}

fn Model.exchange(self, consumes: Amounts, produces: Amounts) -> Exchange fails ModelError {
  consumed = @totals(consumes)
  produced = @totals(produces)
  var counters = (consumed.keys() + produced.keys()).sorted()
  counters.dedup()

  Exchange {
    terms: counters.map(counter => Term {
      counter,
      consumed: consumed.get(counter) else 0,
      produced: produced.get(counter) else 0,
    }),
  }
}

// Adds up each counter's amounts, under its position.
fn Model.totals(self, amounts: Amounts) -> Map<Size, Count> fails ModelError {
  var totals = Map<Size, Count>()
  for (name, amount) in amounts {
    edit total = totals.get_or_insert(@position(name), 0)
    total = total.checked_add(checked_amount(name, amount)) else fail :amount_too_large(name)
  }

  totals
}

fn Model.position(self, counter: Str) -> Size fails ModelError {
  @positions.get(counter) else fail :unknown_counter(counter)
}

fn checked_amount(counter: Str, amount: Int) -> Count fails ModelError {
  Count.of(amount) else fail :negative_amount(counter)
}
