// What the user declares. It's checked as it comes in, and its names are turned into positions.

import scan
import ./blueprint { Blueprint, Effect, Fixture }
import ./counts { Adjustment, AdjustmentKind, Count, Exchange, Term }
import ./formula
import ./instant { Time }
import ./parser

// Counters by name, each with an amount. If a counter is listed twice, its amounts add up.
pub type Amounts = List<(Text, Int)>

// Something that happens at random, on average `rate` times for each unit of time, as long as
// there's enough of all that it consumes.
pub data Event {
  name: Text,
  rate: Text,
  consumes: Amounts = [],
  produces: Amounts = [],
  delayed: List<Delayed> = [],
}

// What an event produces a fixed time after each firing. It can't consume, so nothing can stop it.
pub data Delayed { name: Text, after: F64, produces: Amounts = [] }

// Changes that are made together, at a fixed time. Each counter can have only one of them.
pub data Interruption { name: Text, at: F64, changes: List<Change> = [] }

// A counter's name and an amount. `remove_up_to` takes all that there is, if that's less.
pub type Change = add(Text, Int) | remove_up_to(Text, Int) | set(Text, Int)

pub type ModelError =
  | invalid_counter_name(Text)
  | duplicate_counter(Text)
  | duplicate_event(Text)
  | unknown_counter(Text)
  | negative_amount(Text)
  | amount_too_large(Text)
  | invalid_formula(Text, scan.ParseError)
  | invalid_delay(Text)
  | invalid_interruption_time(Text)
  | changed_twice(Text)

pub ModelError is Shown {
  fn text(self) -> Text {
    match self {
      :invalid_counter_name(name) =>
        "\"{name}\" can't name a counter: use letters, digits and _, and don't start with a digit"
      :duplicate_counter(name) => "there's already a counter named {name}"
      :duplicate_event(name) => "there's already an event named {name}"
      :unknown_counter(name) => "no counter is named {name}"
      :negative_amount(counter) => "an amount of {counter} is negative"
      :amount_too_large(counter) => "the amounts of {counter} add up to more than an Int holds"
      :invalid_formula(event, error) => "in the rate of {event}: {error}"
      :invalid_delay(name) => "the delay of {name} must be finite and at least 0"
      :invalid_interruption_time(name) => "the time of {name} must be finite and at least 0"
      :changed_twice(counter) => "one interruption changes {counter} twice"
    }
  }
}

// A system's counters, events and interruptions. A declaration that's refused leaves the model as
// it was.
pub type Model {
  // Runs share this. It's only copied if the model is added to while one of them is still alive.
  internal readonly blueprint: Frozen<Blueprint>,
}

pub fn Model.new() -> Model { Model { blueprint: Frozen.of(Blueprint.new()) } }

// A counter has to be added before anything that mentions it.
pub fn Model.add_counter(edit self, name: Str, initial: Int) fails ModelError {
  if not parser.is_name(name) { fail :invalid_counter_name(name) }
  if @blueprint.counter_names.has(name) { fail :duplicate_counter(name) }
  count = checked_amount(name, initial)
  @blueprint.edit_value(it => it.add_counter(name, count))
}

pub fn Model.add_event(edit self, event: Event) fails ModelError {
  if @blueprint.event_names.has(event.name) { fail :duplicate_event(event.name) }
  program = parser.parse(event.rate, @blueprint.counter_names.value) catch e {
    fail :invalid_formula(event.name, e)
  }

  exchange = @exchange(event.consumes, event.produces)
  effects = event.delayed.map(delayed => @effect(delayed))
  rate = formula.of(program, exchange.terms)
  @blueprint.edit_value(it => it.add_rule(event.name, rate, exchange, effects))
}

// Interruptions can be added in any order. Those at the same time happen in the order they're
// added.
pub fn Model.add_interruption(edit self, interruption: Interruption) fails ModelError {
  name = interruption.name
  time = finite_time(interruption.at) else fail :invalid_interruption_time(name)
  adjustments = interruption.changes.map(change => @adjustment(change)).sorted_by(it => it.counter)
  for i in 1..adjustments.size {
    counter = adjustments[i].counter
    if counter == adjustments[i - 1].counter {
      fail :changed_twice(@blueprint.counter_names.key_at(counter))
    }
  }

  @blueprint.edit_value(it => it.add_fixture(Fixture { name, time, adjustments }))
}

fn Model.adjustment(self, change: Change) -> Adjustment fails ModelError {
  claim if succeeds { result.counter < @blueprint.counters.size }

  (kind, name, amount) = match change {
    :add(name, amount) => (AdjustmentKind.add, name, amount)
    :remove_up_to(name, amount) => (AdjustmentKind.remove_up_to, name, amount)
    :set(name, amount) => (AdjustmentKind.set, name, amount)
  }

  Adjustment { counter: @position(name), kind, amount: checked_amount(name, amount) }
}

fn Model.effect(self, delayed: Delayed) -> Effect fails ModelError {
  claim if succeeds { result.exchange.consumes_nothing() }
  claim if succeeds { result.exchange.is_within(@blueprint.counters.size) }

  delay = finite_time(delayed.after) else fail :invalid_delay(delayed.name)
  Effect { name: delayed.name, delay, exchange: @exchange([], delayed.produces) }
}

fn finite_time(time: F64) -> Time? {
  if time.is_finite() { Time.of(time) } else { none }
}

fn Model.exchange(self, consumes: Amounts, produces: Amounts) -> Exchange fails ModelError {
  claim if succeeds { result.is_within(@blueprint.counters.size) }
  claim if succeeds and consumes.is_empty() { result.consumes_nothing() }

  var terms = List<Term>(), places = Map<Size, Size>()
  terms.reserve_exact(consumes.size + produces.size)
  for (name, amount) in consumes {
    at = place_of(@position(name), edit terms, edit places)
    terms[at].consumed = increased(terms[at].consumed, name, amount)
  }

  for (name, amount) in produces {
    at = place_of(@position(name), edit terms, edit places)
    terms[at].produced = increased(terms[at].produced, name, amount)
  }

  terms.sort_by(term => term.counter)
  Exchange { terms }
}

// An exchange seldom has more terms than this, and these are quicker to search than to index.
const searched_terms = 8

// Finds a counter's term, or adds one. `places` has the positions of all but the first few.
fn place_of(counter: Size, edit terms: List<Term>, edit places: Map<Size, Size>) -> Size {
  if terms.first_items(searched_terms).find_where(term => term.counter == counter) is some(at) {
    return at
  }

  at = if terms.size < searched_terms {
    terms.size
  } else {
    places.get_or_insert(counter, terms.size)
  }

  if at == terms.size { terms.push(Term { counter, consumed: 0, produced: 0 }) }
  at
}

fn increased(total: Count, counter: Str, amount: Int) -> Count fails ModelError {
  total.checked_add(checked_amount(counter, amount)) else fail :amount_too_large(counter)
}

fn Model.position(self, counter: Str) -> Size fails ModelError {
  @blueprint.counter_names.position(counter) else fail :unknown_counter(counter)
}

fn checked_amount(counter: Str, amount: Int) -> Count fails ModelError {
  Count.of(amount) else fail :negative_amount(counter)
}
