// What the user declares. It's checked as it comes in, and its names are turned into positions.

import scan
import ./blueprint { Blueprint, Effect, Fixture, Rule }
import ./counts { Adjustment, AdjustmentKind, Count, Exchange, Term }
import ./formula
import ./instant { Time }
import ./measures { Measures }
import ./parser

// Counters by name, each with an amount. If a counter is listed twice, its amounts add up.
pub type Amounts = List<(Text, Int)>

// Something that happens at random, on average `rate` times for each unit of time, as long as
// there's enough of all that it consumes.
pub data Event {
  name: Text,
  rate: Text,
  consumes: Amounts = [],
  produces: Amounts = [],
  delayed: List<Delayed> = [],
}

// What an event consumes and produces a fixed time after each firing. A shortage can't stop it: it
// takes what's there, and still produces in full. A run's `short_landings` says how often that was.
pub data Delayed { name: Text, after: F64, consumes: Amounts = [], produces: Amounts = [] }

// Changes that are made together, at a fixed time. Each counter can have only one of them.
pub data Interruption { name: Text, at: F64, changes: List<Change> = [] }

// A counter's name and an amount. `remove_up_to` takes all that there is, if that's less.
pub type Change = add(Text, Int) | remove_up_to(Text, Int) | set(Text, Int)

pub type ModelError =
  | invalid_counter_name(Text)
  | duplicate_counter(Text)
  | duplicate_event(Text)
  | unknown_counter(Text)
  | negative_amount(Text)
  | amount_too_large(Text)
  | invalid_formula(Text, scan.ParseError)
  | invalid_delay(Text)
  | invalid_interruption_time(Text)
  | changed_twice(Text)
  | duplicate_measure(Text)
  | invalid_measure_formula(Text, scan.ParseError)

pub ModelError is Shown {
  fn text(self) -> Text {
    match self {
      :invalid_counter_name(name) =>
        "\"{name}\" can't name a counter: use letters, digits and _, and don't start with a digit"
      :duplicate_counter(name) => "there's already a counter named {name}"
      :duplicate_event(name) => "there's already an event named {name}"
      :unknown_counter(name) => "no counter is named {name}"
      :negative_amount(counter) => "an amount of {counter} is negative"
      :amount_too_large(counter) => "the amounts of {counter} add up to more than an Int holds"
      :invalid_formula(event, error) => "in the rate of {event}: {error}"
      :invalid_delay(name) => "the delay of {name} must be finite and at least 0"
      :invalid_interruption_time(name) => "the time of {name} must be finite and at least 0"
      :changed_twice(counter) => "one interruption changes {counter} twice"
      :duplicate_measure(name) => "there's already a measure named {name}"
      :invalid_measure_formula(name, error) => "in the measure {name}: {error}"
    }
  }
}

// A system's counters, events, interruptions and measures. A declaration that's refused leaves the
// model as it was.
pub type Model {
  // Runs share this. It's only copied if the model is added to while one of them is still alive.
  internal readonly blueprint: Frozen<Blueprint>,
  internal readonly measures: Frozen<Measures>,
}

pub fn Model.new() -> Model {
  Model { blueprint: Frozen.of(Blueprint.new()), measures: Frozen.of(Measures.new()) }
}

// A counter has to be added before anything that mentions it.
pub fn Model.add_counter(edit self, name: Str, initial: Int) fails ModelError {
  spec at = old @blueprint.counters.size

  claim if fails { identical(self, old self) }
  claim identical(@measures, old @measures)
  claim if succeeds {
    @blueprint.adds_to(old @blueprint.value, counters: 1, rules: 0, fixtures: 0)
      and is_named(at, name, @blueprint.counter_names.value)
      and @blueprint.counters[at].initial == initial
  }

  if not parser.is_name(name) { fail :invalid_counter_name(name) }
  if @blueprint.counter_names.has(name) { fail :duplicate_counter(name) }
  count = checked_amount(name, initial)
  @blueprint.edit_value(it => it.add_counter(name, count))
}

pub fn Model.add_event(edit self, event: Event) fails ModelError {
  claim if fails { identical(self, old self) }
  claim identical(@measures, old @measures)
  claim if succeeds {
    @blueprint.adds_to(old @blueprint.value, counters: 0, rules: 1, fixtures: 0)
      and is_named(old @blueprint.rules.size, event.name, @blueprint.event_names.value)
      and is_rule_for(@blueprint.rules[old @blueprint.rules.size], event, @blueprint.value)
  }

  if @blueprint.event_names.has(event.name) { fail :duplicate_event(event.name) }
  program = parser.parse(event.rate, @blueprint.counter_names.value) catch e {
    fail :invalid_formula(event.name, e)
  }

  exchange = @exchange(event.consumes, event.produces)
  effects = event.delayed.map(delayed => @effect(delayed))
  rate = formula.of(program, exchange.terms)
  @blueprint.edit_value(it => it.add_rule(event.name, rate, exchange, effects))
}

// Interruptions can be added in any order. Those at the same time happen in the order they're
// added.
pub fn Model.add_interruption(edit self, interruption: Interruption) fails ModelError {
  claim if fails { identical(self, old self) }
  claim identical(@measures, old @measures)
  claim if succeeds {
    @blueprint.adds_to(old @blueprint.value, counters: 0, rules: 0, fixtures: 1)
      and is_fixture_for(
        @blueprint.fixtures[old @blueprint.fixtures.size],
        interruption,
        @blueprint.counter_names.value,
      )
  }

  name = interruption.name
  time = finite_time(interruption.at) else fail :invalid_interruption_time(name)
  adjustments = interruption.changes.map(change => @adjustment(change)).sorted_by(it => it.counter)
  for i in 1..adjustments.size {
    counter = adjustments[i].counter
    if counter == adjustments[i - 1].counter {
      fail :changed_twice(@blueprint.counter_names.key_at(counter))
    }
  }

  @blueprint.edit_value(it => it.add_fixture(Fixture { name, time, adjustments }))
}

// A measure is a formula for summaries to follow. It's written as a rate is, but may be negative.
pub fn Model.add_measure(edit self, name: Str, text: Str) fails ModelError {
  claim if fails { identical(self, old self) } else { @measures.adds_to(old @measures.value, name) }
  claim if (old @measures).names.has(name) { fails }

  // A run's history depends only on its blueprint and its random numbers.
  claim identical(@blueprint, old @blueprint)

  if @measures.names.has(name) { fail :duplicate_measure(name) }
  program = parser.parse(text, @blueprint.counter_names.value) catch e {
    fail :invalid_measure_formula(name, e)
  }

  @measures.edit_value(it => it.add(name, formula.of(program, [])))
}

// The rule consumes, produces and books just what was declared.
spec fn is_rule_for(rule: Rule, event: Event, model: Blueprint) -> Bool {
  names = model.counter_names.value
  adds_up(rule.exchange.terms, event.consumes, event.produces, names)
    and rule.effects.end == rule.effects.start + event.delayed.size
    and every i, delayed in event.delayed {
      model.effects.get(rule.effects.start + i) is some(effect)
        and is_effect_for(effect, delayed, names)
    }
}

spec fn is_effect_for(effect: Effect, delayed: Delayed, names: Set<Text>) -> Bool {
  effect.name == delayed.name
    and effect.delay == delayed.after
    and adds_up(effect.exchange.terms, delayed.consumes, delayed.produces, names)
}

// For each counter, the terms come to the same as the amounts that name it.
spec fn adds_up(
  terms: [Term],
  consumes: [(Text, Int)],
  produces: [(Text, Int)],
  names: Set<Text>,
) -> Bool {
  every counter: Size {
    terms.sum(it => if it.counter == counter { it.consumed } else { 0 })
        == sum_for(consumes, counter, names)
      and terms.sum(it => if it.counter == counter { it.produced } else { 0 })
        == sum_for(produces, counter, names)
  }
}

spec fn sum_for(amounts: [(Text, Int)], counter: Size, names: Set<Text>) -> Int {
  amounts.sum(it => if is_named(counter, it.0, names) { it.1 } else { 0 })
}

spec fn is_named(at: Int, name: Str, names: Set<Text>) -> Bool {
  0 <= at < names.size and names.key_at(at) == name
}

// The fixture makes just the changes that were declared, at the time that was.
spec fn is_fixture_for(fixture: Fixture, declared: Interruption, names: Set<Text>) -> Bool {
  fixture.name == declared.name
    and fixture.time == declared.at
    and (every change in declared.changes {
      any it in fixture.adjustments { is_adjustment_for(it, change, names) }
    })
    and every it in fixture.adjustments {
      any change in declared.changes { is_adjustment_for(it, change, names) }
    }
}

spec fn is_adjustment_for(it: Adjustment, change: Change, names: Set<Text>) -> Bool {
  match (it.kind, change) {
    (:add, :add(name, amount))
      | (:remove_up_to, :remove_up_to(name, amount))
      | (:set, :set(name, amount)) => is_named(it.counter, name, names) and it.amount == amount
    else => false
  }
}

fn Model.adjustment(self, change: Change) -> Adjustment fails ModelError {
  claim if succeeds {
    is_adjustment_for(result, change, @blueprint.counter_names.value)
  }

  (kind, name, amount) = match change {
    :add(name, amount) => (AdjustmentKind.add, name, amount)
    :remove_up_to(name, amount) => (AdjustmentKind.remove_up_to, name, amount)
    :set(name, amount) => (AdjustmentKind.set, name, amount)
  }

  Adjustment { counter: @position(name), kind, amount: checked_amount(name, amount) }
}

fn Model.effect(self, delayed: Delayed) -> Effect fails ModelError {
  claim if succeeds { result.exchange.is_within(@blueprint.counters.size) }
  claim if succeeds {
    is_effect_for(result, delayed, @blueprint.counter_names.value)
  }

  delay = finite_time(delayed.after) else fail :invalid_delay(delayed.name)
  Effect { name: delayed.name, delay, exchange: @exchange(delayed.consumes, delayed.produces) }
}

fn finite_time(time: F64) -> Time? {
  if time.is_finite() { Time.of(time) } else { none }
}

fn Model.exchange(self, consumes: Amounts, produces: Amounts) -> Exchange fails ModelError {
  claim if succeeds { result.is_within(@blueprint.counters.size) }
  claim if succeeds {
    adds_up(result.terms, consumes, produces, @blueprint.counter_names.value)
  }

  var terms = List<Term>(), places = Map<Size, Size>()
  terms.reserve_exact(consumes.size + produces.size)
  for i, (name, amount) in consumes {
    invariant adds_up(terms, consumes[..i], [], @blueprint.counter_names.value)
    invariant are_places(places, terms)

    at = place_of(@position(name), edit terms, edit places)
    terms[at].consumed = increased(terms[at].consumed, name, amount)
  }

  for i, (name, amount) in produces {
    invariant adds_up(terms, consumes, produces[..i], @blueprint.counter_names.value)
    invariant are_places(places, terms)

    at = place_of(@position(name), edit terms, edit places)
    terms[at].produced = increased(terms[at].produced, name, amount)
  }

  terms.sort_by(term => term.counter)
  Exchange { terms }
}

// An exchange seldom has more terms than this, and these are quicker to search than to index.
const searched_terms = 8

// Finds a counter's term, or adds one. `places` has the positions of all but the first few.
fn place_of(counter: Size, edit terms: List<Term>, edit places: Map<Size, Size>) -> Size {
  proved require are_places(places, terms)

  claim are_places(places, terms) and result < terms.size and terms[result].counter == counter
  claim terms == old terms or terms == old terms + [Term { counter, consumed: 0, produced: 0 }]

  if terms.first_items(searched_terms).find_where(term => term.counter == counter) is some(at) {
    return at
  }

  at = if terms.size < searched_terms {
    terms.size
  } else {
    places.get_or_insert(counter, terms.size)
  }

  if at == terms.size { terms.push(Term { counter, consumed: 0, produced: 0 }) }
  at
}

spec fn are_places(places: Map<Size, Size>, terms: [Term]) -> Bool {
  every counter, at in places { at < terms.size and terms[at].counter == counter }
}

fn increased(total: Count, counter: Str, amount: Int) -> Count fails ModelError {
  total.checked_add(checked_amount(counter, amount)) else fail :amount_too_large(counter)
}

fn Model.position(self, counter: Str) -> Size fails ModelError {
  @blueprint.counter_names.position(counter) else fail :unknown_counter(counter)
}

fn checked_amount(counter: Str, amount: Int) -> Count fails ModelError {
  Count.of(amount) else fail :negative_amount(counter)
}
