// A model once it has been checked, with positions in place of names.

import ./clock { is_rate }
import ./counts { Adjustment, Count, Exchange, adjusts, turns }
import ./formula { Formula }
import ./instant { Time }
import ./miniature { Miniature }
import ./readers { Readers }

// An Event, once it has been checked.
pub data Rule { exchange: Exchange, effects: Span }

// The positions in a list from `start` up to `end`.
pub data Span { start: Size, end: Size }

// A Delayed, once it has been checked.
pub data Effect { name: Text, delay: Time, exchange: Exchange }

// An Interruption, once it has been checked. Its adjustments are in the order of their counters.
pub data Fixture { name: Text, time: Time, adjustments: List<Adjustment> }
  where every i in 1..adjustments.size { adjustments[i - 1].counter < adjustments[i].counter }

pub data Counter { initial: Count }

pub type Blueprint {
  pub readonly counters: List<Counter> = [],

  // Each name has the same position as its counter or rule. Snapshots and summaries share the
  // names, without keeping the rest alive.
  pub readonly counter_names: Frozen<Set<Text>> = Frozen.of(Set()),
  pub readonly event_names: Frozen<Set<Text>> = Frozen.of(Set()),
  pub readonly rules: List<Rule> = [],

  // Each rule has one. They're kept apart, so that an update reads as little memory as it can.
  pub readonly formulas: List<Formula> = [],
  pub readonly effects: List<Effect> = [],
  pub readonly fixtures: List<Fixture> = [],

  // An event watches each counter that it consumes, or reads in its formula.
  pub readonly watchers: Readers = Readers.new(),

  // Several effects or fixtures can share a name, so these aren't at the same positions.
  pub readonly effect_names: Frozen<Set<Text>> = Frozen.of(Set()),
  pub readonly fixture_names: Frozen<Set<Text>> = Frozen.of(Set()),

  // This is enough scratch space for any of the formulas.
  pub readonly stack_size: Size = 0,

  // The model in a quicker form, if it's small enough.
  pub readonly miniature: Miniature? = none,
}
  claim @formulas.size == @rules.size and @event_names.size == @rules.size
  claim @counter_names.size == @counters.size
  // An event hears of every change to a counter that its formula reads.
  claim every event, rate in @formulas {
    every counter: Size { not rate.reads(counter) or @watchers.has(counter, event) }
  }
  // Its formula checks its inputs.
  claim every event, rule in @rules {
    every term in rule.exchange.terms { @formulas[event].waits_for(term) }
  }
  claim every rule in @rules { rule.effects.start <= rule.effects.end <= @effects.size }
  claim every rule in @rules { rule.exchange.is_within(@counters.size) }
  claim every effect in @effects { effect.exchange.is_within(@counters.size) }
  claim every fixture in @fixtures { fixture.is_within(@counters.size) }
  // A miniature is the same model.
  claim if @miniature is some(small) {
    small.stands_for(@counters, @watchers, @rules, @formulas, @effects)
  }

// It's the earlier model, unchanged, with just this many more things of each kind.
pub spec fn Blueprint.adds_to(
  self,
  earlier: Blueprint,
  counters: Int,
  rules: Int,
  fixtures: Int,
) -> Bool {
  @counters.size == earlier.counters.size + counters
    and @rules.size == earlier.rules.size + rules
    and @fixtures.size == earlier.fixtures.size + fixtures
    and @effects.size >= earlier.effects.size
    and (every at, counter in earlier.counters {
      @counters[at].initial == counter.initial
        and @counter_names.key_at(at) == earlier.counter_names.key_at(at)
    })
    and (every at, rule in earlier.rules {
      identical(@rules[at], rule)
        and identical(@formulas[at], earlier.formulas[at])
        and @event_names.key_at(at) == earlier.event_names.key_at(at)
    })
    and (every at, effect in earlier.effects { identical(@effects[at], effect) })
    and every at, fixture in earlier.fixtures { identical(@fixtures[at], fixture) }
}

// What the event's formula gives for these counts, whether or not that's a valid rate.
pub spec fn Blueprint.value(self, event: Int, counts: [Count]) -> F64 {
  if 0 <= event < @formulas.size { @formulas[event].value(counts) } else { 0.0 }
}

// An invalid rate counts as 0.
pub spec fn Blueprint.rate(self, event: Int, counts: [Count]) -> F64 {
  if is_rate(@value(event, counts)) { @value(event, counts) } else { 0.0 }
}

pub spec fn Blueprint.has_valid_rates(self, counts: [Count]) -> Bool {
  every event in 0..@rules.size { is_rate(@value(event, counts)) }
}

// The event watches a counter whose count has changed.
pub spec fn Blueprint.is_affected(self, event: Int, before: [Count], after: [Count]) -> Bool {
  any at in 0..min(before.size, after.size) { before[at] != after[at] and @watchers.has(at, event) }
}

pub proof fn unaffected_rates_stay(model: Blueprint, before: [Count], after: [Count]) {
  require before.size == after.size, after.size <= 1 << 48

  claim every event in 0..model.rules.size {
    model.is_affected(event, before, after)
      or identical(model.value(event, before), model.value(event, after))
  } by {
    formula.value_stays(model.formulas[event], before, after)
  }
}

pub proof fn a_rate_needs_inputs(model: Blueprint, event: Int, counts: [Count]) {
  require 0 <= event < model.rules.size, model.rate(event, counts) > 0.0

  claim model.rules[event].exchange.is_covered_by(counts)

  prove every term in model.rules[event].exchange.terms { term.is_covered_by(counts) } by {
    formula.value_waits(model.formulas[event], term, counts)
  }
}

pub fn Blueprint.new() -> Blueprint { Blueprint {} }

pub fn Blueprint.add_counter(edit self, name: Str, initial: Count) {
  proved require not @counter_names.has(name)

  _ = @counter_names.edit_value(names => names.add(name))
  @counters.push(Counter { initial })
  if @counters.size > miniature.max_counters { @miniature = none }
}

pub fn Blueprint.add_rule(
  edit self,
  name: Str,
  take rate: Formula,
  take exchange: Exchange,
  take effects: List<Effect>,
) {
  proved require not @event_names.has(name) and exchange.is_within(@counters.size)
  proved require every effect in effects { effect.exchange.is_within(@counters.size) }
  proved require every term in exchange.terms { rate.waits_for(term) }

  @miniature = none
  @watchers.add(@rules.size, rate.counters())
  @stack_size = max(@stack_size, rate.stack_size())
  _ = @event_names.edit_value(names => names.add(name))
  for effect in effects {
    _ = @effect_names.edit_value(names => names.add(effect.name))
  }

  span = Span { start: @effects.size, end: @effects.size + effects.size }
  @effects.append(effects)
  @formulas.push(rate)
  @rules.push(Rule { exchange, effects: span })
  @miniature = miniature.of(self)
}

pub fn Blueprint.add_fixture(edit self, take fixture: Fixture) {
  proved require fixture.is_within(@counters.size)

  _ = @fixture_names.edit_value(names => names.add(fixture.name))
  @fixtures.push(fixture)
}

pub fn Fixture.is_within(self, counters: Size) -> Bool {
  @adjustments.all(it => it.counter < counters)
}

// The exchange that makes the interruption's changes to these counts.
pub fn Fixture.exchange(self, counts: [Count]) -> Exchange {
  claim result.is_covered_by(counts)
  claim every after: List<Count> {
    if turns(result.terms, counts, after) { adjusts(@adjustments, counts, after) }
  }

  claim every counter: Size {
    if result.overflows(counts, counter) { @overflows(counts, counter) }
  }

  Exchange { terms: @adjustments.map(it => it.term(counts[it.counter])) }
}

// It would take this counter past the largest Int.
pub spec fn Fixture.overflows(self, counts: [Count], counter: Int) -> Bool {
  0 <= counter < counts.size and any it in @adjustments {
    it.counter == counter and it.outcome(counts[counter]) > Int.max_value()
  }
}
