// Finds the events whose rates an exchange may have changed.
//
// A run only works that out for the exchanges that it meets, and then remembers it.

import ./blueprint { Blueprint, Span }
import ./counts { Term }

// Long lists aren't kept. If every event changed a counter that every event reads, they would take
// memory in proportion to the square of the events. They take less time to find than to update.
const longest_kept = 32

pub type Dependencies {
  // The lists, one after another. Those from `kept` on are dropped by the next search.
  pub readonly events: List<Size> = [0],
  kept: Size = 1,

  // Where the list is for each rule's exchange and then each effect's. It ends at 0 until it's
  // known, which is why `events` starts with a spare item.
  pub readonly spans: List<Span>,

  // This is scratch space, which is all false between searches.
  is_listed: List<Bool>,
}
  claim @kept <= @events.size and every flag in @is_listed { not flag }

// Each list that it remembers is right for this model.
pub spec fn Dependencies.is_for(self, model: Blueprint) -> Bool {
  opaque

  every at, span in @spans {
    span.end == 0 or (span.end <= @kept and lists(@events, span, model, terms_at(model, at)))
  }
}

spec fn terms_at(model: Blueprint, at: Int) -> [Term] {
  if model.rules.get(at) is some(rule) { return rule.exchange.terms }
  if model.effects.get(at - model.rules.size) is some(effect) { effect.exchange.terms } else { [] }
}

// The span has just those events that watch a counter which the terms change.
pub spec fn lists(events: [Size], span: Span, model: Blueprint, terms: [Term]) -> Bool {
  span.start <= span.end <= events.size and every event: Size {
    events[span.start..span.end].has(event) == is_told(model, terms, event)
  }
}

pub spec fn is_told(model: Blueprint, terms: [Term], event: Int) -> Bool {
  any term in terms {
    term.consumed != term.produced and model.watchers.has(term.counter, event)
  }
}

pub fn Dependencies.new(model: Blueprint) -> Dependencies {
  claim result.is_for(model)

  Dependencies {
    spans: List.filled(model.rules.size + model.effects.size, Span { start: 0, end: 0 }),
    is_listed: List.filled(model.rules.size, false),
  }
}

// Returns where `events` has those that a firing of this event affects.
pub inline fn Dependencies.of_firing(edit self, model: Blueprint, event: Size) -> Span {
  proved require @is_for(model) and event < model.rules.size

  claim @is_for(model) and lists(@events, result, model, model.rules[event].exchange.terms)

  span = @spans[event]
  if span.end > 0 { span } else { @learn(model, event, model.rules[event].exchange.terms) }
}

pub inline fn Dependencies.of_landing(edit self, model: Blueprint, effect: Size) -> Span {
  proved require @is_for(model) and effect < model.effects.size

  claim @is_for(model) and lists(@events, result, model, model.effects[effect].exchange.terms)

  at = model.rules.size + effect
  span = @spans[at]
  if span.end > 0 { span } else { @learn(model, at, model.effects[effect].exchange.terms) }
}

// Returns nothing if the list isn't known yet.
pub inline fn Dependencies.known(self, at: Size) -> [Size] {
  @events[@spans[at].start..@spans[at].end]
}

fn Dependencies.learn(edit self, model: Blueprint, at: Size, terms: [Term]) -> Span {
  proved require @is_for(model) and terms == terms_at(model, at)

  claim @is_for(model) and lists(@events, result, model, terms)

  span = @search(model, terms)
  if span.end - span.start <= longest_kept {
    @spans[at] = span
    @kept = span.end
  }

  span
}

// Lists each affected event once, in the order of the counters and then of their watchers.
pub fn Dependencies.search(edit self, model: Blueprint, terms: [Term]) -> Span {
  claim lists(@events, result, model, terms) and result.start == @kept
  claim if (old self).is_for(model) { @is_for(model) }

  @events.truncate(@kept)
  for term in terms {
    invariant @kept <= @events.size and @events[..@kept] == (old @events)[..@kept]
    invariant marks(@is_listed, @events[@kept..])

    if term.consumed == term.produced { continue }
    for event in model.watchers.of(term.counter) {
      if not replace(edit @is_listed[event], true) { @events.push(event) }
    }
  }

  for event in @events[@kept..] { @is_listed[event] = false }
  Span { start: @kept, end: @events.size }
}

spec fn marks(flags: [Bool], events: [Size]) -> Bool {
  every event: Size { event >= flags.size or flags[event] == events.has(event) }
}
