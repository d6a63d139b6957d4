// Finds the events whose rates an exchange may have changed.
//
// A run only works that out for the exchanges that it meets, and then remembers it.

import ./blueprint { Blueprint, Span }
import ./counts { Term }

// Long lists aren't kept. If every event changed a counter that every event reads, they would take
// memory in proportion to the square of the events. They take less time to find than to update.
const longest_kept = 32

pub type Dependencies {
  // The lists, one after another. Those from `kept` on are dropped by the next search.
  pub readonly events: List<Size> = [0],
  kept: Size = 1,

  // Where the list is for each rule's exchange and then each effect's. It ends at 0 until it's
  // known, which is why `events` starts with a spare item.
  pub readonly spans: List<Span>,

  // This is scratch space, which is all false between searches.
  is_listed: List<Bool>,
}

pub fn Dependencies.new(model: Blueprint) -> Dependencies {
  Dependencies {
    spans: List.filled(model.rules.size + model.effects.size, Span { start: 0, end: 0 }),
    is_listed: List.filled(model.rules.size, false),
  }
}

// Returns where `events` has those that a firing of this event affects.
pub inline fn Dependencies.of_firing(edit self, model: Blueprint, event: Size) -> Span {
  span = @spans[event]
  if span.end > 0 { span } else { @learn(model, event, model.rules[event].exchange.terms) }
}

pub inline fn Dependencies.of_landing(edit self, model: Blueprint, effect: Size) -> Span {
  at = model.rules.size + effect
  span = @spans[at]
  if span.end > 0 { span } else { @learn(model, at, model.effects[effect].exchange.terms) }
}

// Returns nothing if the list isn't known yet.
pub inline fn Dependencies.known(self, at: Size) -> [Size] {
  @events[@spans[at].start..@spans[at].end]
}

fn Dependencies.learn(edit self, model: Blueprint, at: Size, terms: [Term]) -> Span {
  span = @search(model, terms)
  if span.end - span.start <= longest_kept {
    @spans[at] = span
    @kept = span.end
  }

  span
}

// Lists each affected event once, in the order of the counters and then of their watchers.
pub fn Dependencies.search(edit self, model: Blueprint, terms: [Term]) -> Span {
  @events.truncate(@kept)
  for term in terms {
    if term.consumed == term.produced { continue }
    for event in model.counters[term.counter].watchers {
      if not replace(edit @is_listed[event], true) { @events.push(event) }
    }
  }

  for event in @events[@kept..] { @is_listed[event] = false }
  Span { start: @kept, end: @events.size }
}
