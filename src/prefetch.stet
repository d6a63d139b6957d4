// Asks for the memory that later steps will need.
//
// In a large model, a step reads a chain of four or five things that aren't in the cache, and each
// says where the next is. So each step names one exchange that's coming soon, and the steps that
// follow fetch one link of its chain each. None of this can change what happens.

import ./blueprint { Blueprint }
import ./clocks { Clocks }
import ./dependencies { Dependencies }

// A smaller model stays in the cache.
pub const min_events = 2000

// The exchanges that were named one, two and three steps ago, numbered as in Dependencies.
pub type Prefetcher { first: Size = 0, second: Size = 0, third: Size = 0 }

pub fn Prefetcher.new() -> Prefetcher { Prefetcher {} }

pub inline fn Prefetcher.advance(
  edit self,
  coming: Size,
  model: Blueprint,
  dependencies: Dependencies,
  clocks: Clocks,
) {
  events = model.rules.size
  dependencies.spans.prefetch(coming)
  if coming < events {
    model.rules.prefetch(coming)
  } else {
    model.effects.prefetch(coming - events)
  }

  dependencies.events.prefetch(dependencies.spans[@first].start)
  if @first < events {
    prefetch_ends(model.rules[@first].exchange.terms)
    model.effects.prefetch(model.rules[@first].effects.start)
  } else {
    prefetch_ends(model.effects[@first - events].exchange.terms)
  }

  for event in dependencies.known(@second) {
    model.formulas.prefetch(event)
    clocks.prefetch(event)
  }

  for event in dependencies.known(@third) {
    if model.formulas[event] is :program(program) {
      prefetch_ends(program)
      program.prefetch(program.size / 2)
    }
  }

  (@first, @second, @third) = (coming, @first, @second)
}

inline fn prefetch_ends<T: Any>(items: [T]) {
  items.prefetch(0)
  items.prefetch(items.size - 1)
}
