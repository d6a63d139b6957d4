// What a run did in one period, in the user's terms.

part period, proofs/summary

import ./counts { Count }
import ./gauge { Figures, describes, has_mean_in_range }
import ./named { Named }
import ./passage { Passage, Scene }
import ./tally { Tally }

pub type Summary {
  pub readonly start: F64,
  pub readonly end: F64,

  // Whether nothing will ever happen after `end`.
  pub readonly is_finished: Bool,
  counters: Named<List<Figures<Count>>>,
  measures: Named<List<Figures<F64>>>,
  tally: Tally,
  internal readonly passage: ProofOnly<Passage>,
}

pub Summary is Equal {
  fn equals(self, other: Self) -> Bool {
    (@start, @end, @is_finished) == (other.start, other.end, other.is_finished)
      and @counters == other.counters
      and @measures == other.measures
      and @tally == other.tally
  }
}

// Its figures and totals are those of its passage.
internal spec fn Summary.is_right(self, model: Blueprint, measures: Measures) -> Bool {
  opaque

  @counters.is_for(model.counter_names)
    and (every at, it in @counters.values {
      describes(it, @passage.counts_of(at)) and has_mean_in_range(it)
    })
    and @measures.is_for(measures.names)
    and (every at, it in @measures.values {
      describes(it, @passage.values_of(measures.formulas[at])) and has_mean_in_range(it)
    })
    and @tally.is_of(@passage, model)
}

// Returns none if no counter has that name.
pub fn Summary.counter(self, name: Str) -> Figures<Count>? {
  claim @counters.gives(name, result)

  @counters.get(name)
}

// Returns none if no measure has that name.
pub fn Summary.measure(self, name: Str) -> Figures<F64>? {
  claim @measures.gives(name, result)

  @measures.get(name)
}

// How often the event fired. Returns none if no event has that name.
pub fn Summary.fired(self, name: Str) -> Count? {
  claim @tally.firings.gives(name, result)

  @tally.firings.get(name)
}

// How often delayed effects with that name landed. Returns none if the model has none.
pub fn Summary.landed(self, name: Str) -> Count? {
  claim @tally.landings.gives(name, result)

  @tally.landings.get(name)
}

// How often interruptions with that name happened. Returns none if the model has none.
pub fn Summary.interrupted(self, name: Str) -> Count? {
  claim @tally.interruptions.gives(name, result)

  @tally.interruptions.get(name)
}
