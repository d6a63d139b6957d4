// What a run did in one period, in the user's terms.

part period

import ./counts { Count }
import ./gauge { Figures }

pub type Summary {
  pub readonly start: F64,
  pub readonly end: F64,

  // Whether nothing will ever happen after `end`.
  pub readonly is_finished: Bool,
  counters: Named<Figures<Count>>,
  measures: Named<Figures<F64>>,
  firings: Tally,
  landings: Tally,
  interruptions: Tally,
}

pub Summary is Equal

// Returns none if no counter has that name.
pub fn Summary.counter(self, name: Str) -> Figures<Count>? { @counters.get(name) }

// Returns none if no measure has that name.
pub fn Summary.measure(self, name: Str) -> Figures<F64>? { @measures.get(name) }

// How often the event fired. Returns none if no event has that name.
pub fn Summary.fired(self, name: Str) -> Count? { @firings.get(name) }

// How often delayed effects with that name landed. Returns none if the model has none.
pub fn Summary.landed(self, name: Str) -> Count? { @landings.get(name) }

// How often interruptions with that name happened. Returns none if the model has none.
pub fn Summary.interrupted(self, name: Str) -> Count? { @interruptions.get(name) }

// A value for each name, at the same position. The names are shared with the model, so that no
// summary has to copy them.
type Named<Value: Plain + Equal> { names: Frozen<Set<Text>>, values: List<Value> }

Named<Value: Plain + Equal> is Equal {
  // The order of the names says which value is whose, and a Set's own == ignores it.
  fn equals(self, other: Self) -> Bool {
    @names.size == other.names.size and @names.all(name => @get(name) == other.get(name))
  }
}

fn Named.get(self, name: Str) -> Value? { @values[try @names.position(name)] }

// How often each name has come up, among happenings of one kind.
type Tally = Named<Count>

fn empty_tally(take names: Frozen<Set<Text>>) -> Tally {
  Named { values: List<Count>.filled(names.size, 0), names }
}

fn add_one(edit tally: Tally, name: Str) {
  at = tally.names.position(name) else panic("a model lists all of its names")
  tally.values[at] += 1
}
