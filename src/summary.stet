// What a run did in one period, in the user's terms.

part period, proofs/summary

import ./counts { Count }
import ./gauge { Figures, describes, has_mean_in_range }
import ./passage { Kind, Passage, Scene, is_called }

pub type Summary {
  pub readonly start: F64,
  pub readonly end: F64,

  // Whether nothing will ever happen after `end`.
  pub readonly is_finished: Bool,
  counters: Named<Figures<Count>>,
  measures: Named<Figures<F64>>,
  firings: Tally,
  landings: Tally,
  interruptions: SparseTally,
  internal readonly passage: ProofOnly<Passage>,
}

pub Summary is Equal {
  fn equals(self, other: Self) -> Bool {
    (@start, @end, @is_finished) == (other.start, other.end, other.is_finished)
      and @counters == other.counters
      and @measures == other.measures
      and @firings == other.firings
      and @landings == other.landings
      and @interruptions == other.interruptions
  }
}

// Its figures and totals are those of its passage.
internal spec fn Summary.is_right(self, model: Blueprint, measures: Measures) -> Bool {
  opaque

  @counters.is_for(model.counter_names)
    and (every at, it in @counters.values {
      describes(it, @passage.counts_of(at)) and has_mean_in_range(it)
    })
    and @measures.is_for(measures.names)
    and (every at, it in @measures.values {
      describes(it, @passage.values_of(measures.formulas[at])) and has_mean_in_range(it)
    })
    and adds_up(@firings, model.event_names, :firing, model, @passage)
    and adds_up(@landings, model.effect_names, :landing, model, @passage)
    and @interruptions.adds_up(model.fixture_names, :interruption, model, @passage)
}

// Returns none if no counter has that name.
pub fn Summary.counter(self, name: Str) -> Figures<Count>? {
  claim @counters.gives(name, result)

  @counters.get(name)
}

// Returns none if no measure has that name.
pub fn Summary.measure(self, name: Str) -> Figures<F64>? {
  claim @measures.gives(name, result)

  @measures.get(name)
}

// How often the event fired. Returns none if no event has that name.
pub fn Summary.fired(self, name: Str) -> Count? {
  claim @firings.gives(name, result)

  @firings.get(name)
}

// How often delayed effects with that name landed. Returns none if the model has none.
pub fn Summary.landed(self, name: Str) -> Count? {
  claim @landings.gives(name, result)

  @landings.get(name)
}

// How often interruptions with that name happened. Returns none if the model has none.
pub fn Summary.interrupted(self, name: Str) -> Count? {
  claim @interruptions.gives(name, result)

  @interruptions.get(name)
}

// A value for each name, at the same position. The names are shared with the model, so that no
// summary has to copy them.
type Named<Value: Plain + Equal> { names: Frozen<Set<Text>>, values: List<Value> }

Named<Value: Plain + Equal> is Equal {
  // The order of the names says which value is whose, and a Set's own == ignores it.
  fn equals(self, other: Self) -> Bool {
    @names.size == other.names.size and @names.all(name => @get(name) == other.get(name))
  }
}

fn Named.get(self, name: Str) -> Value? { @values[try @names.position(name)] }

spec fn Named.gives(self, name: Str, value: Value?) -> Bool {
  (value is not none) == @names.has(name) and every at in 0..@names.size {
    @names.key_at(at) != name or identical(value, @values.get(at))
  }
}

spec fn Named.is_for(self, names: Frozen<Set<Text>>) -> Bool {
  identical(@names, names) and @values.size == names.size
}

// How often each name has come up, among happenings of one kind.
type Tally = Named<Count>

spec fn adds_up(
  tally: Tally,
  names: Frozen<Set<Text>>,
  kind: Kind,
  model: Blueprint,
  passage: Passage,
) -> Bool {
  tally.is_for(names)
    and every at, total in tally.values { total == passage.total(model, kind, names.key_at(at)) }
}

fn empty_tally(take names: Frozen<Set<Text>>) -> Tally {
  Named { values: List<Count>.filled(names.size, 0), names }
}

fn add_one(edit tally: Tally, name: Str) {
  at = tally.names.position(name) else panic("a model lists all of its names")
  tally.values[at] += 1
}

// It's like a Tally, but only has totals for the names that have come up, by their positions. An
// interruption happens just once, so a model may have far more of their names than any period sees.
type SparseTally { names: Frozen<Set<Text>>, totals: Map<Int, Count> = Map() }

SparseTally is Equal {
  fn equals(self, other: Self) -> Bool {
    @totals.size == other.totals.size
      and @totals.all((at, total) => other.get(@names.key_at(at)) == total)
      and @names == other.names
  }
}

fn SparseTally.get(self, name: Str) -> Count? { @total_at(try @names.position(name)) }

fn SparseTally.total_at(self, at: Int) -> Count { @totals.get(at) else 0 }

spec fn SparseTally.gives(self, name: Str, total: Count?) -> Bool {
  (total is not none) == @names.has(name)
    and every at in 0..@names.size { @names.key_at(at) != name or total == @total_at(at) }
}

spec fn SparseTally.adds_up(
  self,
  names: Frozen<Set<Text>>,
  kind: Kind,
  model: Blueprint,
  passage: Passage,
) -> Bool {
  identical(@names, names) and every at in 0..names.size {
    @total_at(at) == passage.total(model, kind, names.key_at(at))
  }
}

fn SparseTally.add_one(edit self, name: Str) {
  at = @names.position(name) else panic("a model lists all of its names")
  @totals.get_or_insert(at, 0) += 1
}
