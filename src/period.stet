// Gathers a summary, one happening at a time.

part of summary

import ./blueprint { Blueprint }
import ./gauge { Gauge, Reading, sees_one_more }
import ./journal { Journal }
import ./measures { Measures, unread_measures_stay }
import ./method { Action, changes_counts }
import ./run_error { RunError }

pub type Period {
  start: F64,
  counters: List<Gauge<Count>>,
  measures: List<Gauge<F64>>,
  tally: Tally,
  pub readonly passage: ProofOnly<Passage>,

  // These are scratch space, so that a happening needn't allocate.
  changed: List<Size> = [],
  stale: List<Size> = [],
  stack: List<F64>,
}

// It has taken in all of its passage, and nothing else.
pub spec fn Period.is_up_to_date(self, model: Blueprint, measures: Measures) -> Bool {
  opaque

  @passage.scenes.size > 0
    and identical(@start, @passage.scenes[0].time)
    and @passage.closing().counts.size == model.counters.size
    and have_seen_counts(@counters, @passage)
    and have_seen_measures(@measures, measures, @passage)
    and @tally.is_of(@passage, model)
}

spec fn have_seen_counts(gauges: [Gauge<Count>], passage: Passage) -> Bool {
  gauges.size == passage.closing().counts.size
    and every at, it in gauges { it.has_seen(passage.counts_of(at)) }
}

spec fn have_seen_measures(gauges: [Gauge<F64>], measures: Measures, passage: Passage) -> Bool {
  gauges.size == measures.formulas.size
    and every at, it in gauges { it.has_seen(passage.values_of(measures.formulas[at])) }
}

pub fn Period.new(
  model: Blueprint,
  measures: Measures,
  counts: [Count],
  start: F64,
  journal: ProofOnly<Journal>,
) -> Period fails RunError {
  spec opening = Passage {
    first: journal.turns.size,
    actions: [],
    scenes: [Scene { counts, time: start }],
  }

  proved require counts.size == model.counters.size

  claim if succeeds {
    result.is_up_to_date(model, measures) and identical(result.passage, opening)
  }

  claim if fails error { is_bad_measure(error, measures, counts, start) }

  var stack = List.filled(measures.stack_size, 0.0), gauges = List<Gauge<F64>>()
  for at in 0..measures.formulas.size {
    invariant gauges.size == at

    gauges.push(Gauge<F64>.new(finite_value(measures, at, counts, start, edit stack), start))
  }

  Period {
    start,
    counters: counts.map(count => Gauge<Count>.new(count, start)),
    measures: gauges,
    tally: Tally.new(model),
    passage: proof_only(opening),
    stack,
  }
}

// Takes in a happening, given the counts that it led to.
pub fn Period.note(
  edit self,
  model: Blueprint,
  measures: Measures,
  action: Action,
  counts: [Count],
  time: F64,
) fails RunError {
  spec scene = Scene { counts, time }

  proved require @is_up_to_date(model, measures)
  proved require changes_counts(model, action, @passage.closing().counts, counts)

  claim if succeeds {
    @is_up_to_date(model, measures) and identical(@passage, (old @passage).after(action, scene))
  }

  claim if fails error { is_bad_measure(error, measures, counts, time) }

  proof last_counts(@counters, @passage)
  proof last_values(@measures, measures, @passage)
  proof unread_measures_stay(measures, @passage.closing().counts, counts)
  @tally.note(model, action, @passage, proof_only(scene))
  list_counters(model, action, edit @changed)
  @changed.retain(counter => counts[counter] != @counters[counter].last)

  // A counter that isn't listed still has the count that its gauge last saw.
  prove every at, it in @counters { it.last == counts[at] or @changed.has(Size(at)) }
  @update_counters(counts, time)
  list_readers(measures, @changed, edit @stale)
  @update_measures(measures, counts, time)

  proof counters_keep_up(old @counters, @counters, @passage, action, scene)
  proof measures_keep_up(old @measures, @measures, measures, @passage, action, scene)
  @passage = proof_only(@passage.after(action, scene))
}

fn Period.update_counters(edit self, counts: [Count], time: F64) {
  proved require counts.size == @counters.size

  claim have_read(old @counters, @counters, @changed, counts, time)

  for at in @changed { @counters[at].set(counts[at], time) }
}

// The gauges that are listed have each taken a new reading, and the rest are as they were.
spec fn have_read<Value: gauge.Level>(
  before: [Gauge<Value>],
  after: [Gauge<Value>],
  listed: [Size],
  values: [Value],
  time: F64,
) -> Bool {
  before.size == values.size and after.size == values.size and every at, it in after {
    if any other in listed { other == at } {
      it.adds(before[at], values[at], time)
    } else {
      identical(it, before[at])
    }
  }
}

fn Period.update_measures(edit self, measures: Measures, counts: [Count], time: F64)
    fails RunError {
  spec values = measures.formulas.map(it => it.value(counts))

  proved require values.size == @measures.size

  claim if succeeds { have_read(old @measures, @measures, @stale, values, time) }
  claim if fails error { is_bad_measure(error, measures, counts, time) }

  for at in @stale {
    @measures[at].set(finite_value(measures, at, counts, time, edit @stack), time)
  }
}

// Lists the counters that a happening names, which are the only ones that it can change.
fn list_counters(model: Blueprint, action: Action, edit counters: List<Size>) {
  claim every counter: Size {
    not names_counter(model, action, counter) or counters.has(counter)
  }

  counters.clear()
  match action {
    :fire(event) => for it in model.rules[event].exchange.terms { counters.push(it.counter) }
    :perform(:land(landing)) => for it in model.effects[landing.effect].exchange.terms {
      counters.push(it.counter)
    }
    :perform(:interrupt(at)) => for it in model.fixtures[at].adjustments {
      counters.push(it.counter)
    }
  }
}

spec fn names_counter(model: Blueprint, action: Action, counter: Int) -> Bool {
  match action {
    :fire(event) => model.rules.get(event) is some(rule)
      and any it in rule.exchange.terms { it.counter == counter }
    :perform(:land(landing)) => model.effects.get(landing.effect) is some(effect)
      and any it in effect.exchange.terms { it.counter == counter }
    :perform(:interrupt(at)) => model.fixtures.get(at) is some(fixture)
      and any it in fixture.adjustments { it.counter == counter }
  }
}

// Lists each measure that reads any of the counters once, in the order that they were declared.
fn list_readers(measures: Measures, counters: [Size], edit readers: List<Size>) {
  claim every counter in counters {
    every at: Size { not measures.readers.has(counter, at) or readers.has(at) }
  }

  readers.clear()
  for counter in counters { readers.extend(measures.readers.of(counter)) }

  // One counter's readers are already in order, and have no repeats.
  if counters.size <= 1 { return }
  readers.sort()
  readers.dedup()
}

fn finite_value(measures: Measures, at: Size, counts: [Count], time: F64, edit stack: [F64]) -> F64
    fails RunError {
  claim if succeeds {
    at < measures.formulas.size
      and identical(result, measures.formulas[at].value(counts))
      and result.is_finite()
  }

  claim if fails error { is_bad_measure(error, measures, counts, time) }

  value = measures.formulas[at].evaluate(counts, edit stack)
  if not value.is_finite() { fail :invalid_measure(measures.names.key_at(at), time) }
  value
}

// The error gives this time, and names a measure that isn't finite for these counts.
pub spec fn is_bad_measure(
  error: RunError,
  measures: Measures,
  counts: [Count],
  time: F64,
) -> Bool {
  error is :invalid_measure(name, when)
    and identical(when, time)
    and any at, it in measures.formulas {
      name == measures.names.key_at(at) and not it.value(counts).is_finite()
    }
}

pub fn Period.finish(
  take self,
  model: Blueprint,
  measures: Measures,
  end: F64,
  is_finished: Bool,
) -> Summary {
  proved require @is_up_to_date(model, measures)

  claim result.is_right(model, measures) and identical(result.passage, @passage)
  claim identical(
    (result.start, result.end, result.is_finished),
    (@passage.scenes[0].time, end, is_finished),
  )

  Summary {
    start: @start,
    end,
    is_finished,
    counters: Named.new(model.counter_names, @counters.map(it => it.figures(end))),
    measures: Named.new(measures.names, @measures.map(it => it.figures(end))),
    tally: @tally,
    passage: @passage,
  }
}
