// Gathers a summary, one happening at a time.

part of summary

import ./blueprint { Blueprint }
import ./engine { RunError }
import ./gauge { Gauge }
import ./measures { Measures }
import ./method { Action }

pub type Period {
  start: F64,
  counters: List<Gauge<Count>>,
  measures: List<Gauge<F64>>,
  firings: Tally,
  landings: Tally,
  interruptions: Tally,

  // These are scratch space, so that a happening needn't allocate.
  changed: List<Size> = [],
  stale: List<Size> = [],
  stack: List<F64>,
}

pub fn Period.new(model: Blueprint, measures: Measures, counts: [Count], start: F64) -> Period
    fails RunError {
  var stack = List.filled(measures.stack_size, 0.0), gauges = List<Gauge<F64>>()
  for at in 0..measures.formulas.size {
    gauges.push(Gauge<F64>.new(finite_value(measures, at, counts, start, edit stack), start))
  }

  Period {
    start,
    counters: counts.map(count => Gauge<Count>.new(count, start)),
    measures: gauges,
    firings: empty_tally(model.event_names),
    landings: empty_tally(model.effect_names),
    interruptions: empty_tally(model.fixture_names),
    stack,
  }
}

// Takes in a happening, given the counts that it led to.
pub fn Period.note(
  edit self,
  model: Blueprint,
  measures: Measures,
  action: Action,
  counts: [Count],
  time: F64,
) fails RunError {
  @tally(model, action)
  @find_changes(model, action, counts)
  for counter in @changed { @counters[counter].set(counts[counter], time) }

  list_readers(measures, @changed, edit @stale)
  for at in @stale {
    @measures[at].set(finite_value(measures, at, counts, time, edit @stack), time)
  }
}

fn Period.tally(edit self, model: Blueprint, action: Action) {
  match action {
    :fire(event) => @firings.values[event] += 1
    :perform(:land(landing)) => add_one(edit @landings, model.effects[landing.effect].name)
    :perform(:interrupt(at)) => add_one(edit @interruptions, model.fixtures[at].name)
  }
}

// Lists the counters that a happening has changed. It only looks at those that the happening names.
fn Period.find_changes(edit self, model: Blueprint, action: Action, counts: [Count]) {
  @changed.clear()
  match action {
    :fire(event) => for it in model.rules[event].exchange.terms { @changed.push(it.counter) }
    :perform(:land(landing)) => for it in model.effects[landing.effect].exchange.terms {
      @changed.push(it.counter)
    }
    :perform(:interrupt(at)) => for it in model.fixtures[at].adjustments {
      @changed.push(it.counter)
    }
  }

  @changed.retain(counter => counts[counter] != @counters[counter].last)
}

// Lists each measure that reads any of the counters once, in the order that they were declared.
fn list_readers(measures: Measures, counters: [Size], edit readers: List<Size>) {
  readers.clear()
  for counter in counters { readers.extend(measures.reading(counter)) }
  readers.sort()
  readers.dedup()
}

fn finite_value(measures: Measures, at: Size, counts: [Count], time: F64, edit stack: [F64]) -> F64
    fails RunError {
  value = measures.formulas[at].evaluate(counts, edit stack)
  if not value.is_finite() { fail :invalid_measure(measures.names.key_at(at), time) }
  value
}

pub fn Period.finish(
  take self,
  model: Blueprint,
  measures: Measures,
  end: F64,
  is_finished: Bool,
) -> Summary {
  Summary {
    start: @start,
    end,
    is_finished,
    counters: Named { names: model.counter_names, values: @counters.map(it => it.figures(end)) },
    measures: Named { names: measures.names, values: @measures.map(it => it.figures(end)) },
    firings: @firings,
    landings: @landings,
    interruptions: @interruptions,
  }
}
