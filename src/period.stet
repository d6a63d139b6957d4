// Gathers a summary, one happening at a time.

part of summary

import ./blueprint { Blueprint }
import ./gauge { Gauge }
import ./method { Action }

pub type Period {
  start: F64,
  counters: List<Gauge<Count>>,
  firings: Tally,
  landings: Tally,
  interruptions: Tally,
}

pub fn Period.new(model: Blueprint, counts: [Count], start: F64) -> Period {
  Period {
    start,
    counters: counts.map(count => Gauge<Count>.new(count, start)),
    firings: empty_tally(model.event_names),
    landings: empty_tally(model.effect_names),
    interruptions: empty_tally(model.fixture_names),
  }
}

// Takes in a happening, given the counts that it led to. It only looks at the counters that the
// happening names.
pub fn Period.note(edit self, model: Blueprint, action: Action, counts: [Count], time: F64) {
  match action {
    :fire(event) => {
      @firings.values[event] += 1
      for term in model.rules[event].exchange.terms { @note_count(term.counter, counts, time) }
    }
    :perform(:land(landing)) => {
      effect = model.effects[landing.effect]
      add_one(edit @landings, effect.name)
      for term in effect.exchange.terms { @note_count(term.counter, counts, time) }
    }
    :perform(:interrupt(at)) => {
      fixture = model.fixtures[at]
      add_one(edit @interruptions, fixture.name)
      for it in fixture.adjustments { @note_count(it.counter, counts, time) }
    }
  }
}

fn Period.note_count(edit self, counter: Size, counts: [Count], time: F64) {
  if counts[counter] == @counters[counter].last { return }
  @counters[counter].set(counts[counter], time)
}

pub fn Period.finish(take self, model: Blueprint, end: F64, is_finished: Bool) -> Summary {
  Summary {
    start: @start,
    end,
    is_finished,
    counters: Named { names: model.counter_names, values: @counters.map(it => it.figures(end)) },
    firings: @firings,
    landings: @landings,
    interruptions: @interruptions,
  }
}
