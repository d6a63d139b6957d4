// The ways that a run can fail, and what makes one of them a true reason for an engine to stop.

import ./blueprint { Blueprint }
import ./clock { is_rate }
import ./counts { Count }
import ./method { Move, State }

pub type RunError =
  | out_of_random_numbers
  | invalid_random_number(F64)
  | invalid_rate(Text, F64)
  // A measure's name, and the time when it wasn't finite.
  | invalid_measure(Text, F64)
  | too_fast(Text, Text)
  | count_overflow(Text)
  | time_overflow
  | invalid_time(F64)
  | ends_out_of_order(F64, F64)
  | reached_limit(Int)

pub RunError is Shown {
  fn text(self) -> Text {
    match self {
      :out_of_random_numbers => "the random numbers have run out"
      :invalid_random_number(number) => "the random number {number} isn't at least 0 and below 1"
      :invalid_rate(event, rate) =>
        "the rate of {event} is {rate}, but must be finite and at least 0"
      :invalid_measure(name, time) => "the measure {name} isn't finite at time {time}"
      :too_fast(one, other) =>
        "{one} and {other} are both too fast to tell which comes first, so lower their rates"
      :count_overflow(counter) => "the count of {counter} would be more than an Int holds"
      :time_overflow => "the next thing to happen is later than a float can say"
      :invalid_time(time) => "can't run to {time}, which isn't the present or a later time"
      :ends_out_of_order(first, next) =>
        "a period can't end at {next}, after one that ends at {first}"
      :reached_limit(limit) => "more is due than the limit of {limit} allows"
    }
  }
}

// The error is a true reason why a run of this model can't start.
pub spec fn stops_a_start(error: RunError, model: Blueprint) -> Bool {
  match error {
    :invalid_rate(name, value) =>
      is_invalid_rate(name, value, model, model.counters.map(counter => counter.initial))
    :out_of_random_numbers => model.rules.size > 0
    :invalid_random_number(number) => model.rules.size > 0 and not 0.0 <= number < 1.0
    else => false
  }
}

// The formula of the event with that name gives that value, which can't be a rate.
spec fn is_invalid_rate(name: Str, value: F64, model: Blueprint, counts: [Count]) -> Bool {
  not is_rate(value) and any event in 0..model.event_names.size {
    name == model.event_names.key_at(event) and identical(value, model.value(event, counts))
  }
}

// The error is a true reason why a run can't go on from this state.
pub spec fn is_stuck(model: Blueprint, state: State, error: RunError) -> Bool {
  if error is :invalid_rate(name, value) {
    return is_invalid_rate(name, value, model, state.counts)
  }

  any move: Move {
    state.is_next(move.action, move.due) and prevents(error, model, state, move)
  }
}

pub spec fn prevents(error: RunError, model: Blueprint, state: State, move: Move) -> Bool {
  match error {
    :time_overflow => move.due.time == F64.infinity()
    :too_fast(_, _) => state.is_unsure_of(move.action)
    :count_overflow(name) => any counter in 0..model.counter_names.size {
      name == model.counter_names.key_at(counter)
        and method.overflows(model, move.action, state.counts, counter)
    }
    :out_of_random_numbers => move.action is :fire(_)
    :invalid_random_number(number) => move.action is :fire(_) and not 0.0 <= number < 1.0
    else => false
  }
}
