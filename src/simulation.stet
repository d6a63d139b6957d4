// Running a model, in the user's terms.
//
// This file has the run, its single step, and the helpers that every call moves it by. Each call
// that takes many steps has a part of its own.

part simulation/history, simulation/snapshots, simulation/summaries, proofs/simulation

import ./counts { Count }
import ./engine { Engine }
import ./journal {
  Journal, is_always_sound, nothing_happens_sooner, short_landings_count_once,
  time_never_runs_backward, turn_is_a_step,
}
import ./measures { Measures }
import ./method { Action }
import ./model { Model }
import ./random_source { RandomSource }
import ./recorder { Happening, Recorder, describe, tells }
import ./run_error { RunError, is_stuck, stops_a_start }
import ./snapshot { Snapshot, is_count_of }
import ./summary { Summary }

pub type Step =
  | happened(Happening)
  // Something will happen, but only after the time that was asked for.
  | reached_time
  // Nothing will ever happen again.
  | nothing_left

// A run that went wrong can't be rewound, so the failure has what the call had gathered.
pub data Stopped {
  error: RunError,
  happenings: List<Happening> = [],
  snapshots: List<Snapshot> = [],
  summaries: List<Summary> = [],
}

pub Stopped is Shown {
  fn text(self) -> Text { "{@error}" }
}

// How many things one call may make happen. It's a way out of a system that explodes or never ends.
pub type Limit = Int where it >= 0

// One run of a model, which starts at time 0.
//
// A copy can be run without affecting the original, but it isn't statistically independent of it,
// even with a new source. Independent runs each need their own start and warm-up.
pub type Simulation<Source: RandomSource> {
  engine: Engine,
  measures: Frozen<Measures>,

  // A new source only supplies the numbers that haven't been taken yet. Each event has already
  // taken the one for its next firing.
  pub source: Source,

  // The time that the run has reached.
  pub readonly now: F64,
}
  // All that it has done is a run of the plain method, so the theorems in journal.stet apply.
  claim @engine.is_consistent()
  // The run never passes over something that's due, and never goes back.
  claim @engine.now.time <= @now and @engine.state().has_nothing_sooner(@now)
  claim @now >= 0.0
  claim every method {
    @now >= old @now
      and @engine.journal.extends(old @engine.journal)
      and identical(@measures, old @measures)
  }

// Takes one random number for each event, in the order they were added. After that, each firing
// takes one more, for that event's next firing.
pub fn Simulation.new(take model: Model, take source: Source) -> Simulation<Source> fails RunError {
  claim if succeeds {
    identical(result.engine.model, model.blueprint)
      and identical(result.measures, model.measures)
      and result.engine.journal.turns.size == 0
      and result.now == 0.0
  }

  claim if fails error { stops_a_start(error, model.blueprint.value) }

  var rest = take source
  engine = Engine.new(model.blueprint, edit rest)
  proof is_always_sound(engine.journal, 0)
  Simulation { engine, measures: model.measures, source: rest, now: 0.0 }
}

// Returns none if no counter has that name.
pub fn Simulation.count(self, counter: Str) -> Count? {
  claim is_count_of(counter, result, @engine.model.counter_names.value, @engine.state().counts)

  @engine.counts[try @engine.model.counter_names.position(counter)]
}

// Whether nothing will ever happen again.
pub fn Simulation.is_finished(self) -> Bool {
  claim result == @engine.state().is_finished(@engine.model.value)

  @engine.is_finished()
}

// How many landings so far have found less of some counter than they consume. Each counts once,
// however much it lacked.
pub fn Simulation.short_landings(self) -> Count {
  claim result == @engine.journal.short_turns(@engine.journal.turns.size)

  proof short_landings_count_once(@engine.journal, @engine.journal.turns.size)
  @engine.short_landings
}

// How many times a rate has been worked out, which is most of what a run costs.
pub fn Simulation.rate_updates(self) -> Int { @engine.clocks.rate_updates }

// Makes the next thing happen, if it's due by `until`. Otherwise the run moves on to that time, if
// it's finite. A call that fails leaves the run as it was, though a bad random number is used up.
pub fn Simulation.step(edit self, until: F64 = F64.infinity()) -> Step fails RunError {
  spec was_due = (old @engine).state().has_due_by(until)
  spec is_valid = until >= old @now and (old @engine).clocks.invalid_rate is none

  claim if not is_valid { fails } else { succeeds or was_due }
  claim if fails error { is_reason(error, @engine, old @now, [until]) }
  claim if fails { identical(@engine, old @engine) and @now == old @now }
  claim if succeeds { (result is :nothing_left) == (old @engine).is_finished() }
  claim if succeeds { (result is :happened(_)) == was_due }
  claim if succeeds and result is :happened(happening) {
    happening.time == @now
      and @now == (old @engine).next_due().time
      and tells([happening], old @engine.journal, @engine.journal)
  }

  // A pause changes nothing that the rest of the run depends on.
  claim if not was_due {
    identical(@engine, old @engine) and identical(@source, old @source)
  }

  claim if succeeds and not was_due {
    @now == if until.is_finite() { until } else { old @now }
  }

  if @is_due_by(until) {
    action = @advance()
    return :happened(describe(@engine.model.value, action, @now))
  }

  @pause_at(until)
  if @is_finished() { :nothing_left } else { :reached_time }
}

fn Simulation.check_time(self, time: F64) fails RunError {
  if time.is_nan() or time < @now { fail :invalid_time(time) }
}

fn Simulation.is_due_by(self, time: F64) -> Bool fails RunError {
  claim succeeds == (time >= @now and @engine.clocks.invalid_rate is none)
  claim if succeeds { result == @engine.state().has_due_by(time) }
  claim if fails error { is_reason(error, @engine, @now, [time]) }

  @check_time(time)
  @engine.check_rates()
  not @is_finished() and @engine.next_due().time <= time
}

fn Simulation.advance(edit self) -> Action fails RunError {
  claim if fails error {
    identical(@engine, old @engine)
      and @now == old @now
      and is_stuck(@engine.model.value, @engine.state(), error)
  }

  claim if succeeds {
    @engine.journal.adds(old @engine.journal, result, @engine.now)
      and identical(@now, @engine.now.time)
      and identical(@engine.now, (old @engine).next_due())
  }

  action = @engine.advance(edit @source)
  proof is_always_sound(@engine.journal, @engine.journal.turns.size)
  @now = @engine.now.time
  action
}

// Makes things happen until one isn't due, a rate is invalid or the limit is reached.
fn Simulation.advance_while_due(edit self, until: F64, limit: Int, edit log: Recorder) -> Int
    fails RunError {
  proved require log.follows(@engine.journal)

  claim log.follows(@engine.journal)
  claim if fails error { is_reason(error, @engine, old @now, [until]) }
  claim if succeeds {
    @now <= until
      and @engine.journal.turns.size == old @engine.journal.turns.size + result
      and result <= max(limit, 0)
      and (result >= limit
        or @engine.clocks.invalid_rate is not none
        or not @engine.state().has_due_by(until))
  }

  @check_time(until)
  steps = @engine.run(edit @source, until, limit, edit log) catch error {
    proof keeps_up(old @engine.journal, @engine.journal, @now)
    if @engine.now.time > @now { @now = @engine.now.time }
    fail error
  }

  proof keeps_up(old @engine.journal, @engine.journal, @now)
  if steps > 0 { @now = @engine.now.time }
  steps
}

fn Simulation.pause_at(edit self, time: F64) {
  proved require @now <= time and not @engine.state().has_due_by(time)

  claim @now == if time.is_finite() { time } else { old @now }

  if time.is_finite() { @now = time }
}

spec fn Simulation.has_reached(self, time: F64) -> Bool { time <= @now or time == F64.infinity() }

// The error is a true reason why a run that was at `now` can't reach all of these times.
spec fn is_reason(error: RunError, engine: Engine, now: F64, times: [F64]) -> Bool {
  match error {
    :invalid_time(_) => any time in times { not time >= now }
    else => is_stuck(engine.model.value, engine.state(), error)
  }
}

// The call has made just `limit` things happen, and more is due by one of the times.
spec fn is_at_limit(before: Journal, after: Journal, limit: Int, times: [F64]) -> Bool {
  after.turns.size == before.turns.size + limit
    and any time in times { after.last().has_due_by(time) }
}
