// Running a model, in the user's terms.

part proofs/simulation

import ./counts { Count }
import ./engine { Engine, RunError, is_stuck, stops_a_start }
import ./journal {
  Journal, is_always_sound, nothing_happens_sooner, short_landings_count_once,
  time_never_runs_backward, turn_is_a_step,
}
import ./measures { Measures }
import ./method { Action }
import ./model { Model }
import ./random_source { RandomSource }
import ./recorder { Happening, Recorder, describe, tells }
import ./reorder { is_rising, rearranged }
import ./snapshot { Snapshot, are_at, are_from, is_count_of, shows }
import ./summary { Period, Summary, is_bad_measure }

pub type Step =
  | happened(Happening)
  // Something will happen, but only after the time that was asked for.
  | reached_time
  // Nothing will ever happen again.
  | nothing_left

pub data History { happenings: List<Happening>, ending: Ending }

// The first two are as in a Step. `reached_limit` means that more was due by the time asked for.
pub type Ending = reached_time | nothing_left | reached_limit

// A run that went wrong can't be rewound, so the failure has what the call had gathered.
pub data Stopped {
  error: RunError,
  happenings: List<Happening> = [],
  snapshots: List<Snapshot> = [],
  summaries: List<Summary> = [],
}

pub Stopped is Shown {
  fn text(self) -> Text { "{@error}" }
}

// How many things one call may make happen. It's a way out of a system that explodes or never ends.
pub type Limit = Int where it >= 0

// One run of a model, which starts at time 0.
//
// A copy can be run without affecting the original, but it isn't statistically independent of it,
// even with a new source. Independent runs each need their own start and warm-up.
pub type Simulation<Source: RandomSource> {
  engine: Engine,
  measures: Frozen<Measures>,

  // A new source only supplies the numbers that haven't been taken yet. Each event has already
  // taken the one for its next firing.
  pub source: Source,

  // The time that the run has reached.
  pub readonly now: F64,
}
  // All that it has done is a run of the plain method, so the theorems in journal.stet apply.
  claim @engine.is_consistent()
  // The run never passes over something that's due, and never goes back.
  claim @engine.now.time <= @now and @engine.state().has_nothing_sooner(@now)
  claim @now >= 0.0
  claim every method {
    @now >= old @now
      and @engine.journal.extends(old @engine.journal)
      and identical(@measures, old @measures)
  }

// Takes one random number for each event, in the order they were added. After that, each firing
// takes one more, for that event's next firing.
pub fn Simulation.new(take model: Model, take source: Source) -> Simulation<Source> fails RunError {
  claim if succeeds {
    identical(result.engine.model, model.blueprint)
      and identical(result.measures, model.measures)
      and result.engine.journal.turns.size == 0
      and result.now == 0.0
  }

  claim if fails error { stops_a_start(error, model.blueprint.value) }

  var rest = take source
  engine = Engine.new(model.blueprint, edit rest)
  proof is_always_sound(engine.journal, 0)
  Simulation { engine, measures: model.measures, source: rest, now: 0.0 }
}

// Returns none if no counter has that name.
pub fn Simulation.count(self, counter: Str) -> Count? {
  claim is_count_of(counter, result, @engine.model.counter_names.value, @engine.state().counts)

  @engine.counts[try @engine.model.counter_names.position(counter)]
}

// Whether nothing will ever happen again.
pub fn Simulation.is_finished(self) -> Bool {
  claim result == @engine.state().is_finished(@engine.model.value)

  @engine.is_finished()
}

// How many landings so far have found less of some counter than they consume. Each counts once,
// however much it lacked.
pub fn Simulation.short_landings(self) -> Count {
  claim result == @engine.journal.short_turns(@engine.journal.turns.size)

  proof short_landings_count_once(@engine.journal, @engine.journal.turns.size)
  @engine.short_landings
}

// How many times a rate has been worked out, which is most of what a run costs.
pub fn Simulation.rate_updates(self) -> Int { @engine.clocks.rate_updates }

// Makes the next thing happen, if it's due by `until`. Otherwise the run moves on to that time, if
// it's finite. A call that fails leaves the run as it was, though a bad random number is used up.
pub fn Simulation.step(edit self, until: F64 = F64.infinity()) -> Step fails RunError {
  spec was_due = (old @engine).state().has_due_by(until)
  spec is_valid = until >= old @now and (old @engine).clocks.invalid_rate is none

  claim if not is_valid { fails } else { succeeds or was_due }
  claim if fails error { is_reason(error, @engine, old @now, [until]) }
  claim if fails { identical(@engine, old @engine) and @now == old @now }
  claim if succeeds { (result is :nothing_left) == (old @engine).is_finished() }
  claim if succeeds { (result is :happened(_)) == was_due }
  claim if succeeds and result is :happened(happening) {
    happening.time == @now
      and @now == (old @engine).next_due().time
      and tells([happening], old @engine.journal, @engine.journal)
  }

  // A pause changes nothing that the rest of the run depends on.
  claim if not was_due {
    identical(@engine, old @engine) and identical(@source, old @source)
  }

  claim if succeeds and not was_due {
    @now == if until.is_finite() { until } else { old @now }
  }

  if @is_due_by(until) {
    action = @advance()
    return :happened(describe(@engine.model.value, action, @now))
  }

  @pause_at(until)
  if @is_finished() { :nothing_left } else { :reached_time }
}

// The error is a true reason why a run that was at `now` can't reach all of these times.
spec fn is_reason(error: RunError, engine: Engine, now: F64, times: [F64]) -> Bool {
  match error {
    :invalid_time(_) => any time in times { not time >= now }
    else => is_stuck(engine.model.value, engine.state(), error)
  }
}

// The call has made just `limit` things happen, and more is due by one of the times.
spec fn is_at_limit(before: Journal, after: Journal, limit: Int, times: [F64]) -> Bool {
  after.turns.size == before.turns.size + limit
    and any time in times { after.last().has_due_by(time) }
}

// Runs to a time, or else until nothing is left, and returns what happened in this call.
pub fn Simulation.history(
  edit self,
  until: F64 = F64.infinity(),
  limit: Limit = Int.max_value(),
) -> History fails Stopped {
  // It tells of all that happened and nothing else, even if it fails.
  claim if succeeds {
    tells(result.happenings, old @engine.journal, @engine.journal)
  }

  claim if fails stopped {
    tells(stopped.happenings, old @engine.journal, @engine.journal)
      and is_reason(stopped.error, @engine, old @now, [until])
  }

  claim if succeeds {
    result.happenings.size <= limit
      and if result.ending == :reached_limit {
        is_at_limit(old @engine.journal, @engine.journal, limit, [until])
      } else {
        not @engine.state().has_due_by(until)
      }
  }

  claim if succeeds {
    are_sorted_by_time(old @now, result.happenings, @now) and @now <= until
  }

  claim if succeeds and result.ending != :reached_limit {
    (result.ending == :nothing_left) == @engine.is_finished() and @has_reached(until)
  }

  var log = Recorder.new(is_on: true, opening: @engine.journal)
  ending = @record_history(until, limit, edit log) catch error {
    fail Stopped { error, happenings: log.finish() }
  }

  proof told_in_order(log.happenings, old @engine.journal, @engine.journal, old @now, @now)
  History { happenings: log.finish(), ending }
}

fn Simulation.record_history(edit self, until: F64, limit: Limit, edit log: Recorder) -> Ending
    fails RunError {
  proved require log.follows(@engine.journal)

  claim log.follows(@engine.journal)
  claim if fails error { is_reason(error, @engine, old @now, [until]) }
  claim if succeeds {
    @now <= until
      and @engine.journal.turns.size <= old @engine.journal.turns.size + limit
      and if result == :reached_limit {
        is_at_limit(old @engine.journal, @engine.journal, limit, [until])
      } else {
        not @engine.state().has_due_by(until)
          and (result == :nothing_left) == @engine.is_finished()
          and @has_reached(until)
      }
  }

  _ = @advance_while_due(until, limit, edit log)
  if @is_due_by(until) { return :reached_limit }
  @pause_at(until)
  if @is_finished() { :nothing_left } else { :reached_time }
}

spec fn Simulation.has_reached(self, time: F64) -> Bool { time <= @now or time == F64.infinity() }

spec fn are_sorted_by_time(start: F64, happenings: [Happening], end: F64) -> Bool {
  start <= end
    and (every happening in happenings { start <= happening.time <= end })
    and every i in 1..happenings.size { happenings[i - 1].time <= happenings[i].time }
}

// Runs to the latest of the times, and returns a snapshot for each, in the order that they're
// given. A time of infinity stands for the state once nothing is left. If the call fails, which it
// does if it would pass its limit, the failure has the snapshots that were taken, from the earliest
// on.
pub fn Simulation.snapshots(
  edit self,
  times: [F64],
  limit: Limit = Int.max_value(),
) -> List<Snapshot> fails Stopped {
  claim if succeeds { are_at(result, times) and are_from(result, @engine.journal) }
  claim if succeeds { ends_at_latest(old self, self, times, limit) }
  claim if fails stopped {
    are_from(stopped.snapshots, @engine.journal)
      and stops_snapshots(stopped.error, old @engine.journal, @engine, old @now, times, limit)
  }

  if is_rising(times) { return @snapshots_in_order(times, limit) }
  order = List.filled_by(times.size, i => i).sorted_by(i => times[i])
  rearranged(@snapshots_in_order(order.map(i => times[i]), limit), order)
}

// The run has gone to the latest of the times and no further, within its limit.
spec fn ends_at_latest<Source: RandomSource>(
  before: Simulation<Source>,
  after: Simulation<Source>,
  times: [F64],
  limit: Int,
) -> Bool {
  if times.is_empty() { return identical(after, before) }
  after.engine.journal.turns.size <= before.engine.journal.turns.size + limit
    and (every time in times { after.has_reached(time) })
    and any time in times { after.now <= time }
}

// Unlike a history, snapshots fail if they reach their limit.
spec fn stops_snapshots(
  error: RunError,
  before: Journal,
  engine: Engine,
  now: F64,
  times: [F64],
  limit: Int,
) -> Bool {
  if error is :reached_limit(_) { return is_at_limit(before, engine.journal, limit, times) }
  is_reason(error, engine, now, times)
}

fn Simulation.snapshots_in_order(edit self, times: [F64], limit: Limit) -> List<Snapshot>
    fails Stopped {
  proved require is_rising(times) or any time in times { time.is_nan() }

  claim if succeeds { are_at(result, times) and are_from(result, @engine.journal) }
  claim if succeeds { ends_at_latest(old self, self, times, limit) }
  claim if fails stopped {
    are_from(stopped.snapshots, @engine.journal)
      and stops_snapshots(stopped.error, old @engine.journal, @engine, old @now, times, limit)
  }

  var taken = List<Snapshot>()
  taken.reserve_exact(times.size)
  @take_snapshots(times, limit, edit taken) catch error { fail Stopped { error, snapshots: taken } }
  taken
}

fn Simulation.take_snapshots(edit self, times: [F64], limit: Limit, edit taken: List<Snapshot>)
    fails RunError {
  proved require taken.is_empty() and (is_rising(times) or any time in times { time.is_nan() })

  claim are_from(taken, @engine.journal)
  claim if succeeds { are_at(taken, times) }
  claim if succeeds { ends_at_latest(old self, self, times, limit) }
  claim if fails error {
    stops_snapshots(error, old @engine.journal, @engine, old @now, times, limit)
  }

  for time in times { @check_time(time) }

  var steps = 0, log = Recorder.new(is_on: false, opening: @engine.journal)
  for at, time in times {
    invariant are_at(taken, times[..at]) and are_from(taken, @engine.journal)
    invariant @engine.journal.turns.size == old @engine.journal.turns.size + steps

    // The times are in order, so the run hasn't yet passed this one.
    invariant if at == 0 { identical(self, old self) } else { @now <= times[at - 1] }

    steps += @advance_while_due(time, limit - steps, edit log)
    @engine.check_rates()
    if steps == limit and @is_due_by(time) { fail :reached_limit(limit) }
    @pause_at(time)
    snapshot = Snapshot.new(time, @engine.counts, @is_finished(), @engine.model.counter_names)
    prove shows(snapshot, @engine.journal.model, @engine.journal.state(@engine.journal.turns.size))
    taken.push(snapshot)
  }
}

// Runs through one period for each of the ends, and sums each one up. The first starts now, and
// each takes in what happens at its very end. An end of infinity stands for the last happening. If
// the call fails, which it does if it would pass its limit, the failure has the periods that were
// completed.
pub fn Simulation.summaries(edit self, ends: [F64], limit: Limit = Int.max_value()) -> List<Summary>
    fails Stopped {
  spec first = old @engine.journal.turns.size

  claim if not are_ends(ends, old @now) { fails and identical(self, old self) }

  // The periods follow one another, and between them cover all that happened in the call.
  claim if succeeds {
    result.size == ends.size
      and are_periods(result, ends, first, old @now, @engine.journal, @measures.value)
      and turn_after(result, first) == @engine.journal.turns.size
      and time_after(result, old @now) == @now
      and @engine.journal.turns.size <= first + limit
  }

  claim if fails stopped {
    are_periods(stopped.summaries, ends, first, old @now, @engine.journal, @measures.value)
      and stopped.summaries.size < ends.size
      and if are_ends(ends, old @now) {
        @stops_period(stopped.error, ends[stopped.summaries.size], first + limit)
      } else {
        stopped.error is :invalid_time(_) | :ends_out_of_order(_, _)
      }
  }

  @check_ends(ends) catch error { fail Stopped { error } }

  var summaries = List<Summary>(), steps = 0
  summaries.reserve_exact(ends.size)
  for at, end in ends {
    invariant summaries.size == at and steps <= limit

    // The periods so far follow one another, and reach the run's present turn and time.
    invariant are_periods(summaries, ends, first, old @now, @engine.journal, @measures.value)
    invariant turn_after(summaries, first) == @engine.journal.turns.size
    invariant time_after(summaries, old @now) == @now
    invariant at == 0 or @now <= ends[at - 1]

    spec before = @engine.journal
    summary = @sum_up(end, limit, edit steps) catch error {
      proof periods_stay(summaries, ends, first, old @now, before, @engine.journal, @measures.value)
      fail Stopped { error, summaries }
    }

    proof periods_stay(summaries, ends, first, old @now, before, @engine.journal, @measures.value)
    summaries.push(summary)
  }

  summaries
}

spec fn are_ends(ends: [F64], now: F64) -> Bool {
  every at, end in ends { end >= now and (at == 0 or end >= ends[at - 1]) }
}

// Each starts at the turn and the time where the last ended, so a turn is in just one of them.
spec fn are_periods(
  summaries: [Summary],
  ends: [F64],
  first: Int,
  start: F64,
  journal: Journal,
  measures: Measures,
) -> Bool {
  summaries.size <= ends.size and every at, it in summaries {
    it.passage.first == turn_after(summaries[..at], first)
      and it.start == time_after(summaries[..at], start)
      and sums_up(it, ends[at], journal, measures)
  }
}

spec fn turn_after(summaries: [Summary], first: Int) -> Int {
  if summaries.last() is some(it) { it.passage.last() } else { first }
}

spec fn time_after(summaries: [Summary], start: F64) -> F64 { summaries.last()?.end else start }

// It's right about a part of the run, which goes as far as what's due by `end`, and no further.
spec fn sums_up(summary: Summary, end: F64, journal: Journal, measures: Measures) -> Bool {
  opaque

  state = journal.state(summary.passage.last())
  summary.is_right(journal.model, measures)
    and summary.passage.is_in(journal)
    and summary.start == summary.passage.scenes[0].time
    and summary.end == (if end.is_finite() { end } else { summary.passage.closing().time })
    and state.now.time <= end
    and not state.has_due_by(end)
    and summary.is_finished == state.is_finished(journal.model)
}

// The error is a true reason why the run can't complete a period within that many turns in all.
spec fn Simulation.stops_period(self, error: RunError, end: F64, most_turns: Int) -> Bool {
  @now <= end and match error {
    :invalid_measure(_, _) => is_bad_measure(error, @measures.value, @engine.counts, @now)
    :reached_limit(_) =>
      @engine.journal.turns.size == most_turns and @engine.state().has_due_by(end)
    else => is_stuck(@engine.model.value, @engine.state(), error)
  }
}

fn Simulation.check_ends(self, ends: [F64]) fails RunError {
  claim succeeds == are_ends(ends, @now)
  claim if fails error { error is :invalid_time(_) | :ends_out_of_order(_, _) }

  for at, end in ends {
    @check_time(end)
    if at > 0 and end < ends[at - 1] { fail :ends_out_of_order(ends[at - 1], end) }
  }
}

// `steps` counts the happenings of the whole call. They're taken one at a time, since the engine's
// quicker loops don't show the counts in between, and would be slower for everyone if they did.
fn Simulation.sum_up(edit self, end: F64, limit: Limit, edit steps: Int) -> Summary fails RunError {
  spec first = old @engine.journal.turns.size

  proved require @now <= end and steps <= limit

  claim @engine.journal.turns.size - first == steps - old steps and steps <= limit
  claim if succeeds {
    sums_up(result, end, @engine.journal, @measures.value)
      and result.passage.first == first
      and result.passage.last() == @engine.journal.turns.size
      and result.start == old @now
      and result.end == @now
      and @now <= end
  }

  claim if fails error { @stops_period(error, end, first - old steps + limit) }

  proof is_always_sound(@engine.journal, first)
  var period =
    Period.new(@engine.model.value, @measures.value, @engine.counts, @now, @engine.journal)
  while @is_due_by(end) {
    invariant period.is_up_to_date(@engine.model.value, @measures.value)
    invariant period.passage.is_in(@engine.journal)
    invariant period.passage.first == first and period.passage.last() == @engine.journal.turns.size
    invariant period.passage.scenes[0].time == old @now
    invariant period.passage.closing().counts == @engine.counts
    invariant period.passage.closing().time == @now and @now <= end
    invariant @engine.journal.turns.size - first == steps - old steps and steps <= limit

    if steps == limit { fail :reached_limit(limit) }
    action = @advance()
    steps += 1
    proof turn_is_a_step(@engine.journal, period.passage.last())
    period.note(@engine.model.value, @measures.value, action, @engine.counts, @now)
  }

  @pause_at(end)
  period.finish(@engine.model.value, @measures.value, @now, @is_finished())
}

fn Simulation.check_time(self, time: F64) fails RunError {
  if time.is_nan() or time < @now { fail :invalid_time(time) }
}

fn Simulation.is_due_by(self, time: F64) -> Bool fails RunError {
  claim succeeds == (time >= @now and @engine.clocks.invalid_rate is none)
  claim if succeeds { result == @engine.state().has_due_by(time) }
  claim if fails error { is_reason(error, @engine, @now, [time]) }

  @check_time(time)
  @engine.check_rates()
  not @is_finished() and @engine.next_due().time <= time
}

fn Simulation.advance(edit self) -> Action fails RunError {
  claim if fails error {
    identical(@engine, old @engine)
      and @now == old @now
      and is_stuck(@engine.model.value, @engine.state(), error)
  }

  claim if succeeds {
    @engine.journal.adds(old @engine.journal, result, @engine.now)
      and identical(@now, @engine.now.time)
      and identical(@engine.now, (old @engine).next_due())
  }

  action = @engine.advance(edit @source)
  proof is_always_sound(@engine.journal, @engine.journal.turns.size)
  @now = @engine.now.time
  action
}

// Makes things happen until one isn't due, a rate is invalid or the limit is reached.
fn Simulation.advance_while_due(edit self, until: F64, limit: Int, edit log: Recorder) -> Int
    fails RunError {
  proved require log.follows(@engine.journal)

  claim log.follows(@engine.journal)
  claim if fails error { is_reason(error, @engine, old @now, [until]) }
  claim if succeeds {
    @now <= until
      and @engine.journal.turns.size == old @engine.journal.turns.size + result
      and result <= max(limit, 0)
      and (result >= limit
        or @engine.clocks.invalid_rate is not none
        or not @engine.state().has_due_by(until))
  }

  @check_time(until)
  steps = @engine.run(edit @source, until, limit, edit log) catch error {
    proof keeps_up(old @engine.journal, @engine.journal, @now)
    if @engine.now.time > @now { @now = @engine.now.time }
    fail error
  }

  proof keeps_up(old @engine.journal, @engine.journal, @now)
  if steps > 0 { @now = @engine.now.time }
  steps
}

fn Simulation.pause_at(edit self, time: F64) {
  proved require @now <= time and not @engine.state().has_due_by(time)

  claim @now == if time.is_finite() { time } else { old @now }

  if time.is_finite() { @now = time }
}
