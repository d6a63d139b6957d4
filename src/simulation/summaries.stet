// The call that sums up periods.

part of simulation

import ../summary { Period, is_bad_measure }

// Runs through one period for each of the ends, and sums each one up. The first starts now, and
// each takes in what happens at its very end. An end of infinity stands for the last happening. If
// the call fails, which it does if it would pass its limit, the failure has the periods that were
// completed.
pub fn Simulation.summaries(edit self, ends: [F64], limit: Limit = Int.max_value()) -> List<Summary>
    fails Stopped {
  spec first = old @engine.journal.turns.size

  claim if not are_ends(ends, old @now) { fails and identical(self, old self) }

  // The periods follow one another, and between them cover all that happened in the call.
  claim if succeeds {
    result.size == ends.size
      and are_periods(result, ends, first, old @now, @engine.journal, @measures.value)
      and turn_after(result, first) == @engine.journal.turns.size
      and time_after(result, old @now) == @now
      and @engine.journal.turns.size <= first + limit
  }

  claim if fails stopped {
    are_periods(stopped.summaries, ends, first, old @now, @engine.journal, @measures.value)
      and stopped.summaries.size < ends.size
      and if are_ends(ends, old @now) {
        @stops_period(stopped.error, ends[stopped.summaries.size], first + limit)
      } else {
        stopped.error is :invalid_time(_) | :ends_out_of_order(_, _)
      }
  }

  @check_ends(ends) catch error { fail Stopped { error } }

  var summaries = List<Summary>(), steps = 0
  summaries.reserve_exact(ends.size)
  for at, end in ends {
    invariant summaries.size == at and steps <= limit

    // The periods so far follow one another, and reach the run's present turn and time.
    invariant are_periods(summaries, ends, first, old @now, @engine.journal, @measures.value)
    invariant turn_after(summaries, first) == @engine.journal.turns.size
    invariant time_after(summaries, old @now) == @now
    invariant at == 0 or @now <= ends[at - 1]

    spec before = @engine.journal
    summary = @sum_up(end, limit, edit steps) catch error {
      proof periods_stay(summaries, ends, first, old @now, before, @engine.journal, @measures.value)
      fail Stopped { error, summaries }
    }

    proof periods_stay(summaries, ends, first, old @now, before, @engine.journal, @measures.value)
    summaries.push(summary)
  }

  summaries
}

spec fn are_ends(ends: [F64], now: F64) -> Bool {
  every at, end in ends { end >= now and (at == 0 or end >= ends[at - 1]) }
}

// Each starts at the turn and the time where the last ended, so a turn is in just one of them.
spec fn are_periods(
  summaries: [Summary],
  ends: [F64],
  first: Int,
  start: F64,
  journal: Journal,
  measures: Measures,
) -> Bool {
  summaries.size <= ends.size and every at, it in summaries {
    it.passage.first == turn_after(summaries[..at], first)
      and it.start == time_after(summaries[..at], start)
      and sums_up(it, ends[at], journal, measures)
  }
}

spec fn turn_after(summaries: [Summary], first: Int) -> Int {
  if summaries.last() is some(it) { it.passage.last() } else { first }
}

spec fn time_after(summaries: [Summary], start: F64) -> F64 { summaries.last()?.end else start }

// It's right about a part of the run, which goes as far as what's due by `end`, and no further.
spec fn sums_up(summary: Summary, end: F64, journal: Journal, measures: Measures) -> Bool {
  opaque

  state = journal.state(summary.passage.last())
  summary.is_right(journal.model, measures)
    and summary.passage.is_in(journal)
    and summary.start == summary.passage.scenes[0].time
    and summary.end == (if end.is_finite() { end } else { summary.passage.closing().time })
    and state.now.time <= end
    and not state.has_due_by(end)
    and summary.is_finished == state.is_finished(journal.model)
}

// The error is a true reason why the run can't complete a period within that many turns in all.
spec fn Simulation.stops_period(self, error: RunError, end: F64, most_turns: Int) -> Bool {
  @now <= end and match error {
    :invalid_measure(_, _) => is_bad_measure(error, @measures.value, @engine.counts, @now)
    :reached_limit(_) =>
      @engine.journal.turns.size == most_turns and @engine.state().has_due_by(end)
    else => is_stuck(@engine.model.value, @engine.state(), error)
  }
}

fn Simulation.check_ends(self, ends: [F64]) fails RunError {
  claim succeeds == are_ends(ends, @now)
  claim if fails error { error is :invalid_time(_) | :ends_out_of_order(_, _) }

  for at, end in ends {
    @check_time(end)
    if at > 0 and end < ends[at - 1] { fail :ends_out_of_order(ends[at - 1], end) }
  }
}

// `steps` counts the happenings of the whole call. They're taken one at a time, since the engine's
// quicker loops don't show the counts in between, and would be slower for everyone if they did.
fn Simulation.sum_up(edit self, end: F64, limit: Limit, edit steps: Int) -> Summary fails RunError {
  spec first = old @engine.journal.turns.size

  proved require @now <= end and steps <= limit

  claim @engine.journal.turns.size - first == steps - old steps and steps <= limit
  claim if succeeds {
    sums_up(result, end, @engine.journal, @measures.value)
      and result.passage.first == first
      and result.passage.last() == @engine.journal.turns.size
      and result.start == old @now
      and result.end == @now
      and @now <= end
  }

  claim if fails error { @stops_period(error, end, first - old steps + limit) }

  proof is_always_sound(@engine.journal, first)
  var period =
    Period.new(@engine.model.value, @measures.value, @engine.counts, @now, @engine.journal)
  while @is_due_by(end) {
    invariant period.is_up_to_date(@engine.model.value, @measures.value)
    invariant period.passage.is_in(@engine.journal)
    invariant period.passage.first == first and period.passage.last() == @engine.journal.turns.size
    invariant period.passage.scenes[0].time == old @now
    invariant period.passage.closing().counts == @engine.counts
    invariant period.passage.closing().time == @now and @now <= end
    invariant @engine.journal.turns.size - first == steps - old steps and steps <= limit

    if steps == limit { fail :reached_limit(limit) }
    action = @advance()
    steps += 1
    proof turn_is_a_step(@engine.journal, period.passage.last())
    period.note(@engine.model.value, @measures.value, action, @engine.counts, @now)
  }

  @pause_at(end)
  period.finish(@engine.model.value, @measures.value, @now, @is_finished())
}
