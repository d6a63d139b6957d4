// Why a history is in order, and a summary stays true as its run goes on.

part of simulation

// If anything has happened since a run was at `now`, it was no sooner than that.
proof fn keeps_up(before: Journal, after: Journal, now: F64) {
  require after.extends(before), before.last().has_nothing_sooner(now)

  spec last = after.last()

  claim if after.turns.size == before.turns.size {
    identical(last, before.last())
  } else {
    now <= last.now.time and last.has_nothing_sooner(last.now.time)
  }

  is_always_sound(after, after.turns.size)
  if after.turns.size > before.turns.size {
    nothing_happens_sooner(after, before.turns.size, after.turns.size, now)
  }
}

proof fn told_in_order(
  happenings: [Happening],
  before: Journal,
  after: Journal,
  start: F64,
  end: F64,
) {
  require after.extends(before), tells(happenings, before, after)
  require before.last().has_nothing_sooner(start), after.last().now.time <= end, start <= end

  claim are_sorted_by_time(start, happenings, end)

  first = before.turns.size
  prove every i in 0..happenings.size {
    start <= happenings[i].time <= end and (i == 0 or happenings[i - 1].time <= happenings[i].time)
  } by {
    nothing_happens_sooner(after, first, first + i + 1, start)
    time_never_runs_backward(after, first + i, first + i + 1)
    time_never_runs_backward(after, first + i + 1, after.turns.size)
  }
}

proof fn periods_stay(
  summaries: [Summary],
  ends: [F64],
  first: Int,
  start: F64,
  before: Journal,
  after: Journal,
  measures: Measures,
) {
  require are_periods(summaries, ends, first, start, before, measures), after.extends(before)

  claim are_periods(summaries, ends, first, start, after, measures)
}
