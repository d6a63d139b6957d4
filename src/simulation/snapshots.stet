// The call that takes snapshots.

part of simulation

import ../reorder { is_rising, rearranged }
import ../snapshot { are_at, are_from, shows }

// Runs to the latest of the times, and returns a snapshot for each, in the order that they're
// given. A time of infinity stands for the state once nothing is left. If the call fails, which it
// does if it would pass its limit, the failure has the snapshots that were taken, from the earliest
// on.
pub fn Simulation.snapshots(
  edit self,
  times: [F64],
  limit: Limit = Int.max_value(),
) -> List<Snapshot> fails Stopped {
  claim if succeeds { are_at(result, times) and are_from(result, @engine.journal) }
  claim if succeeds { ends_at_latest(old self, self, times, limit) }
  claim if fails stopped {
    are_from(stopped.snapshots, @engine.journal)
      and stops_snapshots(stopped.error, old @engine.journal, @engine, old @now, times, limit)
  }

  if is_rising(times) { return @snapshots_in_order(times, limit) }
  order = List.filled_by(times.size, i => i).sorted_by(i => times[i])
  rearranged(@snapshots_in_order(order.map(i => times[i]), limit), order)
}

// The run has gone to the latest of the times and no further, within its limit.
spec fn ends_at_latest<Source: RandomSource>(
  before: Simulation<Source>,
  after: Simulation<Source>,
  times: [F64],
  limit: Int,
) -> Bool {
  if times.is_empty() { return identical(after, before) }
  after.engine.journal.turns.size <= before.engine.journal.turns.size + limit
    and (every time in times { after.has_reached(time) })
    and any time in times { after.now <= time }
}

// Unlike a history, snapshots fail if they reach their limit.
spec fn stops_snapshots(
  error: RunError,
  before: Journal,
  engine: Engine,
  now: F64,
  times: [F64],
  limit: Int,
) -> Bool {
  if error is :reached_limit(_) { return is_at_limit(before, engine.journal, limit, times) }
  is_reason(error, engine, now, times)
}

fn Simulation.snapshots_in_order(edit self, times: [F64], limit: Limit) -> List<Snapshot>
    fails Stopped {
  proved require is_rising(times) or any time in times { time.is_nan() }

  claim if succeeds { are_at(result, times) and are_from(result, @engine.journal) }
  claim if succeeds { ends_at_latest(old self, self, times, limit) }
  claim if fails stopped {
    are_from(stopped.snapshots, @engine.journal)
      and stops_snapshots(stopped.error, old @engine.journal, @engine, old @now, times, limit)
  }

  var taken = List<Snapshot>()
  taken.reserve_exact(times.size)
  @take_snapshots(times, limit, edit taken) catch error { fail Stopped { error, snapshots: taken } }
  taken
}

fn Simulation.take_snapshots(edit self, times: [F64], limit: Limit, edit taken: List<Snapshot>)
    fails RunError {
  proved require taken.is_empty() and (is_rising(times) or any time in times { time.is_nan() })

  claim are_from(taken, @engine.journal)
  claim if succeeds { are_at(taken, times) }
  claim if succeeds { ends_at_latest(old self, self, times, limit) }
  claim if fails error {
    stops_snapshots(error, old @engine.journal, @engine, old @now, times, limit)
  }

  for time in times { @check_time(time) }

  var steps = 0, log = Recorder.new(is_on: false, opening: @engine.journal)
  for at, time in times {
    invariant are_at(taken, times[..at]) and are_from(taken, @engine.journal)
    invariant @engine.journal.turns.size == old @engine.journal.turns.size + steps

    // The times are in order, so the run hasn't yet passed this one.
    invariant if at == 0 { identical(self, old self) } else { @now <= times[at - 1] }

    steps += @advance_while_due(time, limit - steps, edit log)
    @engine.check_rates()
    if steps == limit and @is_due_by(time) { fail :reached_limit(limit) }
    @pause_at(time)
    snapshot = Snapshot.new(time, @engine.counts, @is_finished(), @engine.model.counter_names)
    prove shows(snapshot, @engine.journal.model, @engine.journal.state(@engine.journal.turns.size))
    taken.push(snapshot)
  }
}
