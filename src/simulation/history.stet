// The call that lists all that happens.

part of simulation

pub data History { happenings: List<Happening>, ending: Ending }

// The first two are as in a Step. `reached_limit` means that more was due by the time asked for.
pub type Ending = reached_time | nothing_left | reached_limit

// Runs to a time, or else until nothing is left, and returns what happened in this call.
pub fn Simulation.history(
  edit self,
  until: F64 = F64.infinity(),
  limit: Limit = Int.max_value(),
) -> History fails Stopped {
  // It tells of all that happened and nothing else, even if it fails.
  claim if succeeds {
    tells(result.happenings, old @engine.journal, @engine.journal)
  }

  claim if fails stopped {
    tells(stopped.happenings, old @engine.journal, @engine.journal)
      and is_reason(stopped.error, @engine, old @now, [until])
  }

  claim if succeeds {
    result.happenings.size <= limit
      and if result.ending == :reached_limit {
        is_at_limit(old @engine.journal, @engine.journal, limit, [until])
      } else {
        not @engine.state().has_due_by(until)
      }
  }

  claim if succeeds {
    are_sorted_by_time(old @now, result.happenings, @now) and @now <= until
  }

  claim if succeeds and result.ending != :reached_limit {
    (result.ending == :nothing_left) == @engine.is_finished() and @has_reached(until)
  }

  var log = Recorder.new(is_on: true, opening: @engine.journal)
  ending = @record_history(until, limit, edit log) catch error {
    fail Stopped { error, happenings: log.finish() }
  }

  proof told_in_order(log.happenings, old @engine.journal, @engine.journal, old @now, @now)
  History { happenings: log.finish(), ending }
}

fn Simulation.record_history(edit self, until: F64, limit: Limit, edit log: Recorder) -> Ending
    fails RunError {
  proved require log.follows(@engine.journal)

  claim log.follows(@engine.journal)
  claim if fails error { is_reason(error, @engine, old @now, [until]) }
  claim if succeeds {
    @now <= until
      and @engine.journal.turns.size <= old @engine.journal.turns.size + limit
      and if result == :reached_limit {
        is_at_limit(old @engine.journal, @engine.journal, limit, [until])
      } else {
        not @engine.state().has_due_by(until)
          and (result == :nothing_left) == @engine.is_finished()
          and @has_reached(until)
      }
  }

  _ = @advance_while_due(until, limit, edit log)
  if @is_due_by(until) { return :reached_limit }
  @pause_at(until)
  if @is_finished() { :nothing_left } else { :reached_time }
}

spec fn are_sorted_by_time(start: F64, happenings: [Happening], end: F64) -> Bool {
  start <= end
    and (every happening in happenings { start <= happening.time <= end })
    and every i in 1..happenings.size { happenings[i - 1].time <= happenings[i].time }
}
