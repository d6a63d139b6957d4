// All that a run has done so far, and the package's rules as theorems about that.
//
// Only proofs keep a journal, so it costs a run nothing. An Engine is proved to be in the last
// state of its own, whichever calls and loops brought it there.

import ./blueprint { Blueprint, a_rate_needs_inputs }
import ./counts { turns }
import ./instant { Instant }
import ./ledger { Appointment, holds }
import ./method { Action, State, Turn, is_short, is_start, is_step }

pub spec type Journal {
  pub readonly model: Blueprint,
  pub readonly first_numbers: List<F64>,
  pub readonly start: State,
  pub readonly turns: List<Turn>,
}
  // It starts as the method says, and each turn is one of the method's steps.
  claim is_start(@model, @first_numbers, @start)
  claim are_steps(@model, @start, @turns)

spec fn are_steps(model: Blueprint, start: State, turns: [Turn]) -> Bool {
  opaque

  every n, turn in turns {
    is_step(model, if n == 0 { start } else { turns[n - 1].after }, turn)
  }
}

pub spec fn Journal.new(model: Blueprint, first_numbers: [F64], start: State) -> Journal {
  require is_start(model, first_numbers, start)

  Journal { model, first_numbers, start, turns: [] }
}

pub spec fn Journal.after(self, turn: Turn) -> Journal {
  require is_step(@model, @last(), turn)

  claim result.adds(self, turn.action, turn.after.now) and identical(result.last(), turn.after)

  Journal { ..self, turns: @turns + [turn] }
}

// The state after this many turns.
pub spec fn Journal.state(self, n: Int) -> State {
  if 0 < n <= @turns.size { @turns[n - 1].after } else { @start }
}

pub spec fn Journal.last(self) -> State { @state(@turns.size) }

// It's the earlier journal, with any further turns at its end.
pub spec fn Journal.extends(self, earlier: Journal) -> Bool {
  identical(@model, earlier.model)
    and identical(@first_numbers, earlier.first_numbers)
    and identical(@start, earlier.start)
    and earlier.turns.size <= @turns.size
    and every n, turn in earlier.turns { identical(@turns[n], turn) }
}

// It's the earlier journal, with one more turn that took this action at that instant.
pub spec fn Journal.adds(self, earlier: Journal, action: Action, due: Instant) -> Bool {
  @extends(earlier)
    and @turns.size == earlier.turns.size + 1
    and identical(@turns[earlier.turns.size].action, action)
    and identical(@last().now, due)
}

pub proof fn turn_is_a_step(journal: Journal, n: Int) {
  require 0 <= n < journal.turns.size

  claim is_step(journal.model, journal.state(n), journal.turns[n])
}

// Each clock always runs at its formula's present rate, and nothing that's due is passed over.
pub proof fn is_always_sound(journal: Journal, n: Int) {
  require 0 <= n <= journal.turns.size
  decreases n

  claim journal.state(n).is_sound(journal.model)

  // It starts sound, and each step keeps it so.
  if n == 0 {
    method.starts_sound(journal.model, journal.first_numbers, journal.start)
  } else {
    is_always_sound(journal, n - 1)
    method.stays_sound(journal.model, journal.state(n - 1), journal.turns[n - 1])
  }
}

// An event only fires when it has its inputs, and its formula gives a rate above 0.
pub proof fn firings_have_their_inputs(journal: Journal, n: Int) {
  require 0 <= n < journal.turns.size

  spec counts = journal.state(n).counts

  claim if journal.turns[n].action is :fire(event) {
    journal.model.rules.get(event) is some(rule)
      and rule.exchange.is_covered_by(counts)
      and journal.model.value(event, counts) > 0.0
  }

  is_always_sound(journal, n)
  turn_is_a_step(journal, n)
  if journal.turns[n].action is :fire(event) { a_rate_needs_inputs(journal.model, event, counts) }
}

// A landing that has its inputs changes the counts by just its amounts. Even one that doesn't takes
// no more than it lists, and delivers all that it produces.
pub proof fn landings_keep_to_their_amounts(journal: Journal, n: Int) {
  require 0 <= n < journal.turns.size

  spec before = journal.state(n).counts
  spec after = journal.state(n + 1).counts

  claim if journal.turns[n].action is :perform(:land(landing)) {
    journal.model.effects.get(landing.effect) is some(effect)
      and (turns(effect.exchange.terms, before, after) or not effect.exchange.is_covered_by(before))
      and every it in effect.exchange.terms {
        left = after[it.counter] - it.produced
        0 <= left <= before[it.counter] <= left + it.consumed
      }
  }
}

// The number of short landings goes up by one when a landing makes something from nothing, by
// leaving more of a counter than its amounts account for. No other turn changes it.
pub proof fn no_gain_goes_uncounted(journal: Journal, n: Int) {
  require 0 <= n < journal.turns.size

  spec before = journal.state(n)
  spec after = journal.state(n + 1)
  spec has_gained = journal.turns[n].action is :perform(:land(landing))
    and journal.model.effects.get(landing.effect) is some(effect)
    and any it in effect.exchange.terms {
      after.counts[it.counter] > before.counts[it.counter] - it.consumed + it.produced
    }

  claim after.short_landings == before.short_landings + Int(has_gained)
}

// How many of the first n turns were short landings.
pub spec fn Journal.short_turns(self, n: Int) -> Int {
  range_list(0, n)
    .count(k => @turns.get(k) is some(turn) and is_short(@model, turn.action, @state(k).counts))
}

pub proof fn short_landings_count_once(journal: Journal, n: Int) {
  require 0 <= n <= journal.turns.size
  decreases n

  claim journal.state(n).short_landings == journal.short_turns(n)

  if n > 0 { short_landings_count_once(journal, n - 1) }
}

pub proof fn time_never_runs_backward(journal: Journal, n: Int, later: Int) {
  require 0 <= n <= later <= journal.turns.size
  decreases later

  claim journal.state(n).now.time <= journal.state(later).now.time

  if later > n {
    time_never_runs_backward(journal, n, later - 1)
    is_always_sound(journal, later - 1)
  }
}

// What happens after a state is no sooner than what was due in it.
pub proof fn nothing_happens_sooner(journal: Journal, n: Int, later: Int, time: F64) {
  require 0 <= n < later <= journal.turns.size, journal.state(n).has_nothing_sooner(time)

  claim time <= journal.state(later).now.time

  time_never_runs_backward(journal, n + 1, later)
}

// The turn does the job, at the very instant that it was booked for, and strikes off its ticket and
// no other.
pub spec fn Journal.carries_out(self, n: Int, ticket: Int, it: Appointment) -> Bool {
  0 <= n < @turns.size
    and identical(@turns[n].action, Action.perform(it.job))
    and identical(@state(n + 1).now, it.due)
    and holds(@state(n).ledger, ticket, it.due, it.job)
    and ledger.strikes_off(@state(n).ledger, ticket, @state(n + 1).ledger)
}

// A job that's booked stays as it is until it's carried out, on time.
pub proof fn no_job_is_lost(journal: Journal, ticket: Int, it: Appointment, n: Int, later: Int) {
  require 0 <= n <= later <= journal.turns.size
  require holds(journal.state(n).ledger, ticket, it.due, it.job)
  decreases later

  claim holds(journal.state(later).ledger, ticket, it.due, it.job)
    or any turn in n..later { journal.carries_out(turn, ticket, it) }

  if later > n { no_job_is_lost(journal, ticket, it, n, later - 1) }
}

// A ticket that has been struck off never comes back.
pub proof fn no_job_is_done_twice(journal: Journal, ticket: Int, n: Int, later: Int) {
  require 0 <= n <= later <= journal.turns.size
  require journal.state(n).ledger.get(ticket) is some(none)
  decreases later

  claim journal.state(later).ledger.get(ticket) is some(none)

  if later > n { no_job_is_done_twice(journal, ticket, n, later - 1) }
}

// Two runs of a model that have taken the same random numbers have the same history, down to the
// last bit. So it makes no difference where either has paused or taken snapshots.
pub proof fn runs_agree(one: Journal, other: Journal, n: Int) {
  require identical(one.model, other.model), identical(one.first_numbers, other.first_numbers)
  require 0 <= n <= min(one.turns.size, other.turns.size)
  require every k in 0..n {
    one.turns[k].action is :perform(_) or identical(one.turns[k].number, other.turns[k].number)
  }

  decreases n

  claim identical(one.state(n), other.state(n))
  claim every k in 0..n { identical(one.turns[k].action, other.turns[k].action) }

  if n > 0 {
    runs_agree(one, other, n - 1)
    method.steps_agree(one.model, one.state(n - 1), one.turns[n - 1], other.turns[n - 1])
  }
}
