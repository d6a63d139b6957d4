// Jobs that are booked for a known time, and the plain list that claims describe them by.

import ./blueprint { Effect, Fixture, Span }
import ./instant { Instant }

// A delayed effect's position in the model, and when its event fired.
pub data Landing { effect: Size, fired_at: F64 }

// An interruption is known by its position in the model.
pub type Job = land(Landing) | interrupt(Size)

pub data Appointment { due: Instant, job: Job }

// Every job that has ever been booked, in that order. Its position is its ticket, and it's replaced
// by none once it's done. Only proofs keep one.
pub type Ledger = List<Appointment?>

// The job has this ticket, and is still to be done at that instant.
pub spec fn holds(ledger: Ledger, ticket: Int, due: Instant, job: Job) -> Bool {
  0 <= ticket < ledger.size and identical(ledger[ticket], some(Appointment { due, job }))
}

pub spec fn is_clear(ledger: Ledger) -> Bool {
  every entry in ledger { entry is none }
}

// Of the jobs that are due earliest, this one was booked first.
pub spec fn is_first(ledger: Ledger, ticket: Int, due: Instant, job: Job) -> Bool {
  holds(ledger, ticket, due, job) and every other, entry in ledger {
    entry is not some(it) or goes_by(due, ticket, it.due, other)
  }
}

pub proof fn only_one_is_first(
  ledger: Ledger,
  ticket: Int,
  first: Appointment,
  due: Instant,
  job: Job,
) {
  require is_first(ledger, ticket, first.due, first.job)
  require any other in 0..ledger.size { is_first(ledger, other, due, job) }

  claim is_first(ledger, ticket, due, job)
}

// A job goes no later than the other one.
pub spec fn goes_by(due: Instant, ticket: Int, other_due: Instant, other_ticket: Int) -> Bool {
  if ticket <= other_ticket { not other_due.is_before(due) } else { due.is_before(other_due) }
}

// That one job is done, and nothing else has changed.
pub spec fn strikes_off(before: Ledger, ticket: Int, after: Ledger) -> Bool {
  0 <= ticket < before.size and identical(after, before.with_item_at(ticket, none))
}

// Each of these effects has been booked once, for its delay after the firing, and nothing else has
// changed.
pub spec fn books(
  before: Ledger,
  effects: [Effect],
  own: Span,
  fired: Instant,
  after: Ledger,
) -> Bool {
  own.start <= own.end <= effects.size
    and after.size == before.size + own.end - own.start
    and identical(after[..before.size], before)
    and every ticket in before.size..after.size {
      effect = own.start + ticket - before.size
      after[ticket] is some(it)
        and identical(it.due, fired.after(effects[effect].delay))
        and it.job is :land(landing)
        and landing.effect == effect
        and identical(landing.fired_at, fired.time)
    }
}

// Each interruption is booked once, for its own time, and nothing else is.
pub spec fn is_opening(ledger: Ledger, fixtures: [Fixture]) -> Bool {
  ledger.size == fixtures.size and every at, fixture in fixtures {
    ledger[at] is some(it)
      and identical(it.due, Instant { time: fixture.time })
      and it.job is :interrupt(position)
      and position == at
  }
}

pub spec fn opening(fixtures: [Fixture]) -> Ledger {
  require fixtures.size <= 1 << 48

  claim is_opening(result, fixtures)

  range_list(0, fixtures.size).map(at => some(Appointment {
    due: Instant { time: fixtures[at].time },
    job: :interrupt(Size(at)),
  }))
}

// Each job's time is rounded, and the interruptions were booked before any landing.
pub spec fn is_well_formed(ledger: Ledger) -> Bool {
  (every entry in ledger { entry is not some(it) or it.due.is_rounded() })
    and every j in 0..ledger.size {
      every i in 0..j {
        not (ledger[i]?.job is some(:land(_)) and ledger[j]?.job is some(:interrupt(_)))
      }
    }
}
