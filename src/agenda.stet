// The things that will happen at a time that's already known.

import ./instant { Instant }

// An event's delayed effect: the positions of both, and when the event fired.
pub data Landing { event: Size, effect: Size, fired_at: F64 }

// An interruption is known by its position in the model.
pub type Job = land(Landing) | interrupt(Size)

// Tickets count up, so that jobs that are due together are done in the order they were added.
pub data Appointment { due: Instant, ticket: Size, job: Job }

pub type Agenda { appointments: Heap<Appointment> = Heap(), next_ticket: Size = 0 }
  claim is_heap(@appointments.items(), comes_first)

// How many times the job is booked for that instant.
pub spec fn Agenda.bookings(self, due: Instant, job: Job) -> Int {
  @appointments.items().count(it => it.is_for(due, job))
}

pub spec fn Appointment.is_for(self, due: Instant, job: Job) -> Bool {
  identical(@due, due) and identical(@job, job)
}

pub spec fn Agenda.has_nothing_before(self, instant: Instant) -> Bool {
  every it in @appointments.items() { not it.due.is_before(instant) }
}

pub fn Agenda.new() -> Agenda {
  claim result.size() == 0
  claim every due: Instant, job: Job { result.bookings(due, job) == 0 }

  Agenda {}
}

pub fn Agenda.size(self) -> Size { @appointments.size }

pub fn Agenda.first(self) -> Appointment? {
  claim (result is none) == (@size() == 0)
  claim if result is some(first) { @has_nothing_before(first.due) }

  @appointments.peek()
}

pub fn Agenda.add(edit self, due: Instant, job: Job) {
  claim every when: Instant, what: Job {
    @bookings(when, what)
      == (old self).bookings(when, what) + Int(identical(when, due) and identical(what, job))
  }

  claim every now: Instant {
    if (old self).has_nothing_before(now) and not due.is_before(now) { @has_nothing_before(now) }
  }

  @appointments.push(Appointment { due, ticket: @next_ticket, job }, comes_first)
  @next_ticket += 1
}

pub fn Agenda.remove_first(edit self) {
  claim if (old self).first() is some(first) {
    every when: Instant, what: Job {
      @bookings(when, what) == (old self).bookings(when, what) - Int(first.is_for(when, what))
    }
  }

  claim every now: Instant {
    if (old self).has_nothing_before(now) { @has_nothing_before(now) }
  }

  _ = @appointments.pop(comes_first)
}

fn comes_first(a: Appointment, b: Appointment) -> Bool {
  a.due.is_before(b.due) or (a.due == b.due and a.ticket < b.ticket)
}
