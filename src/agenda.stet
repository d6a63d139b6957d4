// The things that will happen at a time that's already known.

import ./instant { Instant }

// An event's delayed effect: the positions of both, and when the event fired.
pub data Landing { event: Size, effect: Size, fired_at: F64 }

// An interruption is known by its position in the model.
pub type Job = land(Landing) | interrupt(Size)

// Tickets count up, so that jobs that are due together are done in the order they were added.
pub data Appointment { due: Instant, ticket: Size, job: Job }

pub type Agenda { appointments: Heap<Appointment> = Heap(), next_ticket: Size = 0 }

pub fn Agenda.new() -> Agenda { Agenda {} }

pub fn Agenda.size(self) -> Size { @appointments.size }

pub fn Agenda.first(self) -> Appointment? { @appointments.peek() }

pub fn Agenda.add(edit self, due: Instant, job: Job) {
  @appointments.push(Appointment { due, ticket: @next_ticket, job }, comes_first)
  @next_ticket += 1
}

pub fn Agenda.remove_first(edit self) { _ = @appointments.pop(comes_first) }

fn comes_first(a: Appointment, b: Appointment) -> Bool {
  a.due.is_before(b.due) or (a.due == b.due and a.ticket < b.ticket)
}
