// The things that will happen at a time that's already known.
//
// Interruptions are sorted once. Landings are usually booked in the order that they're due, as they
// are if all delays are equal, so those wait in a plain queue. Only one that overtakes an earlier
// booking needs a heap.

import ./blueprint { Fixture }
import ./instant { Instant, Time, earlier, end_of_time }
import ./queue { Queue }

// A delayed effect's position in the model, and when its event fired.
pub data Landing { effect: Size, fired_at: F64 }

// An interruption is known by its position in the model.
pub type Job = land(Landing) | interrupt(Size)

pub data Appointment { due: Instant, job: Job }
pub data Booking { due: Instant, landing: Landing }

// Tickets count up, so that landings that are due together keep the order they were booked in.
data Overtaker { booking: Booking, ticket: Size }

// This is first in the queue while it's empty.
const end_marker = Booking { due: end_of_time, landing: Landing { effect: 0, fired_at: 0.0 } }

pub type Agenda {
  // The interruptions that are still to come, with the next one last.
  timetable: List<(Time, Size)>,
  queue: Queue<Booking>,

  // When the last landing that joined the queue is or was due.
  queue_end: Instant = Instant { time: 0.0 },
  overtakers: Heap<Overtaker> = Heap(),
  next_ticket: Size = 0,

  // When the first job that isn't in the queue is due.
  pub readonly other_time: F64,
}
  tested claim @other_time == first_time(@timetable, @overtakers)
  tested claim every it in @appointments() { it.due.is_rounded() }
  tested claim every it in @overtakers.items() { it.booking.due.is_reachable() }
  tested claim is_heap(@overtakers.items(), comes_first)
  tested claim every i in 1..@timetable.size { @timetable[i - 1].0 >= @timetable[i].0 }
  tested claim @queue.get(@queue.size()) == end_marker
  tested claim every i in 1..@queue.size() {
    not @queue.get(i).due.is_before(@queue.get(i - 1).due)
  }
  tested claim every i in 0..@queue.size() { not @queue_end.is_before(@queue.get(i).due) }

// How many times the job is booked for that instant.
pub spec fn Agenda.bookings(self, due: Instant, job: Job) -> Int {
  @appointments().count(it => it.is_for(due, job))
}

spec fn Agenda.appointments(self) -> [Appointment] {
  @timetable.map(it => Appointment { due: Instant { time: it.0 }, job: :interrupt(it.1) })
    + range_list(0, @queue.size()).map(i => @queue.get(i).appointment())
    + @overtakers.items().map(it => it.booking.appointment())
}

pub spec fn Appointment.is_for(self, due: Instant, job: Job) -> Bool {
  identical(@due, due) and identical(@job, job)
}

pub spec fn Agenda.has_nothing_before(self, instant: Instant) -> Bool {
  every it in @appointments() { not it.due.is_before(instant) }
}

fn Booking.appointment(self) -> Appointment { Appointment { due: @due, job: :land(@landing) } }

// Books each of the interruptions.
pub fn Agenda.new(fixtures: [Fixture]) -> Agenda {
  last = fixtures.size - 1
  var timetable = List.filled_by(fixtures.size, i => (fixtures[last - i].time, Size(last - i)))
  timetable.sort_with((a, b) => a.0 > b.0)
  Agenda { other_time: first_time(timetable, Heap()), timetable, queue: Queue.new(end_marker) }
}

fn first_time(timetable: [(Time, Size)], overtakers: Heap<Overtaker>) -> F64 {
  earlier(
    timetable.last()?.0 else F64.infinity(),
    overtakers.peek()?.booking.due.time else F64.infinity(),
  )
}

// When the queue's first landing is due.
pub inline fn Agenda.queued_time(self) -> F64 { @queue.first().due.time }

// This is a quicker `first` and `remove_first`, for when `queued_time` is before `other_time`.
pub inline fn Agenda.first_queued(self) -> Booking { @queue.first() }

pub inline fn Agenda.remove_queued(edit self) { @queue.remove_first() }

// Guesses at the effect of a landing that's a few places down the queue, for prefetching.
pub inline fn Agenda.coming_effect(self) -> Size {
  @queue.prefetch(16)
  @queue.get(6).landing.effect
}

pub fn Agenda.size(self) -> Size { @timetable.size + @queue.size() + @overtakers.size }

// Of jobs that are due together, interruptions come first, and then landings as they were booked.
// One in the queue was booked before any overtaker that it ties with.
pub inline fn Agenda.first(self) -> Appointment? {
  tested claim (result is none) == (@size() == 0)
  tested claim if result is some(first) { @has_nothing_before(first.due) }

  landing = if @is_overtaken() {
    @overtakers.peek().map(it => it.booking.appointment())
  } else if @queue.size() > 0 {
    @queue.first().appointment()
  } else {
    none
  }

  (time, fixture) = @timetable.last() else return landing
  due = Instant { time }
  if landing is some(it) and it.due.is_before(due) { return it }
  Appointment { due, job: :interrupt(fixture) }
}

inline fn Agenda.is_overtaken(self) -> Bool {
  @overtakers.peek() is some(overtaker) and overtaker.booking.due.is_before(@queue.first().due)
}

pub inline fn Agenda.add(edit self, due: Instant, landing: Landing) {
  require due.is_rounded()

  tested claim every when: Instant, what: Job {
    @bookings(when, what)
      == (old self).bookings(when, what)
        + Int(identical(when, due) and identical(what, Job.land(landing)))
  }

  tested claim every now: Instant {
    if (old self).has_nothing_before(now) and not due.is_before(now) { @has_nothing_before(now) }
  }

  if due.is_before(@queue_end) { return @overtake(Booking { due, landing }) }
  @queue.add(Booking { due, landing })
  @queue_end = due
}

fn Agenda.overtake(edit self, booking: Booking) {
  @overtakers.push(Overtaker { booking, ticket: @next_ticket }, comes_first)
  @next_ticket += 1
  @other_time = earlier(@other_time, booking.due.time)
}

pub inline fn Agenda.remove_first(edit self) {
  tested claim if (old self).first() is some(first) {
    every when: Instant, what: Job {
      @bookings(when, what) == (old self).bookings(when, what) - Int(first.is_for(when, what))
    }
  }

  tested claim every now: Instant {
    if (old self).has_nothing_before(now) { @has_nothing_before(now) }
  }

  first = @first() else return
  match first.job {
    :interrupt(_) => @timetable.pop()
    :land(_) if @is_overtaken() => @overtakers.pop(comes_first)
    :land(_) => @queue.remove_first()
  }

  @other_time = first_time(@timetable, @overtakers)
}

fn comes_first(a: Overtaker, b: Overtaker) -> Bool {
  if a.ticket < b.ticket {
    not b.booking.due.is_before(a.booking.due)
  } else {
    a.booking.due.is_before(b.booking.due)
  }
}
