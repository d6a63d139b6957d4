// The things that will happen at a time that's already known.
//
// Interruptions are sorted once. Landings are usually booked in the order that they're due, as they
// are if all delays are equal, so those wait in a plain queue. Only one that overtakes an earlier
// booking needs a heap.

import ./blueprint { Fixture }
import ./instant { Instant, Time, earlier, end_of_time }
import ./ledger { Appointment, Job, Landing, Ledger, holds, is_clear, is_first }
import ./queue { Queue }

pub data Booking { due: Instant, landing: Landing }

// Its ticket keeps landings that are due together in the order they were booked in.
data Overtaker { booking: Booking, ticket: Size }

// This is first in the queue while it's empty.
const end_marker = Booking { due: end_of_time, landing: Landing { effect: 0, fired_at: 0.0 } }

pub type Agenda {
  // The interruptions that are still to come, with the next one last.
  timetable: List<(Time, Size)>,
  queue: Queue<Booking>,

  // When the last landing that joined the queue is or was due.
  queue_end: Instant = Instant { time: 0.0 },
  overtakers: Heap<Overtaker> = Heap(),
  next_ticket: Size,

  // When the first job that isn't in the queue is due.
  pub readonly other_time: F64,

  // What all of that amounts to, and the ticket of each landing in the queue.
  pub readonly ledger: ProofOnly<Ledger>,
  queued_tickets: ProofOnly<List<Size>> = proof_only([]),
}
  claim @next_ticket == @ledger.size and @queue_end.is_comparable()
  claim identical(@queue.marker, end_marker)
  claim @other_time == first_time(@timetable, @overtakers)
  claim ledger.is_well_formed(@ledger)
  // Each job that's still to do is kept in just one place, and nothing else is kept.
  claim every ticket, entry in @ledger {
    @timetable.count(it => it.1 == ticket)
        + @queued_tickets.count(it => it == ticket)
        + @overtakers.items().count(it => it.ticket == ticket)
      == Int(entry is not none)
  }
  claim is_timetable(@timetable, @ledger)
  claim is_queue(@queue.items, @queued_tickets, @queue_end, @ledger)
  claim is_heap(@overtakers.items(), comes_first)
  claim every it in @overtakers.items() {
    it.booking.is_in(@ledger, it.ticket) and it.booking.due.is_before(@queue_end)
  }
  claim every it in @overtakers.items() { it.overtakes_later(@queue.items, @queued_tickets) }

spec fn is_timetable(timetable: [(Time, Size)], entries: Ledger) -> Bool {
  (every it in timetable {
    holds(entries, it.1, Instant { time: it.0 }, :interrupt(it.1))
  })
    and every j in 0..timetable.size {
      every i in 0..j { comes_later(timetable[i], timetable[j]) }
    }
}

spec fn is_queue(queue: [Booking], tickets: [Size], end: Instant, entries: Ledger) -> Bool {
  queue.size == tickets.size
    and (every i, it in queue { it.is_in(entries, tickets[i]) and not end.is_before(it.due) })
    and every j in 0..queue.size {
      every i in 0..j {
        tickets[i] < tickets[j] and not queue[j].due.is_before(queue[i].due)
      }
    }
}

spec fn Booking.is_in(self, entries: Ledger, ticket: Int) -> Bool {
  @due.is_comparable() and holds(entries, ticket, @due, :land(@landing))
}

// It's due before each landing that joined the queue after it was booked.
spec fn Overtaker.overtakes_later(self, queue: [Booking], tickets: [Size]) -> Bool {
  queue.size == tickets.size
    and every i, it in queue { tickets[i] < @ticket or @booking.due.is_before(it.due) }
}

// The ticket of the job that `first` returns.
pub spec fn Agenda.first_ticket(self) -> Int {
  opaque

  (due, ticket) = if @overtakers.items().first() is some(top) and @is_overtaken() {
    (top.booking.due, top.ticket)
  } else {
    (@queue.first().due, @queued_tickets.first() else 0)
  }

  (time, fixture) = @timetable.last() else return ticket
  if due.is_before(Instant { time }) { ticket } else { fixture }
}

fn Booking.appointment(self) -> Appointment { Appointment { due: @due, job: :land(@landing) } }

// Books each of the interruptions.
pub fn Agenda.new(fixtures: [Fixture]) -> Agenda {
  claim ledger.is_opening(result.ledger, fixtures)

  last = fixtures.size - 1
  var timetable = List.filled_by(fixtures.size, i => (fixtures[last - i].time, Size(last - i)))
  prove every ticket in 0..fixtures.size { timetable.count(it => it.1 == ticket) == 1 } by {
    prove timetable[last - ticket].1 == ticket
  }

  timetable.sort_with(comes_later)
  Agenda {
    other_time: first_time(timetable, Heap()),
    timetable,
    queue: Queue.new(end_marker),
    next_ticket: fixtures.size,
    ledger: proof_only(ledger.opening(fixtures)),
  }
}

fn comes_later(a: (Time, Size), b: (Time, Size)) -> Bool { a.0 > b.0 or (a.0 == b.0 and a.1 > b.1) }

fn first_time(timetable: [(Time, Size)], overtakers: Heap<Overtaker>) -> F64 {
  earlier(
    timetable.last()?.0 else F64.infinity(),
    overtakers.peek()?.booking.due.time else F64.infinity(),
  )
}

// When the queue's first landing is due.
pub inline fn Agenda.queued_time(self) -> F64 { @queue.first().due.time }

pub proof fn nothing_is_earlier(agenda: Agenda) {
  claim agenda.queued_time() >= 0.0 and agenda.other_time >= 0.0
  claim every entry in agenda.ledger {
    entry is not some(it) or it.due.time >= agenda.queued_time() or it.due.time >= agenda.other_time
  }

  each_is_behind_a_head(agenda)
}

pub proof fn knows_its_first(agenda: Agenda, due: Instant, job: Job) {
  require any ticket in 0..agenda.ledger.size { is_first(agenda.ledger, ticket, due, job) }

  claim is_first(agenda.ledger, agenda.first_ticket(), due, job)

  if agenda.first() is some(first) {
    ledger.only_one_is_first(agenda.ledger, agenda.first_ticket(), first, due, job)
  }
}

proof fn each_is_behind_a_head(agenda: Agenda) {
  claim every ticket, entry in agenda.ledger {
    entry is not some(it) or agenda.has_head_by(it.due, ticket)
  } by {
    heap_root_is_minimum(agenda.overtakers.items(), comes_first)
    if agenda.timetable.find_where(x => x.1 == ticket) is some(i) {
      prove agenda.has_head_by(Instant { time: agenda.timetable[i].0 }, ticket)
    } else if agenda.queued_tickets.find_where(x => x == ticket) is some(i) {
      prove agenda.has_head_by(agenda.queue.items[i].due, ticket)
    } else if agenda.overtakers.items().find_where(x => x.ticket == ticket) is some(i) {
      prove agenda.has_head_by(agenda.overtakers.items()[i].booking.due, ticket)
    }
  }
}

// The first job in one of the three places goes no later than one with this time and ticket.
spec fn Agenda.has_head_by(self, due: Instant, ticket: Int) -> Bool {
  (@timetable.last() is some(it) and ledger.goes_by(Instant { time: it.0 }, it.1, due, ticket))
    or (@queue.items.size > 0
      and @queued_tickets.size > 0
      and ledger.goes_by(@queue.items[0].due, @queued_tickets[0], due, ticket))
    or (@overtakers.items().first() is some(top)
      and ledger.goes_by(top.booking.due, top.ticket, due, ticket))
}

// These are a quicker `first` and `remove_first`, for when `queued_time` is before `other_time`.
pub inline fn Agenda.first_queued(self) -> Booking {
  proved require @queued_time() < @other_time

  claim is_first(@ledger, @first_ticket(), result.due, :land(result.landing))
  claim result.due.time == @queued_time()

  proof each_is_behind_a_head(self)
  proof unfold @first_ticket()
  @queue.first()
}

pub inline fn Agenda.remove_queued(edit self) {
  proved require @queued_time() < @other_time

  claim ledger.strikes_off(old @ledger, (old self).first_ticket(), @ledger)

  proof unfold @first_ticket()
  @queue.remove_first()
  @ledger = proof_only(@ledger.with_item_at(@queued_tickets[0], none))
  @queued_tickets = proof_only(@queued_tickets[1..])
}

// A Prefetcher takes four steps to ask for all that an effect needs, so it's told of a landing a
// little sooner than that. Reading that landing's booking could miss the cache too, so bookings are
// fetched from further ahead still. Neither number has to be exact, and they only affect speed.
const effects_ahead = 6
const bookings_ahead = 16

// Guesses at the effect of a landing that's a few places down the queue, for prefetching.
pub inline fn Agenda.coming_effect(self) -> Size {
  @queue.prefetch(bookings_ahead)
  @queue.get(effects_ahead).landing.effect
}

pub fn Agenda.size(self) -> Size {
  claim (result == 0) == is_clear(@ledger)

  @timetable.size + @queue.size() + @overtakers.size
}

// Of jobs that are due together, interruptions come first, and then landings as they were booked.
// One in the queue was booked before any overtaker that it ties with.
pub inline fn Agenda.first(self) -> Appointment? {
  claim (result is none) == is_clear(@ledger)
  claim if result is some(first) { is_first(@ledger, @first_ticket(), first.due, first.job) }

  proof each_is_behind_a_head(self)
  proof unfold @first_ticket()
  landing = if @is_overtaken() {
    @overtakers.peek().map(it => it.booking.appointment())
  } else if @queue.size() > 0 {
    @queue.first().appointment()
  } else {
    none
  }

  (time, fixture) = @timetable.last() else return landing
  due = Instant { time }
  if landing is some(it) and it.due.is_before(due) { return it }
  Appointment { due, job: :interrupt(fixture) }
}

inline fn Agenda.is_overtaken(self) -> Bool {
  @overtakers.peek() is some(overtaker) and overtaker.booking.due.is_before(@queue.first().due)
}

pub inline fn Agenda.add(edit self, due: Instant, landing: Landing) {
  require due.is_rounded()

  claim identical(@ledger, old @ledger + [some(Appointment { due, job: :land(landing) })])

  // Without this, the search is long enough to fail in some programs that import the package.
  proof instant.rounded_is_comparable(due)
  if due.is_before(@queue_end) { return @overtake(Booking { due, landing }) }
  @queue.add(Booking { due, landing })
  @queue_end = due
  @queued_tickets = proof_only(@queued_tickets + [@next_ticket])
  @ledger = proof_only(@ledger + [some(Appointment { due, job: :land(landing) })])
  @next_ticket += 1
}

fn Agenda.overtake(edit self, booking: Booking) {
  proved require booking.due.is_rounded() and booking.due.is_comparable()
  proved require booking.due.is_before(@queue_end)

  claim identical(@ledger, old @ledger + [some(booking.appointment())])

  prove every it in @timetable { it.1 < @next_ticket }
  prove every i in 0..@queued_tickets.size {
    @queue.items[i].is_in(@ledger, @queued_tickets[i]) and @queued_tickets[i] < @next_ticket
  }

  prove @timetable.count(it => it.1 == @next_ticket) == 0
  prove @queued_tickets.count(it => it == @next_ticket) == 0
  prove @overtakers.items().count(it => it.ticket == @next_ticket) == 0
  @overtakers.push(Overtaker { booking, ticket: @next_ticket }, comes_first)
  @ledger = proof_only(@ledger + [some(booking.appointment())])
  @next_ticket += 1
  @other_time = earlier(@other_time, booking.due.time)
}

pub inline fn Agenda.remove_first(edit self) {
  claim is_clear(old @ledger) or ledger.strikes_off(old @ledger, (old self).first_ticket(), @ledger)

  first = @first() else return
  spec ticket = @first_ticket()
  proof unfold @first_ticket()
  match first.job {
    :interrupt(_) => @timetable.pop()
    :land(_) if @is_overtaken() => {
      prove @overtakers.items().count(it => it.ticket == ticket) <= 1
      @overtakers.pop(comes_first)
      prove @overtakers.items().count(it => it.ticket == ticket) == 0
      prove every it in @overtakers.items() { it.ticket != ticket }
    }
    :land(_) => {
      @queue.remove_first()
      @queued_tickets = proof_only(@queued_tickets[1..])
    }
  }

  @ledger = proof_only(@ledger.with_item_at(ticket, none))
  @other_time = first_time(@timetable, @overtakers)
}

fn comes_first(a: Overtaker, b: Overtaker) -> Bool {
  if a.ticket < b.ticket {
    not b.booking.due.is_before(a.booking.due)
  } else {
    a.booking.due.is_before(b.booking.due)
  }
}
