// The state of a run, and the step from one happening to the next.
//
// It knows nothing of the times that a caller pauses at, so those can't affect what happens.

part sprint, proofs/engine

import ./agenda { Agenda, Booking }
import ./blueprint { Blueprint, Span, unaffected_rates_stay }
import ./clocks { Clocks, Entry, Firing, InvalidRate, is_verdict }
import ./counts { Count, Exchange, Term, turns, turns_up_to, undo }
import ./dependencies { Dependencies, lists }
import ./instant { Instant, earlier, end_of_time }
import ./journal { Journal, is_always_sound }
import ./ledger { Appointment, Job, Landing, books, is_clear, is_first }
import ./method { Action, Move, State, Turn, is_short, is_start, is_step }
import ./prefetch { Prefetcher }
import ./random_source { RandomSource }
import ./recorder { Recorder }
import ./run_error { RunError, is_stuck, prevents, stops_a_start }
import ./work { Lookahead, Uniform, work_for }

pub type Engine {
  pub readonly model: Frozen<Blueprint>,
  pub readonly counts: List<Count>,

  // When the last thing happened.
  pub readonly now: Instant,
  pub readonly clocks: Clocks,
  pub readonly agenda: Agenda,
  pub readonly short_landings: Count = 0,
  dependencies: Dependencies,
  lookahead: Lookahead,
  pub readonly journal: ProofOnly<Journal>,
}
  claim every method {
    identical(@model, old @model) and @journal.extends(old @journal)
  }

pub spec fn Engine.state(self) -> State {
  State {
    counts: @counts,
    now: @now,
    clocks: @clocks.clocks,
    ledger: @agenda.ledger,
    short_landings: @short_landings,
  }
}

// It's in the state that its journal has reached, and what it has noted is right. This doesn't hold
// partway through a step or a sprint, so it's Simulation that has it as a claim.
pub spec fn Engine.is_consistent(self) -> Bool {
  identical(@journal.model, @model.value)
    and identical(@journal.last(), @state())
    and is_verdict(@clocks.invalid_rate, @model.value, @counts)
    and @dependencies.is_for(@model.value)
}

// The rates are valid, and the action is what's next.
spec fn Engine.is_ready_for(self, action: Action, due: Instant) -> Bool {
  @is_consistent() and @clocks.invalid_rate is none and @state().is_next(action, due)
}

pub fn Engine.new<Source: RandomSource>(
  take model: Frozen<Blueprint>,
  edit source: Source,
) -> Engine fails RunError {
  claim if succeeds {
    result.is_consistent()
      and result.now.time == 0.0
      and identical(result.model, old model)
      and result.journal.turns.size == 0
  }

  // Each interruption is booked once, for its own time, and nothing else is.
  claim if succeeds {
    ledger.is_opening(result.agenda.ledger, result.model.fixtures)
  }

  claim if fails error { stops_a_start(error, (old model).value) }

  var lookahead = Lookahead.new(), works = List<F64>()
  works.reserve_exact(model.rules.size)
  spec var numbers: List<F64> = []
  for event in 0..model.rules.size {
    invariant works.size == event and numbers.size == event
    invariant every i in 0..event { identical(works[i], work_for(numbers[i])) }

    number = draw(edit source)
    works.push(lookahead.work(number, source))
    spec numbers = numbers + [number]
  }

  counts = model.counters.map(counter => counter.initial)
  clocks = Clocks.new(model.value, counts, works)
  agenda = Agenda.new(model.fixtures)
  dependencies = Dependencies.new(model.value)
  now = Instant { time: 0.0 }
  spec start = State {
    counts,
    now,
    clocks: clocks.clocks,
    ledger: agenda.ledger,
    short_landings: 0,
  }

  proof unfold is_start(model.value, numbers, start)
  engine = Engine {
    journal: proof_only(Journal.new(model.value, numbers, start)),
    model,
    counts,
    now,
    clocks,
    agenda,
    dependencies,
    lookahead,
  }

  engine.check_rates()
  engine
}

pub fn Engine.is_finished(self) -> Bool {
  proved require @is_consistent()

  claim result
    == (is_clear(@agenda.ledger)
      and @clocks.invalid_rate is none
      and every clock in @clocks.clocks { clock.rate == 0.0 })
  claim result == @state().is_finished(@model.value)

  proof is_always_sound(@journal, @journal.turns.size)
  @clocks.leader() is none and @agenda.size() == 0 and @clocks.invalid_rate is none
}

// When the next thing will happen, provided that the rates are valid.
pub fn Engine.next_due(self) -> Instant {
  proved require @is_consistent()

  claim @state().has_nothing_before(result) and not result.is_before(@now)
  claim if @is_finished() { result == end_of_time }
  claim every time: F64 {
    if @clocks.invalid_rate is none {
      @state().has_due_by(time) == (not @is_finished() and result.time <= time)
    }
  }

  proof is_always_sound(@journal, @journal.turns.size)
  @next_move()?.due else end_of_time
}

// If a job and an event are due together, the job goes first.
fn Engine.next_move(self) -> Move? {
  claim if result is some(move) {
    @state().is_next(move.action, move.due) and move.due.is_comparable()
  } else {
    not @state().has_due_by(F64.infinity())
  }

  firing = @clocks.leader().map(leader => Move { due: leader.due, action: :fire(leader.event) })
  appointment = @agenda.first() else return firing
  if firing is some(move) and move.due.is_before(appointment.due) { return move }
  Move { due: appointment.due, action: :perform(appointment.job) }
}

pub fn Engine.check_rates(self) fails RunError {
  if @clocks.invalid_rate is some(invalid) {
    fail :invalid_rate(@model.event_names.key_at(invalid.event), invalid.value)
  }
}

// Makes the next thing happen. A call that fails leaves the engine as it was.
pub fn Engine.advance<Source: RandomSource>(edit self, edit source: Source) -> Action
    fails RunError {
  proved require @is_consistent()

  claim @is_consistent()
  claim if fails { identical(self, old self) } else { identical(@now, (old self).next_due()) }
  claim if succeeds { @journal.adds(old @journal, result, @now) }
  claim if fails error { is_stuck(@model.value, @state(), error) }

  @check_rates()
  move = @next_move() else panic("only an engine that isn't finished is advanced")
  @make(move, edit source)
  move.action
}

// Advances for as long as something is due by `until`, the rates are valid and the limit allows,
// and returns how many times that was. `log` is told each action and its time.
pub fn Engine.run<Source: RandomSource>(
  edit self,
  edit source: Source,
  until: F64,
  limit: Int,
  edit log: Recorder,
) -> Int fails RunError {
  proved require @is_consistent() and log.follows(@journal) and @now.time <= until

  claim @is_consistent() and log.follows(@journal) and @now.time <= until
  claim if succeeds {
    @journal.turns.size == old @journal.turns.size + result and result <= max(limit, 0)
  }

  claim if fails error { is_stuck(@model.value, @state(), error) }
  claim if succeeds {
    result >= limit or @clocks.invalid_rate is not none or not @state().has_due_by(until)
  }

  var steps = 0, hurry_from = 0
  while steps < limit and @clocks.invalid_rate is none {
    invariant @is_consistent() and log.follows(@journal) and @now.time <= until
    invariant @journal.extends(old @journal)
    invariant @journal.turns.size == old @journal.turns.size + steps and steps <= max(limit, 0)

    // Nearly always, one thing is plainly first. Anything else takes a closer look.
    move = @next_move() else break
    if move.due.time > until { break }
    if steps >= hurry_from and limit - steps >= short_stretch {
      stretch = @hurry(edit source, until, limit - steps, edit log)
      steps += stretch
      hurry_from = steps + if stretch < short_stretch { 4 * short_stretch } else { 1 }
    } else {
      before = @journal
      @make(move, edit source)
      log.note(@model.value, move, before, @journal)
      steps += 1
    }
  }

  steps
}

// Hurrying for fewer steps than this doesn't pay for getting ready. If that happens, as it does
// among many ties, the run takes single steps for a while.
const short_stretch = 4

inline fn Engine.hurry<Source: RandomSource>(
  edit self,
  edit source: Source,
  until: F64,
  limit: Int,
  edit log: Recorder,
) -> Int fails RunError {
  proved require @is_consistent() and log.follows(@journal) and @now.time <= until

  claim @is_consistent() and log.follows(@journal) and @now.time <= until
  claim if succeeds {
    @journal.turns.size == old @journal.turns.size + result and result <= max(limit, 0)
  }

  claim if fails error { is_stuck(@model.value, @state(), error) }

  if @model.miniature is none { return @stride(edit source, until, limit, edit log) }

  idle = Clock.new(0.0)
  match @model.rules.size {
    0..=2 => @sprint([idle; 2], edit source, until, limit, edit log)
    3..=4 => @sprint([idle; 4], edit source, until, limit, edit log)
    else => @sprint([idle; miniature.max_events], edit source, until, limit, edit log)
  }
}

// It's like `run`, but stops at anything other than a firing or a queued landing that's plainly
// first.
simd fn Engine.stride<Source: RandomSource>(
  edit self,
  edit source: Source,
  until: F64,
  limit: Int,
  edit log: Recorder,
) -> Int fails RunError {
  proved require @is_consistent() and log.follows(@journal) and @now.time <= until

  claim @is_consistent() and log.follows(@journal) and @now.time <= until
  claim if succeeds {
    @journal.turns.size == old @journal.turns.size + result and result <= max(limit, 0)
  }

  claim if fails error { is_stuck(@model.value, @state(), error) }

  var steps = 0, prefetcher = Prefetcher.new()
  while steps < limit and @clocks.invalid_rate is none {
    invariant @is_consistent() and log.follows(@journal) and @now.time <= until

    before = @journal
    proof agenda.nothing_is_earlier(@agenda)
    var coming: Size = 0
    leader = @clocks.leader() else Entry { due: end_of_time, event: 0 }
    queued_time = @agenda.queued_time()
    horizon = earlier(@agenda.other_time, until)
    if leader.due.time < earlier(queued_time, horizon) {
      @fire(leader.event, leader.due, edit source)
      log.note(
        @model.value,
        Move { due: leader.due, action: :fire(leader.event) },
        before,
        @journal,
      )
      coming = @clocks.successor(leader.event)
    } else if queued_time < earlier(leader.due.time, horizon) {
      move = @land_queued()
      log.note(@model.value, move, before, @journal)
      coming = @model.rules.size + @agenda.coming_effect()
    } else {
      break
    }

    if @model.rules.size >= prefetch.min_events {
      prefetcher.advance(coming, @model.value, @dependencies, @clocks)
    }

    steps += 1
  }

  steps
}

fn Engine.make<Source: RandomSource>(edit self, move: Move, edit source: Source) fails RunError {
  proved require @is_ready_for(move.action, move.due) and move.due.is_comparable()

  claim @is_consistent()
  claim if succeeds { @journal.adds(old @journal, move.action, move.due) }
  claim if fails error {
    identical(self, old self) and prevents(error, @model.value, @state(), move)
  }

  if not move.due.time.is_finite() { fail :time_overflow }

  match move.action {
    :fire(event) => @fire(event, move.due, edit source)
    :perform(job) => @perform(job, move.due)
  }
}

inline fn Engine.fire<Source: RandomSource>(
  edit self,
  event: Size,
  due: Instant,
  edit source: Source,
) fails RunError {
  spec move = Move { due, action: :fire(event) }

  proved require @is_ready_for(move.action, due)

  claim @is_consistent()
  claim if succeeds { @journal.adds(old @journal, move.action, due) }
  claim if fails error {
    identical(self, old self) and prevents(error, @model.value, @state(), move)
  }

  proof is_always_sound(@journal, @journal.turns.size)
  if @clocks.rival(event) is some(other) {
    fail :too_fast(@model.event_names.key_at(event), @model.event_names.key_at(other))
  }

  exchange = @model.rules[event].exchange
  apply(exchange, edit @counts, @model.value)
  number = draw(edit source) catch error {
    undo(exchange.terms, edit @counts)
    prove @counts == old @counts
    fail error
  }

  firing = Firing { event, work: @lookahead.work(number, source) }
  affected = @dependencies.of_firing(@model.value, event)
  @move_on(due, proof_only(exchange), affected, firing)
  book(edit @agenda, @model.value, @model.rules[event].effects, due)
  spec turn = Turn { action: move.action, number, after: @state() }
  @journal = proof_only(@journal.after(turn))
}

inline fn book(edit agenda: Agenda, model: Blueprint, effects: Span, now: Instant) {
  proved require effects.start <= effects.end <= model.effects.size

  claim books(old agenda.ledger, model.effects, effects, now, agenda.ledger)

  for effect in effects.start..effects.end {
    agenda.add(now.after(model.effects[effect].delay), Landing { effect, fired_at: now.time })
  }
}

// Does the agenda's first job.
fn Engine.perform(edit self, job: Job, due: Instant) fails RunError {
  spec move = Move { due, action: :perform(job) }

  proved require @is_ready_for(move.action, due)

  claim @is_consistent()
  claim if succeeds { @journal.adds(old @journal, move.action, due) }
  claim if fails error {
    identical(self, old self) and prevents(error, @model.value, @state(), move)
  }

  proof agenda.knows_its_first(@agenda, due, job)
  match job {
    :land(landing) => @land(landing, due)
    :interrupt(fixture) => @interrupt(fixture, due)
  }

  @agenda.remove_first()
  spec turn = Turn { action: move.action, after: @state() }
  @journal = proof_only(@journal.after(turn))
}

// This is a quicker `perform`, for when the queue's first landing is plainly next.
inline fn Engine.land_queued(edit self) -> Move fails RunError {
  proved require @is_consistent() and @clocks.invalid_rate is none
  proved require @agenda.queued_time() < @agenda.other_time
  proved require every clock in @clocks.clocks { @agenda.queued_time() < clock.due.time }

  claim @is_consistent()
  claim if succeeds { @journal.adds(old @journal, result.action, result.due) }
  claim if succeeds { result.due.time == (old @agenda).queued_time() }
  claim if fails error {
    identical(self, old self) and is_stuck(@model.value, @state(), error)
  }

  Booking { due, landing } = @agenda.first_queued()
  move = Move { due, action: :perform(:land(landing)) }
  @land(landing, due)
  @agenda.remove_queued()
  spec turn = Turn { action: move.action, after: @state() }
  @journal = proof_only(@journal.after(turn))
  move
}

// All of a job has been done, except for striking it off.
spec fn Engine.has_done(self, before: Engine, job: Job, due: Instant) -> Bool {
  identical(@now, due)
    and due.is_reachable()
    and method.changes_counts(@model.value, :perform(job), before.counts, @counts)
    and @short_landings
      == before.short_landings + Int(is_short(@model.value, :perform(job), before.counts))
    and clocks.have_moved_on(before.clocks.clocks, @clocks.clocks, @model.value, @counts, due, none)
    and is_verdict(@clocks.invalid_rate, @model.value, @counts)
    and @dependencies.is_for(@model.value)
}

inline fn Engine.land(edit self, landing: Landing, due: Instant) fails RunError {
  spec move = Move { due, action: :perform(:land(landing)) }

  proved require @is_ready_for(move.action, due)

  claim if succeeds { @has_done(old self, :land(landing), due) }
  claim if fails error {
    identical(self, old self) and prevents(error, @model.value, @state(), move)
  }

  proof is_always_sound(@journal, @journal.turns.size)
  exchange = @model.effects[landing.effect].exchange
  if not exchange.has_inputs(@counts) { return @land_short(landing, due) }
  apply(exchange, edit @counts, @model.value)
  affected = @dependencies.of_landing(@model.value, landing.effect)
  @move_on(due, proof_only(exchange), affected)
}

// The landing lacks an input, so it takes what's there, and is counted.
fn Engine.land_short(edit self, landing: Landing, due: Instant) fails RunError {
  spec move = Move { due, action: :perform(:land(landing)) }

  proved require @is_ready_for(move.action, due) and is_short(@model.value, move.action, @counts)

  claim if succeeds { @has_done(old self, :land(landing), due) }
  claim if fails error {
    identical(self, old self) and prevents(error, @model.value, @state(), move)
  }

  @apply_one_off(@model.effects[landing.effect].exchange.limited_to(@counts), due)
  @short_landings += 1
}

fn Engine.interrupt(edit self, fixture: Size, due: Instant) fails RunError {
  spec move = Move { due, action: :perform(:interrupt(fixture)) }

  proved require @is_ready_for(move.action, due)

  claim if succeeds { @has_done(old self, :interrupt(fixture), due) }
  claim if fails error {
    identical(self, old self) and prevents(error, @model.value, @state(), move)
  }

  @apply_one_off(@model.fixtures[fixture].exchange(@counts), due)
}

// The exchange was made for the present counts, so the events that it affects can't be remembered
// from an earlier one, and have to be searched for.
inline fn Engine.apply_one_off(edit self, exchange: Exchange, due: Instant) fails RunError {
  proved require @is_consistent() and @clocks.invalid_rate is none

  proof is_always_sound(@journal, @journal.turns.size)
  apply(exchange, edit @counts, @model.value)
  affected = @dependencies.search(@model.value, exchange.terms)
  @move_on(due, proof_only(exchange), affected)
}

// Moves to the time of an exchange that has just been applied, and updates the clocks it affects.
inline fn Engine.move_on(
  edit self,
  due: Instant,
  _exchange: ProofOnly<Exchange>,
  affected: Span,
  fired: Firing? = none,
) {
  spec before = old @journal.last()

  proved require before.is_sound(@model.value) and @model.has_valid_rates(before.counts)
  proved require turns(_exchange.terms, before.counts, @counts)
  proved require lists(@dependencies.events, affected, @model.value, _exchange.terms)

  proof others_stay(@model.value, before, _exchange.terms, @counts, @dependencies.events, affected)
  @now = due
  @clocks.update(
    @model.value,
    @counts,
    @dependencies.events[affected.start..affected.end],
    due,
    fired,
  )
}

inline fn apply(exchange: Exchange, edit counts: [Count], model: Blueprint) fails RunError {
  if exchange.apply(edit counts) is some(counter) {
    fail :count_overflow(model.counter_names.key_at(counter))
  }
}

inline fn draw<Source: RandomSource>(edit source: Source) -> Uniform fails RunError {
  number = source.next_number() else fail :out_of_random_numbers
  Uniform.of(number) else fail :invalid_random_number(number)
}
