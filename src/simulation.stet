// Running a model, in the user's terms.

import ./counts { Count }
import ./engine { Action, Engine, RunError }
import ./model { Model }
import ./random_source { RandomSource }

pub data Happening { time: F64, cause: Cause }

pub type Cause =
  | fired(Text)
  // A delayed effect's name, and the time of the firing that it came from.
  | landed(Text, F64)
  | interrupted(Text)

pub type Step =
  | happened(Happening)
  // Something will happen, but only after the time that was asked for.
  | reached_time
  // Nothing will ever happen again.
  | nothing_left

pub data History { happenings: List<Happening>, ending: Ending }

// The first two are as in a Step. `reached_limit` means that more was due by the time asked for.
pub type Ending = reached_time | nothing_left | reached_limit

// A run that went wrong can't be rewound, so the failure has what was gathered before that.
pub data Stopped<Item: Owned> { error: RunError, partial: List<Item> }

pub Stopped<Item: Owned> is Shown {
  fn text(self) -> Text { "{@error}" }
}

// How many things one call may make happen. It's a way out of a system that explodes or never ends.
pub type Limit = Int where it >= 0

// One run of a model, which starts at time 0. A copy carries on independently.
pub type Simulation<Source: RandomSource> {
  engine: Engine,
  pub source: Source,

  // The time that the run has reached.
  pub readonly now: F64,
}

// Takes one random number for each event, in the order they were added. After that, each firing
// takes one more, for that event's next firing.
pub fn Simulation.new(take model: Model, take source: Source) -> Simulation<Source> fails RunError {
  var rest = take source
  engine = Engine.new(model, edit rest)
  Simulation { engine, source: rest, now: 0.0 }
}

// Returns none if no counter has that name.
pub fn Simulation.count(self, counter: Str) -> Count? {
  @engine.counts[try @engine.model.positions.get(counter)]
}

// Whether nothing will ever happen again.
pub fn Simulation.is_finished(self) -> Bool { @engine.is_finished() }

// How many times a rate has been worked out, which is most of what a run costs.
pub fn Simulation.rate_updates(self) -> Int { @engine.clocks.rate_updates }

// Makes the next thing happen, if it's due by `until`. Otherwise the run moves on to that time, if
// it's finite. A call that fails leaves the run as it was, though a bad random number is used up.
pub fn Simulation.step(edit self, until: F64 = F64.infinity()) -> Step fails RunError {
  if @is_due_by(until) { return :happened(@describe(@advance())) }
  @pause_at(until)
  if @is_finished() { :nothing_left } else { :reached_time }
}

// Runs to a time, or else until nothing is left, and returns what happened in this call.
pub fn Simulation.history(
  edit self,
  until: F64 = F64.infinity(),
  limit: Limit = Int.max_value(),
) -> History fails Stopped<Happening> {
  var happenings = List<Happening>()
  ending = @run_to(until, limit, edit happenings) catch error {
    fail Stopped { error, partial: happenings }
  }

  History { happenings, ending }
}

fn Simulation.run_to(
  edit self,
  until: F64,
  limit: Limit,
  edit happenings: List<Happening>,
) -> Ending fails RunError {
  while happenings.size < limit or not @is_due_by(until) {
    match @step(until) {
      :happened(happening) => happenings.push(happening)
      :reached_time => return :reached_time
      :nothing_left => return :nothing_left
    }
  }

  :reached_limit
}

fn Simulation.is_due_by(self, time: F64) -> Bool fails RunError {
  if time.is_nan() or time < @now { fail :invalid_time(time) }
  not @is_finished() and @engine.next_due().time <= time
}

fn Simulation.advance(edit self) -> Action fails RunError {
  action = @engine.advance(edit @source)
  @now = @engine.now.time
  action
}

fn Simulation.pause_at(edit self, time: F64) {
  if time.is_finite() { @now = time }
}

// Puts names to the action that has just been taken.
fn Simulation.describe(self, action: Action) -> Happening {
  rules = @engine.model.rules
  cause: Cause = match action {
    :fire(event) => :fired(rules[event].name)
    :perform(:land(landing)) =>
      :landed(rules[landing.event].effects[landing.effect].name, landing.fired_at)
    :perform(:interrupt(fixture)) => :interrupted(@engine.model.fixtures[fixture].name)
  }

  Happening { time: @now, cause }
}
