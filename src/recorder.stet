// Gathers what happens during one call, in the user's terms.

import ./blueprint { Blueprint }
import ./journal { Journal }
import ./method { Action, Move }

pub data Happening { time: F64, cause: Cause }

pub type Cause =
  | fired(Text)
  // A delayed effect's name, and the time of the firing that it came from.
  | landed(Text, F64)
  | interrupted(Text)

// One that isn't on keeps nothing.
pub type Recorder {
  pub readonly is_on: Bool,
  pub readonly happenings: List<Happening> = [],

  // The run's journal when the call began.
  pub readonly opening: ProofOnly<Journal>,
}

pub fn Recorder.new(is_on: Bool, opening: ProofOnly<Journal>) -> Recorder {
  claim result.follows(opening)

  Recorder { is_on, opening }
}

// It has been told of each turn that the journal has gained since the call began.
pub spec fn Recorder.follows(self, journal: Journal) -> Bool {
  opaque

  journal.extends(@opening) and (not @is_on or tells(@happenings, @opening, journal))
}

// There's one happening for each turn that was added, with its time and its name.
pub spec fn tells(happenings: [Happening], before: Journal, after: Journal) -> Bool {
  happenings.size == after.turns.size - before.turns.size and every i, happening in happenings {
    turn = after.turns[before.turns.size + i]
    identical(happening.time, turn.after.now.time)
      and happening.cause.names(after.model, turn.action)
  }
}

spec fn Cause.names(self, model: Blueprint, action: Action) -> Bool {
  opaque

  match (self, action) {
    (:fired(name), :fire(event)) =>
      event < model.event_names.size and name == model.event_names.key_at(event)
    (:landed(name, fired_at), :perform(:land(landing))) => identical(fired_at, landing.fired_at)
      and model.effects.get(landing.effect) is some(effect)
      and name == effect.name
    (:interrupted(name), :perform(:interrupt(at))) =>
      model.fixtures.get(at) is some(fixture) and name == fixture.name
    else => false
  }
}

// Notes the turn that took the run's journal from `before` to `after`.
pub inline fn Recorder.note(
  edit self,
  model: Blueprint,
  move: Move,
  before: ProofOnly<Journal>,
  after: ProofOnly<Journal>,
) {
  proved require @follows(before) and after.adds(before, move.action, move.due)
  proved require identical(after.model, model)

  claim @follows(after)

  if @is_on {
    @happenings.push(describe(model, move.action, move.due.time))
  }
}

pub fn Recorder.finish(take self) -> List<Happening> {
  claim identical(result, @happenings)

  // A study may keep thousands of these.
  var happenings = take @happenings
  happenings.shrink_to_fit()
  happenings
}

// Puts names to an action.
pub inline fn describe(model: Blueprint, action: Action, time: F64) -> Happening {
  claim identical(result.time, time) and result.cause.names(model, action)

  cause: Cause = match action {
    :fire(event) => :fired(model.event_names.key_at(event))
    :perform(:land(landing)) => :landed(model.effects[landing.effect].name, landing.fired_at)
    :perform(:interrupt(fixture)) => :interrupted(model.fixtures[fixture].name)
  }

  Happening { time, cause }
}
