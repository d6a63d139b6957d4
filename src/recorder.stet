// Gathers what happens during one call, in the user's terms.

import ./blueprint { Blueprint }
import ./method { Action }

pub data Happening { time: F64, cause: Cause }

pub type Cause =
  | fired(Text)
  // A delayed effect's name, and the time of the firing that it came from.
  | landed(Text, F64)
  | interrupted(Text)

// One that isn't on keeps nothing.
pub data Recorder { is_on: Bool, happenings: List<Happening> = [] }

pub inline fn Recorder.note(edit self, model: Blueprint, action: Action, time: F64) {
  if @is_on { @happenings.push(describe(model, action, time)) }
}

// Puts names to an action.
pub inline fn describe(model: Blueprint, action: Action, time: F64) -> Happening {
  cause: Cause = match action {
    :fire(event) => :fired(model.event_names.key_at(event))
    :perform(:land(landing)) => :landed(model.effects[landing.effect].name, landing.fired_at)
    :perform(:interrupt(fixture)) => :interrupted(model.fixtures[fixture].name)
  }

  Happening { time, cause }
}
