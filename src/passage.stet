// The part of a run that one summary covers. Only proofs keep one.

import ./blueprint { Blueprint }
import ./counts { Count }
import ./formula { Formula }
import ./gauge { Reading }
import ./journal { Journal }
import ./method { Action }

// It begins after `first` of the run's turns. There's a scene for the opening, and one after each
// action.
pub spec data Passage { first: Int, actions: List<Action>, scenes: List<Scene> }
pub spec data Scene { counts: List<Count>, time: F64 }

pub spec fn Passage.last(self) -> Int { @first + @actions.size }

pub spec fn Passage.closing(self) -> Scene { @scenes.last() else Scene { counts: [], time: 0.0 } }

pub spec fn Passage.after(self, action: Action, scene: Scene) -> Passage {
  Passage { first: @first, actions: @actions + [action], scenes: @scenes + [scene] }
}

// It has just the journal's turns from `first` up to `last`, with their counts and times.
pub spec fn Passage.is_in(self, journal: Journal) -> Bool {
  0 <= @first
    and @last() <= journal.turns.size
    and @scenes.size == @actions.size + 1
    and @scenes[0].counts == journal.state(@first).counts
    and every i, action in @actions {
      turn = journal.turns[@first + i]
      identical(action, turn.action)
        and @scenes[i + 1].counts == turn.after.counts
        and identical(@scenes[i + 1].time, turn.after.now.time)
    }
}

pub spec fn Passage.counts_of(self, counter: Int) -> [Reading<Count>] {
  @scenes.map(it => Reading<Count> { value: it.counts.get(counter) else 0, time: it.time })
}

pub spec fn Passage.values_of(self, formula: Formula) -> [Reading<F64>] {
  @scenes.map(it => Reading<F64> { value: formula.value(it.counts), time: it.time })
}

pub type Kind = firing | landing | interruption

// How many of its actions are of that kind, and have that name.
pub spec fn Passage.total(self, model: Blueprint, kind: Kind, name: Str) -> Int {
  @actions.count(action => is_called(model, action, kind, name))
}

pub spec fn is_called(model: Blueprint, action: Action, kind: Kind, name: Str) -> Bool {
  match action {
    :fire(event) =>
      kind == :firing and event < model.event_names.size and model.event_names.key_at(event) == name
    :perform(:land(landing)) =>
      kind == :landing and model.effects.get(landing.effect) is some(it) and it.name == name
    :perform(:interrupt(at)) =>
      kind == :interruption and model.fixtures.get(at) is some(it) and it.name == name
  }
}
