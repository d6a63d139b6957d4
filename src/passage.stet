// The part of a run that one summary covers. Only proofs keep one.

import ./blueprint { Blueprint }
import ./counts { Count }
import ./formula { Formula }
import ./gauge { Figures, Level, Reading, describes }
import ./journal { Journal }
import ./method { Action }

// It begins after `first` of the run's turns. There's a scene for the opening, and one after each
// action.
pub spec data Passage { first: Int, actions: List<Action>, scenes: List<Scene> }
pub spec data Scene { counts: List<Count>, time: F64 }

pub spec fn Passage.last(self) -> Int { @first + @actions.size }

pub spec fn Passage.closing(self) -> Scene { @scenes.last() else Scene { counts: [], time: 0.0 } }

pub spec fn Passage.after(self, action: Action, scene: Scene) -> Passage {
  Passage { first: @first, actions: @actions + [action], scenes: @scenes + [scene] }
}

// It has just the journal's turns from `first` up to `last`, with their counts and times.
pub spec fn Passage.is_in(self, journal: Journal) -> Bool {
  0 <= @first
    and @last() <= journal.turns.size
    and @scenes.size == @actions.size + 1
    and @scenes[0].counts == journal.state(@first).counts
    and every i, action in @actions {
      turn = journal.turns[@first + i]
      identical(action, turn.action)
        and @scenes[i + 1].counts == turn.after.counts
        and identical(@scenes[i + 1].time, turn.after.now.time)
    }
}

pub spec fn Passage.counts_of(self, counter: Int) -> [Reading<Count>] {
  @scenes.map(it => Reading<Count> { value: it.counts.get(counter) else 0, time: it.time })
}

pub spec fn Passage.values_of(self, formula: Formula) -> [Reading<F64>] {
  @scenes.map(it => Reading<F64> { value: formula.value(it.counts), time: it.time })
}

pub type Kind = firing | landing | interruption

// How many of its actions are of that kind, and have that name.
pub spec fn Passage.total(self, model: Blueprint, kind: Kind, name: Str) -> Int {
  @actions.count(action => is_called(model, action, kind, name))
}

pub spec fn is_called(model: Blueprint, action: Action, kind: Kind, name: Str) -> Bool {
  match action {
    :fire(event) =>
      kind == :firing and event < model.event_names.size and model.event_names.key_at(event) == name
    :perform(:land(landing)) =>
      kind == :landing and model.effects.get(landing.effect) is some(it) and it.name == name
    :perform(:interrupt(at)) =>
      kind == :interruption and model.fixtures.get(at) is some(it) and it.name == name
  }
}

// The two cover the same turns of a run as this does, one after the other.
pub spec fn Passage.is_cut_into(self, early: Passage, late: Passage, journal: Journal) -> Bool {
  @is_in(journal)
    and early.is_in(journal)
    and late.is_in(journal)
    and @first == early.first
    and early.last() == late.first
    and late.last() == @last()
}

// Cutting a period in two changes neither its totals, nor its lowest and highest.
pub proof fn a_cut_changes_nothing(
  whole: Passage,
  early: Passage,
  late: Passage,
  journal: Journal,
) {
  require whole.is_cut_into(early, late, journal)

  spec model = journal.model

  claim every kind: Kind {
    every name: Text {
      whole.total(model, kind, name)
        == early.total(model, kind, name) + late.total(model, kind, name)
    }
  }

  claim every counter: Size {
    have_same_extremes(whole.counts_of(counter), early.counts_of(counter), late.counts_of(counter))
  } by {
    extremes_stay(whole.counts_of(counter), early.counts_of(counter), late.counts_of(counter))
  }

  claim every it: Formula {
    have_same_extremes(whole.values_of(it), early.values_of(it), late.values_of(it))
  } by {
    extremes_stay(whole.values_of(it), early.values_of(it), late.values_of(it))
  }

  prove identical(whole.actions, early.actions + late.actions)
  prove every i, it in early.scenes { it.counts == whole.scenes[i].counts }
  prove every i, it in late.scenes { it.counts == whole.scenes[early.actions.size + i].counts }
}

pub spec fn have_same_extremes<Value: Level>(
  whole: [Reading<Value>],
  early: [Reading<Value>],
  late: [Reading<Value>],
) -> Bool {
  opaque

  every all: Figures<Value> {
    every a: Figures<Value> {
      every b: Figures<Value> {
        if describes(all, whole) and describes(a, early) and describes(b, late) {
          all.lowest == (if a.lowest < b.lowest { a.lowest } else { b.lowest })
            and all.highest == (if a.highest > b.highest { a.highest } else { b.highest })
        }
      }
    }
  }
}

proof fn extremes_stay<Value: Level>(
  whole: [Reading<Value>],
  early: [Reading<Value>],
  late: [Reading<Value>],
) {
  require early.size > 0, late.size > 0, whole.size == early.size + late.size - 1
  require every i, it in early { identical(it.value, whole[i].value) }
  require every i, it in late { identical(it.value, whole[early.size - 1 + i].value) }

  claim have_same_extremes(whole, early, late)
}
