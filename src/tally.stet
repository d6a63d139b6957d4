// How often each name has come up in a period, among its firings, landings and interruptions.

import ./blueprint { Blueprint }
import ./counts { Count }
import ./method { Action }
import ./named { Named, SparseCounts, Store }
import ./passage { Kind, Passage, Scene }

pub type Tally {
  pub readonly firings: Named<List<Count>>,
  pub readonly landings: Named<List<Count>>,

  // An interruption happens just once, so a model may have far more of their names than any period
  // sees. The other two can recur in every period, so they have the quicker store.
  pub readonly interruptions: Named<SparseCounts>,
}

// Its totals are those of the passage.
pub spec fn Tally.is_of(self, passage: Passage, model: Blueprint) -> Bool {
  are_totals(@firings, model.event_names, :firing, model, passage)
    and are_totals(@landings, model.effect_names, :landing, model, passage)
    and are_totals(@interruptions, model.fixture_names, :interruption, model, passage)
}

spec fn are_totals<Totals: Store of Count>(
  totals: Named<Totals>,
  names: Frozen<Set<Text>>,
  kind: Kind,
  model: Blueprint,
  passage: Passage,
) -> Bool {
  totals.is_for(names) and every at in 0..names.size {
    totals.values.value_at(at) is some(total)
      and total == passage.total(model, kind, names.key_at(at))
  }
}

pub fn Tally.new(model: Blueprint) -> Tally {
  Tally {
    firings: Named.new(model.event_names, List<Count>.filled(model.event_names.size, 0)),
    landings: Named.new(model.effect_names, List<Count>.filled(model.effect_names.size, 0)),
    interruptions: Named.new(model.fixture_names, SparseCounts {}),
  }
}

// Counts the action that takes the passage on to its next scene.
pub fn Tally.note(
  edit self,
  model: Blueprint,
  action: Action,
  _passage: ProofOnly<Passage>,
  _scene: ProofOnly<Scene>,
) {
  proved require @is_of(_passage, model)

  claim @is_of(_passage.after(action, _scene), model)

  proof names_differ(model.event_names.value)
  match action {
    :fire(event) => @firings.add_one(event)
    :perform(:land(landing)) => {
      name = model.effects[landing.effect].name
      @landings.add_one(@landings.position(name))
    }
    :perform(:interrupt(fixture)) => {
      name = model.fixtures[fixture].name
      @interruptions.add_one(@interruptions.position(name))
    }
  }
}

proof fn names_differ(names: Set<Text>) {
  claim every j in 0..names.size {
    every i in 0..names.size { i == j or names.key_at(i) != names.key_at(j) }
  }
}
