// A run's counts at one time, in the user's terms.

import ./blueprint { Blueprint }
import ./counts { Count }
import ./journal { Journal }
import ./method { State }

// The state after everything that's due at or before a time.
pub type Snapshot {
  pub readonly time: F64,

  // In the order that the counters were added.
  pub readonly counts: List<Count>,

  // Whether nothing will ever happen again.
  pub readonly is_finished: Bool,
  names: Frozen<Set<Text>>,
}

pub Snapshot is Equal {
  // The order of the names says which count is whose, and a Set's own == ignores it.
  fn equals(self, other: Self) -> Bool {
    @time == other.time
      and @counts == other.counts
      and @is_finished == other.is_finished
      and @names.all(name => @count(name) == other.count(name))
  }
}

internal inline fn Snapshot.new(
  time: F64,
  take counts: List<Count>,
  is_finished: Bool,
  take names: Frozen<Set<Text>>,
) -> Snapshot {
  Snapshot { time, counts, is_finished, names }
}

// Returns none if no counter has that name.
pub fn Snapshot.count(self, counter: Str) -> Count? {
  claim is_count_of(counter, result, @names.value, @counts)

  @counts[try @names.position(counter)]
}

pub spec fn is_count_of(name: Str, count: Count?, names: Set<Text>, counts: [Count]) -> Bool {
  (count is not none) == names.has(name)
    and every at in 0..names.size { names.key_at(at) != name or count == counts.get(at) }
}

pub spec fn are_at(snapshots: [Snapshot], times: [F64]) -> Bool {
  snapshots.size == times.size and every i, it in snapshots { identical(it.time, times[i]) }
}

pub spec fn are_from(snapshots: [Snapshot], journal: Journal) -> Bool {
  every it in snapshots { is_from(it, journal) }
}

// It shows a state of the run that was reached by its time, and in which nothing more was due by
// then.
spec fn is_from(snapshot: Snapshot, journal: Journal) -> Bool {
  opaque

  any n in 0..=journal.turns.size { shows(snapshot, journal.model, journal.state(n)) }
}

pub spec fn shows(snapshot: Snapshot, model: Blueprint, state: State) -> Bool {
  state.now.time <= snapshot.time
    and not state.has_due_by(snapshot.time)
    and snapshot.counts == state.counts
    and snapshot.is_finished == state.is_finished(model)
    and identical(snapshot.names, model.counter_names)
}

// A snapshot stays true as its run goes on.
pub proof fn stay_true(snapshots: [Snapshot], before: Journal, after: Journal) {
  about are_from(snapshots, before), are_from(snapshots, after)

  require are_from(snapshots, before), after.extends(before)

  claim are_from(snapshots, after)
}
