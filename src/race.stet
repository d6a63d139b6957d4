// Finds which of many events is due first, while their due times change.
//
// It's a tournament tree, so a change replays at most log2(n) matches. Unlike a heap it never moves
// an event, and so needs no index of where each one is.

import ./instant { Instant, end_of_time }

pub data Entry { due: Instant, event: Size }

// For n events, event e is at n + e. Each node from 1 to n - 1 holds the winner of the nodes at
// twice its position and the one after that. Node 0 isn't used.
pub type Race { nodes: List<Entry> }
  claim @nodes.size % 2 == 0
  claim every at in @size()..@nodes.size { @nodes[at].event == at - @size() }
  claim every at in 1..@size() { holds_winner(@nodes, at) }

spec fn holds_winner(nodes: [Entry], at: Int) -> Bool {
  0 <= at and 2 * at + 1 < nodes.size and nodes[at] == winner(nodes[2 * at], nodes[2 * at + 1])
}

// The number of events.
pub fn Race.size(self) -> Size { @nodes.size / 2 }

pub spec fn Race.due(self, event: Int) -> Instant {
  if 0 <= event < @size() { @nodes[@size() + event].due } else { end_of_time }
}

// At first, no event is ever due.
pub fn Race.new(events: Size) -> Race {
  claim result.size() == events
  claim every event in 0..events { result.due(event) == end_of_time }

  var nodes = List.filled(events, Entry { due: end_of_time, event: 0 })
  for event in 0..events { nodes.push(Entry { due: end_of_time, event }) }
  for at in reverse 1..events {
    invariant nodes.size == 2 * events
    invariant every leaf in events..2 * events {
      nodes[leaf].event == leaf - events and nodes[leaf].due == end_of_time
    }

    invariant every done in max(at, 1)..events { holds_winner(nodes, done) }

    nodes[at] = winner(nodes[2 * at], nodes[2 * at + 1])
  }

  Race { nodes }
}

// Returns the event that's due first, or none if there are no events.
pub fn Race.leader(self) -> Entry? {
  claim (result is none) == (@size() == 0)
  claim if result is some(first) { first.event < @size() and first.due == @due(first.event) }
  claim if result is some(first) {
    every event in 0..@size() { not @due(event).is_before(first.due) }
  }

  prove every at in 1..@nodes.size { not @nodes[at].due.is_before(@nodes[1].due) } by {
    root_is_earliest(self, at)
  }

  proof if @size() > 0 { comes_from_a_leaf(self, 1) }
  @nodes.get(1)
}

pub fn Race.set(edit self, event: Size, due: Instant) {
  require event < @size()

  claim @size() == (old self).size() and @due(event) == due
  claim every other in 0..@size() { other == event or @due(other) == (old self).due(other) }

  var at = @size() + event
  @nodes[at] = Entry { due, event }
  while at > 1 {
    invariant every node in 1..@nodes.size / 2 { node == at / 2 or holds_winner(@nodes, node) }
    invariant every leaf in @nodes.size / 2..@nodes.size {
      @nodes[leaf]
        == if leaf == @nodes.size / 2 + event { Entry { due, event } } else { (old @nodes)[leaf] }
    }

    at /= 2
    best = winner(@nodes[2 * at], @nodes[2 * at + 1])
    if best == @nodes[at] { return }  // Then no later match can turn out differently.
    @nodes[at] = best
  }
}

// A tie goes to the event that was declared first.
fn winner(a: Entry, b: Entry) -> Entry {
  if a.due.is_before(b.due) or (a.due == b.due and a.event < b.event) { a } else { b }
}

proof fn root_is_earliest(race: Race, at: Int) {
  require 1 <= at < race.nodes.size
  decreases at
  claim not race.nodes[at].due.is_before(race.nodes[1].due)

  if at > 1 { root_is_earliest(race, at / 2) }
}

proof fn comes_from_a_leaf(race: Race, at: Int) {
  require 1 <= at < race.nodes.size
  decreases race.nodes.size - at
  claim race.nodes[at].event < race.size() and race.nodes[at].due == race.due(race.nodes[at].event)

  if at < race.size() {
    comes_from_a_leaf(race, 2 * at)
    comes_from_a_leaf(race, 2 * at + 1)
  }
}
