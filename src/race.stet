// Finds which of many events is due first, while their due times change.
//
// It's a tournament tree, so a change replays at most log2(n) matches. Unlike a heap it never moves
// an event, and so needs no index of where each one is.

import ./instant { Instant, end_of_time }

pub data Entry { due: Instant, event: Size }

// For n events, event e is at n + e. Each node from 1 to n - 1 holds the winner of the nodes at
// twice its position and the one after that. Node 0 isn't used.
pub type Race { nodes: List<Entry> }

// At first, no event is ever due.
pub fn Race.new(events: Size) -> Race {
  var nodes = List.filled(events, Entry { due: end_of_time, event: 0 })
  for event in 0..events { nodes.push(Entry { due: end_of_time, event }) }
  for at in reverse 1..events { nodes[at] = winner(nodes[2 * at], nodes[2 * at + 1]) }
  Race { nodes }
}

// Returns the event that's due first, or none if there are no events.
pub fn Race.leader(self) -> Entry? { @nodes.get(1) }

pub fn Race.set(edit self, event: Size, due: Instant) {
  var at = @nodes.size / 2 + event
  @nodes[at] = Entry { due, event }
  while at > 1 {
    at /= 2
    best = winner(@nodes[2 * at], @nodes[2 * at + 1])
    if best == @nodes[at] { return }  // Then no later match can turn out differently.
    @nodes[at] = best
  }
}

// A tie goes to the event that was declared first.
fn winner(a: Entry, b: Entry) -> Entry {
  if a.due.is_before(b.due) or (a.due == b.due and a.event < b.event) { a } else { b }
}
