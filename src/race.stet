// Finds which of many clocks is due first, while their due times change.
//
// A few clocks are just looked at in turn. For more there's a tournament tree, so a change replays
// at most log2(n) matches. Each node is one integer: the bits of a time, with the lowest few
// replaced by the event's position. Times that aren't negative are in the same order as their bits,
// so a match is just `min`, unless the two are so close that the bits they kept are equal. Only
// then are the clocks looked at.

import hint
import ./clock { Clock }
import ./instant { earlier, later }

// Up to this many events, the tree costs more to keep up than it saves.
const few = 8

type Key = u64

// The key of every clock that's stopped. It's after any time's, even infinity's.
const stopped: Key = u64.max_value()

// For n events, event e is at n + e. Each node from 1 to n - 1 holds the winner of the nodes at
// twice its position and the one after that. Node 0 isn't used, and with few events there are no
// nodes.
pub type Race { nodes: List<Key>, event_mask: Key }

// The race has been told of every change to these clocks.
pub spec fn Race.follows(self, clocks: [Clock]) -> Bool {
  if clocks.size <= few { return @nodes.size == 0 }
  @nodes.size == 2 * clocks.size
    and @event_mask == mask_for(clocks.size)
    and (every event, clock in clocks {
      @nodes[clocks.size + event] == key_of(event, clock, @event_mask)
    })
    and every at in 1..clocks.size {
      @nodes[at] == winner(@nodes[2 * at], @nodes[2 * at + 1], @event_mask, clocks)
    }
}

// At first, all of the clocks are stopped.
pub fn Race.new(events: Size) -> Race {
  Race {
    nodes: List.filled(if events <= few { 0 } else { 2 * events }, stopped),
    event_mask: mask_for(events),
  }
}

fn mask_for(events: Size) -> Key { (Key(1) << max(events - 1, 0).bit_width()) - 1 }

inline fn key_of(event: Size, clock: Clock, mask: Key) -> Key {
  if clock.rate > 0.0 { (clock.due.time.abs().bits() & ~mask) | Key(event) } else { stopped }
}

// Returns the event that's due first, or none if no clock is running. A tie goes to the event that
// was declared first.
pub inline fn Race.leader(self, clocks: [Clock]) -> Size? {
  if clocks.size > few { return @tree_leader() }

  var leader: Size? = none
  for event, clock in clocks {
    if clock.rate > 0.0 and (leader is not some(best) or clock.due.is_before(clocks[best].due)) {
      leader = event
    }
  }

  leader
}

inline fn Race.tree_leader(self) -> Size? {
  key = @nodes[1]
  if key == stopped { none } else { Size(key & @event_mask) }
}

// The earliest time that a clock is due. If that's before `rival`, `sole_leader` can say whose it
// is.
pub data Lead { time: F64, rival: F64 }

// For few events this takes no branch on the times, which would be hard to predict.
pub inline fn Race.lead(self, clocks: [Clock]) -> Lead {
  var time: F64 = F64.infinity(), rival: F64 = F64.infinity()
  if clocks.size <= few {
    for clock in clocks {
      rival = earlier(rival, later(time, clock.due.time))
      time = earlier(time, clock.due.time)
    }
  } else if @tree_leader() is some(event) {
    time = clocks[event].due.time
  }

  Lead { time, rival }
}

pub inline fn Race.sole_leader(self, clocks: [Clock], lead: Lead) -> Size {
  if clocks.size > few { return Size(@nodes[1] & @event_mask) }

  var event: Size = 0
  while clocks[event].due.time > lead.time { event += 1 }
  event
}

// Catches up with a change to one event's clock.
pub inline fn Race.update(edit self, event: Size, clocks: [Clock]) {
  if clocks.size <= few { return }

  key = key_of(event, clocks[event], @event_mask)
  var at = clocks.size + event, best = key
  @nodes[at] = best
  while at > 1 {
    best = winner(best, @nodes[at ^ 1], @event_mask, clocks)
    at >>= 1

    // No later match can change if another event still wins this one. The same key for this event
    // shows nothing, since its time may have changed in the bits that were left out.
    if @nodes[at] == best and best != key { return }
    @nodes[at] = best
  }
}

inline fn winner(a: Key, b: Key, mask: Key, clocks: [Clock]) -> Key {
  // Two keys are only equal if both are stopped, and then this wraps to the largest key.
  if (a ^ b) -% 1 >= mask { return min(a, b) }

  hint.cold_path()
  (first, second) = (min(a, b), max(a, b))
  if clocks[second & mask].due.is_before(clocks[first & mask].due) { second } else { first }
}
