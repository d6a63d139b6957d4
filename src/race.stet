// Finds which of many clocks is due first, while their due times change.
//
// It's a tournament tree, so a change replays at most log2(n) matches. Each node is one integer:
// the bits of a time, with the lowest few replaced by the event's position. Times that aren't
// negative are in the same order as their bits, so a match is just `min`, unless the two are so
// close that the bits they kept are equal. Only then are the clocks looked at.

import hint
import ./clock { Clock }

type Key = u64

// The key of every clock that's stopped. It's after any time's, even infinity's.
const stopped: Key = u64.max_value()

// For n events, event e is at n + e. Each node from 1 to n - 1 holds the winner of the nodes at
// twice its position and the one after that. Node 0 isn't used.
pub type Race { nodes: List<Key>, event_mask: Key }

// The race has been told of every change to these clocks.
pub spec fn Race.follows(self, clocks: [Clock]) -> Bool {
  @nodes.size == 2 * clocks.size
    and @event_mask == mask_for(clocks.size)
    and (every event, clock in clocks {
      @nodes[clocks.size + event] == key_of(event, clock, @event_mask)
    })
    and every at in 1..clocks.size {
      @nodes[at] == winner(@nodes[2 * at], @nodes[2 * at + 1], @event_mask, clocks)
    }
}

// At first, all of the clocks are stopped.
pub fn Race.new(events: Size) -> Race {
  Race { nodes: List.filled(2 * events, stopped), event_mask: mask_for(events) }
}

fn mask_for(events: Size) -> Key { (Key(1) << max(events - 1, 0).bit_width()) - 1 }

inline fn key_of(event: Size, clock: Clock, mask: Key) -> Key {
  if clock.rate > 0.0 { (clock.due.time.abs().bits() & ~mask) | Key(event) } else { stopped }
}

// Returns the event that's due first, or none if no clock is running. A tie goes to the event that
// was declared first.
pub inline fn Race.leader(self) -> Size? {
  key = try @nodes.get(1)
  if key == stopped { none } else { Size(key & @event_mask) }
}

// Catches up with a change to one event's clock.
pub inline fn Race.update(edit self, event: Size, clocks: [Clock]) {
  key = key_of(event, clocks[event], @event_mask)
  var at = clocks.size + event, best = key
  @nodes[at] = best
  while at > 1 {
    best = winner(best, @nodes[at ^ 1], @event_mask, clocks)
    at >>= 1

    // No later match can change if another event still wins this one. The same key for this event
    // shows nothing, since its time may have changed in the bits that were left out.
    if @nodes[at] == best and best != key { return }
    @nodes[at] = best
  }
}

inline fn winner(a: Key, b: Key, mask: Key, clocks: [Clock]) -> Key {
  // Two keys are only equal if both are stopped, and then this wraps to the largest key.
  if (a ^ b) -% 1 >= mask { return min(a, b) }

  hint.cold_path()
  (first, second) = (min(a, b), max(a, b))
  if clocks[second & mask].due.is_before(clocks[first & mask].due) { second } else { first }
}
