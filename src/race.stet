// Finds which of many clocks is due first, while their due times change.
//
// It's a tournament tree in which each match is a heat of 16, so most changes end at the first one.
// Each node is one integer: the bits of a time, with the lowest few replaced by the event's
// position. Times that aren't negative are in the same order as their bits, so the smallest key
// wins, unless another is so close that the bits they kept are equal. Only then are the clocks
// looked at.

import ./clock { Clock }

type Key = Int

// The key of every clock that's stopped. It's after any time's, even infinity's.
const stopped: Key = Int.max_value()

const width_bits = 4
const width = 1 << width_bits

// Nodes are numbered through the heats. The root is the last node of heat 0, and the nodes after it
// hold the winners of heats 2, 3 and so on, as it holds that of heat 1. Then come the events.
const root = width - 1

inline fn winner_of(heat: Size) -> Size { heat + root - 1 }

pub type Race { nodes: List<Key>, first_leaf: Size, event_mask: Key }

// The race has been told of every change to these clocks.
pub spec fn Race.follows(self, clocks: [Clock]) -> Bool {
  @nodes.size == width * heats_for(clocks.size)
    and @first_leaf == winner_of(@nodes.size / width)
    and @event_mask == mask_for(clocks.size)
    and (every node in @first_leaf..@nodes.size {
      event = node - @first_leaf
      @nodes[node]
        == if event < clocks.size { key_of(event, clocks[event], @event_mask) } else { stopped }
    })
    and every heat in 1..@nodes.size / width {
      @nodes[winner_of(heat)] == exact_winner(@heat(heat), clocks, @event_mask)
    }
}

// At first, all of the clocks are stopped.
pub fn Race.new(events: Size) -> Race {
  heats = heats_for(events)
  Race {
    nodes: List.filled(width * heats, stopped),
    first_leaf: winner_of(heats),
    event_mask: mask_for(events),
  }
}

// Each heat after heat 0 knocks out all but one of its nodes.
fn heats_for(events: Size) -> Size { 1 + max(events - 1, 0).ceil_div(width - 1) }

fn mask_for(events: Size) -> Key { (1 << max(events - 1, 0).bit_width()) - 1 }

inline fn Race.heat(self, heat: Size) -> [Key] { @nodes[width * heat..][..width] }

inline fn key_of(event: Size, clock: Clock, mask: Key) -> Key {
  if clock.rate > 0.0 {
    (Int(clock.due.time.bits() & (u64.max_value() >> 1)) & ~mask) | event
  } else {
    stopped
  }
}

// Returns the event that's due first, or none if no clock is running. A tie goes to the event that
// was declared first.
pub inline fn Race.leader(self) -> Size? {
  key = @nodes[root]
  if key == stopped { none } else { Size(key & @event_mask) }
}

// Once this event has fired, returns one that will probably be due soon: the one that has taken
// its place among the 256 in the last two rounds.
pub inline fn Race.successor(self, event: Size) -> Size {
  var node = @first_leaf + event
  while node >= width * (2 + width) { node = winner_of(node >> width_bits) }
  if @nodes[node] == stopped { event } else { Size(@nodes[node] & @event_mask) }
}

pub inline fn Race.prefetch(self, event: Size) {
  first = (@first_leaf + event) & ~(width - 1)
  @nodes.prefetch(first)
  @nodes.prefetch(first + width / 2)
}

// Catches up with changes to any of the clocks.
pub inline fn Race.update_all(edit self, clocks: [Clock]) {
  for event, clock in clocks {
    @nodes[@first_leaf + event] = key_of(event, clock, @event_mask)
  }

  for heat in reverse 1..@nodes.size / width {
    @nodes[winner_of(heat)] = winner(@heat(heat), clocks, @event_mask)
  }
}

// Catches up with a change to one event's clock.
pub inline fn Race.update(edit self, event: Size, clocks: [Clock]) {
  mask = @event_mask
  var node = @first_leaf + event, key = key_of(event, clocks[event], mask)
  var was = replace(edit @nodes[node], key)
  while node > root {
    heat = node >> width_bits
    node = winner_of(heat)
    holder = @nodes[node]
    if (key | mask) >= holder {
      // If another event still wins this heat, no later one can change either.
      if holder != was and ((holder | mask) < key or is_ahead(holder, key, clocks, mask)) { return }
      key = winner(@heat(heat), clocks, mask)
      if key == holder and (key & mask) != event { return }
    }

    was = holder
    @nodes[node] = key
  }
}

inline fn winner(heat: [Key], clocks: [Clock], mask: Key) -> Key {
  var smallest = stopped, contenders = 0
  for k in 0..width { smallest = min(smallest, heat[k]) }
  for k in 0..width { contenders += Int(heat[k] <= (smallest | mask)) }
  if contenders == 1 or smallest == stopped { smallest } else { exact_winner(heat, clocks, mask) }
}

fn exact_winner(heat: [Key], clocks: [Clock], mask: Key) -> Key {
  var best = stopped
  for key in heat {
    if is_ahead(key, best, clocks, mask) { best = key }
  }

  best
}

inline fn is_ahead(key: Key, other: Key, clocks: [Clock], mask: Key) -> Bool {
  if key == stopped or other == stopped { return key != stopped }
  (a, b) = (clocks[key & mask].due, clocks[other & mask].due)
  a.is_before(b) or ((key & mask) < (other & mask) and not b.is_before(a))
}
