// Finds which of many clocks is due first, while their due times change.
//
// It's a tournament tree in which each match is a heat of 16, so most changes end at the first one.
// Each node is one integer: the bits of a time, with the lowest few replaced by the event's
// position. Times that aren't negative are in the same order as their bits, so the smallest key
// wins, unless another is so close that the bits they kept are equal. Only then are the clocks
// looked at.

part proofs/race

import ./clock { Clock }

type Key = Int

// The key of every clock that's stopped. It's after any time's, even infinity's.
const stopped: Key = Int.max_value()

const width_bits = 4
const width = 1 << width_bits

// Nodes are numbered through the heats. The root is the last node of heat 0, and the nodes after it
// hold the winners of heats 2, 3 and so on, as it holds that of heat 1. Then come the events.
const root = width - 1

inline fn winner_of(heat: Size) -> Size { heat + root - 1 }

pub type Race {
  nodes: List<Key>,
  first_leaf: Size,
  event_mask: Key,

  // The clocks as they were when it last caught up with them.
  pub readonly seen: ProofOnly<List<Clock>>,
}
  claim @first_leaf >= root and @nodes.size == width * (@first_leaf - root + 1)
  claim @first_leaf + @seen.size <= @nodes.size and is_mask(@event_mask, @seen.size)
  claim every node in root..@nodes.size {
    belongs_at(@nodes[node], node, @seen, @first_leaf, @event_mask)
  }

// One event is due before the other, or they tie and it was declared first.
pub spec fn goes_before(clocks: [Clock], event: Int, other: Int) -> Bool {
  0 <= event < clocks.size
    and 0 <= other < clocks.size
    and (clocks[event].due.is_before(clocks[other].due)
      or (event < other and not clocks[other].due.is_before(clocks[event].due)))
}

// The event's clock is running, and none that's running goes before it.
pub spec fn is_leader(clocks: [Clock], event: Int) -> Bool {
  0 <= event < clocks.size and clocks[event].rate > 0.0 and every other in 0..clocks.size {
    not (clocks[other].rate > 0.0 and goes_before(clocks, other, event))
  }
}

// It's the first of the running events besides `leader`.
pub spec fn is_runner_up(clocks: [Clock], leader: Int, event: Int) -> Bool {
  0 <= event < clocks.size
    and event != leader
    and clocks[event].rate > 0.0
    and every other in 0..clocks.size {
      other == leader or not (clocks[other].rate > 0.0 and goes_before(clocks, other, event))
    }
}

pub spec fn differ_only_at(before: [Clock], after: [Clock], event: Int) -> Bool {
  before.size == after.size
    and every other in 0..after.size { other == event or identical(before[other], after[other]) }
}

// At first, all of the clocks are stopped.
pub fn Race.new(clocks: [Clock]) -> Race {
  proved require every clock in clocks { clock.rate == 0.0 }

  claim identical(result.seen, clocks)

  heats = heats_for(clocks.size)
  (first_leaf, event_mask) = (winner_of(heats), mask_for(clocks.size))

  Race {
    nodes: List.filled(width * heats, stopped),
    first_leaf,
    event_mask,
    seen: proof_only(clocks),
  }
}

// Each heat after heat 0 knocks out all but one of its nodes.
fn heats_for(events: Size) -> Size { 1 + max(events - 1, 0).ceil_div(width - 1) }

fn mask_for(events: Size) -> Key {
  claim if events <= 1 << 48 { is_mask(result, events) }

  (1 << max(events - 1, 0).bit_width()) - 1
}

inline fn entrants(nodes: [Key], heat: Size) -> [Key] { nodes[width * heat..][..width] }

inline fn key_of(event: Size, clock: Clock, mask: Key) -> Key {
  proved require is_mask(mask, event + 1)

  claim if clock.rate > 0.0 {
    0 <= result < stopped and result & mask == event and has_time(result, clock, mask)
  } else {
    result == stopped
  }

  if clock.rate > 0.0 { (time_bits(clock) & ~mask) | event } else { stopped }
}

inline fn time_bits(clock: Clock) -> Key {
  claim 0 <= result <= 0x7ff0_0000_0000_0000

  Int(clock.due.time.bits() & (u64.max_value() >> 1))
}

// Returns the event that's due first, or none if no clock is running. A tie goes to the event that
// was declared first.
pub inline fn Race.leader(self) -> Size? {
  claim if result is some(event) {
    is_leader(@seen, event)
  } else {
    every clock in @seen { not clock.rate > 0.0 }
  }

  key = @nodes[root]
  prove every event in 0..@seen.size { leads_to(@first_leaf + event, root) } by {
    leads_to_root(@first_leaf + event)
  }

  if key == stopped { none } else { Size(key & @event_mask) }
}

// Returns the event that would lead if the leader didn't. It lost one of the leader's heats.
pub fn Race.runner_up(self, leader: Size, clocks: [Clock]) -> Size? {
  proved require identical(@seen, clocks) and leader < clocks.size

  claim if result is some(event) {
    is_runner_up(clocks, leader, event)
  } else {
    every event, clock in clocks { event == leader or not clock.rate > 0.0 }
  }

  mask = @event_mask
  var node = @first_leaf + leader, best = stopped
  while node > root {
    invariant root <= node < @nodes.size and leads_to(@first_leaf + leader, node)
    invariant is_second_at(best, leader, node, clocks, @first_leaf, mask)

    spec so_far = best
    heat = node >> width_bits
    for other in width * heat..width * heat + width {
      invariant is_key(best, clocks, mask) and not beats(so_far, best, clocks, mask)
      invariant best == stopped or best & mask != leader
      invariant every done in width * heat..other {
        done == node or not beats(@nodes[done], best, clocks, mask)
      }

      proof one_way_up(@first_leaf + leader, node, other)
      if other != node and is_ahead(@nodes[other], best, clocks, mask) { best = @nodes[other] }
    }

    proof second_goes_up(best, so_far, leader, node, @nodes, clocks, @first_leaf, mask)
    proof leads_up(@first_leaf + leader, node)
    node = winner_of(heat)
  }

  prove every event in 0..clocks.size { leads_to(@first_leaf + event, root) } by {
    leads_to_root(@first_leaf + event)
  }

  if best == stopped { none } else { Size(best & mask) }
}

// Once this event has fired, returns one that will probably be due soon: the one that has taken
// its place among the 256 in the last two rounds.
pub inline fn Race.successor(self, event: Size) -> Size {
  var node = @first_leaf + event
  while node >= width * (2 + width) { node = winner_of(node >> width_bits) }
  if @nodes[node] == stopped { event } else { Size(@nodes[node] & @event_mask) }
}

pub inline fn Race.prefetch(self, event: Size) {
  first = (@first_leaf + event) & ~(width - 1)
  @nodes.prefetch(first)
  @nodes.prefetch(first + width / 2)
}

// Catches up with changes to any of the clocks.
pub inline fn Race.update_all(edit self, clocks: [Clock]) {
  proved require clocks.size == @seen.size

  claim identical(@seen, clocks)

  mask = @event_mask

  // The spare leaves stay stopped.
  prove every node in @first_leaf + clocks.size..@nodes.size {
    belongs_at(@nodes[node], node, clocks, @first_leaf, mask)
  }

  @seen = proof_only(clocks)
  for event, clock in clocks { @nodes[@first_leaf + event] = key_of(event, clock, mask) }

  for heat in reverse 1..@nodes.size / width {
    invariant every node in heat + root - 1..@nodes.size {
      belongs_at(@nodes[node], node, clocks, @first_leaf, mask)
    }

    key = winner(entrants(@nodes, heat), clocks, mask)
    proof winner_belongs(key, heat, @nodes, clocks, @first_leaf, mask)
    @nodes[winner_of(heat)] = key
  }
}

// Catches up with a change to one event's clock.
pub inline fn Race.update(edit self, event: Size, clocks: [Clock]) {
  proved require event < clocks.size and differ_only_at(@seen, clocks, event)

  claim identical(@seen, clocks)

  mask = @event_mask
  spec change = Change { before: @seen, after: clocks, event, first_leaf: @first_leaf, mask }
  @seen = proof_only(clocks)
  var node = @first_leaf + event, key = key_of(event, clocks[event], mask)

  // Only the nodes on the way up from this leaf can be out of date.
  prove every other in root..@nodes.size {
    if not leads_to(node, other) { change.belongs(@nodes[other], other) }
  }

  var was = replace(edit @nodes[node], key)
  while node > root {
    invariant @nodes[node] == key and change.belongs(key, node) and change.belonged(was, node)
    invariant every later in root..node { change.belonged(@nodes[later], later) }
    invariant every other in root..@nodes.size {
      leads_to(node, other) or change.belongs(@nodes[other], other)
    }

    spec below = node
    heat = node >> width_bits
    node = winner_of(heat)
    holder = @nodes[node]
    prove node == above(below)
    proof leads_up(change.leaf(), below)
    prove every other in node + 1..@nodes.size { change.belongs(@nodes[other], other) }
    if (key | mask) >= holder {
      // If another event still wins this heat, no later one can change either.
      if holder != was and ((holder | mask) < key or is_ahead(holder, key, clocks, mask)) {
        proof won_below(was, holder, below, change)
        proof holder_wins(key, holder, below, change)
        proof rest_stays(holder, node, @nodes, change)
        return
      }

      key = winner(entrants(@nodes, heat), clocks, mask)
      proof winner_belongs(key, heat, @nodes, clocks, @first_leaf, mask)
      if key == holder and (key & mask) != event {
        proof rest_stays(holder, node, @nodes, change)
        return
      }
    } else {
      proof newcomer_wins(key, holder, below, change)
    }

    was = holder
    @nodes[node] = key
  }
}

inline fn winner(heat: [Key], clocks: [Clock], mask: Key) -> Key {
  proved require heat.size == width and is_mask(mask, clocks.size)
  proved require every key in heat { is_key(key, clocks, mask) }

  claim is_winner(result, heat, clocks, mask)

  var smallest = stopped, contenders = 0
  for k in 0..width {
    invariant every j in 0..k { smallest <= heat[j] }
    invariant if k == 0 {
      smallest == stopped
    } else {
      any j in 0..k { smallest == heat[j] }
    }

    smallest = min(smallest, heat[k])
  }

  for k in 0..width {
    invariant every j in 0..k { contenders > 0 or heat[j] > (smallest | mask) }
    invariant every j in 0..k {
      every i in 0..j { contenders > 1 or max(heat[i], heat[j]) > (smallest | mask) }
    }

    contenders += Int(heat[k] <= (smallest | mask))
  }

  if contenders != 1 and smallest != stopped { return exact_winner(heat, clocks, mask) }
  prove every key in heat { not beats(key, smallest, clocks, mask) } by {
    plainly_beats(smallest, key, clocks, mask)
  }

  smallest
}

fn exact_winner(heat: [Key], clocks: [Clock], mask: Key) -> Key {
  proved require heat.size > 0 and every key in heat { is_key(key, clocks, mask) }

  claim is_winner(result, heat, clocks, mask)

  var best = stopped
  for k, key in heat {
    invariant every j in 0..k { not beats(heat[j], best, clocks, mask) }
    invariant if k == 0 {
      best == stopped
    } else {
      any j in 0..k { best == heat[j] }
    }

    if is_ahead(key, best, clocks, mask) { best = key }
  }

  best
}

inline fn is_ahead(key: Key, other: Key, clocks: [Clock], mask: Key) -> Bool {
  claim result == beats(key, other, clocks, mask)

  if key == stopped or other == stopped { return key != stopped }
  (a, b) = (clocks[key & mask].due, clocks[other & mask].due)
  a.is_before(b) or ((key & mask) < (other & mask) and not b.is_before(a))
}
