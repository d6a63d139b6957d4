// Why the race has the right leader: each node holds the first of all the events below it.

part of race

// The node that the winner of this one's heat goes to.
spec fn above(node: Int) -> Int { node / width + root - 1 }

// Whoever is at `from` gets to `node` by winning every heat on the way.
spec fn leads_to(from: Int, node: Int) -> Bool {
  decreases max(from, 0)
  claim if result { node <= from }

  from == node or (from > root and leads_to(above(from), node))
}

// The last node on the way from `from` to `node`.
spec fn entrance(from: Int, node: Int) -> Int {
  decreases max(from, 0)
  claim if from != node and leads_to(from, node) {
    result > root and above(result) == node and leads_to(from, result)
  }

  if from <= root or above(from) == node { from } else { entrance(above(from), node) }
}

proof fn leads_on(from: Int, middle: Int, node: Int) {
  decreases max(from, 0)
  claim if leads_to(from, middle) and node <= middle {
    leads_to(from, node) == leads_to(middle, node)
  }

  if from > root { leads_on(above(from), middle, node) }
}

proof fn leads_up(from: Int, node: Int) {
  claim if node > root and leads_to(from, node) { leads_to(from, above(node)) }
}

proof fn leads_to_root(from: Int) {
  require from >= root
  decreases from
  claim leads_to(from, root)

  if from > root { leads_to_root(above(from)) }
}

// The mask's bits hold any of the events, and leave a time's exponent alone.
spec fn is_mask(mask: Int, events: Int) -> Bool {
  0 <= mask < 1 << 50 and mask & (mask + 1) == 0 and events <= mask + 1
}

spec fn is_key(key: Int, clocks: [Clock], mask: Int) -> Bool {
  event = key & mask
  key == stopped
    or (0 <= key < stopped and 0 <= event < clocks.size and has_time(key, clocks[event], mask))
}

spec fn has_time(key: Int, clock: Clock, mask: Int) -> Bool {
  clock.rate > 0.0 and key | mask == time_bits(clock) | mask
}

// `key` is ahead of `other`, as `is_ahead` says.
spec fn beats(key: Int, other: Int, clocks: [Clock], mask: Int) -> Bool {
  key != stopped and (other == stopped or goes_before(clocks, key & mask, other & mask))
}

spec fn is_winner(key: Int, heat: [Int], clocks: [Clock], mask: Int) -> Bool {
  (any entrant in heat { entrant == key })
    and every entrant in heat { not beats(entrant, key, clocks, mask) }
}

// The key is that of the first running event of those that lead to the node.
spec fn belongs_at(key: Int, node: Int, clocks: [Clock], first_leaf: Int, mask: Int) -> Bool {
  opaque

  claim if result { is_key(key, clocks, mask) }

  is_key(key, clocks, mask)
    and (key == stopped or leads_to(first_leaf + (key & mask), node))
    and every event in 0..clocks.size {
      if clocks[event].rate > 0.0 and leads_to(first_leaf + event, node) {
        key != stopped and not goes_before(clocks, event, key & mask)
      }
    }
}

proof fn kept_bits_decide(key: Key, other: Key, bits: Key, other_bits: Key, mask: Key) {
  require 0 <= key <= stopped, 0 <= other <= stopped, 0 <= mask < 1 << 50, mask & (mask + 1) == 0
  require 0 <= bits <= stopped, 0 <= other_bits <= stopped
  require key | mask == bits | mask, other | mask == other_bits | mask, (key | mask) < other

  claim bits < other_bits by bits
}

// A key that's plainly the smaller is that of the earlier time.
proof fn plainly_earlier(key: Key, other: Key, clock: Clock, other_clock: Clock, mask: Key) {
  require 0 <= key <= stopped, 0 <= other <= stopped, is_mask(mask, 0), (key | mask) < other
  require has_time(key, clock, mask), has_time(other, other_clock, mask)

  claim clock.due.time < other_clock.due.time

  kept_bits_decide(key, other, time_bits(clock), time_bits(other_clock), mask)
}

proof fn plainly_beats(key: Key, other: Key, clocks: [Clock], mask: Key) {
  require is_mask(mask, clocks.size), is_key(key, clocks, mask), is_key(other, clocks, mask)

  claim if (key | mask) < other {
    beats(key, other, clocks, mask) and not beats(other, key, clocks, mask)
  }

  if (key | mask) < other and other != stopped {
    plainly_earlier(key, other, clocks[key & mask], clocks[other & mask], mask)
  }
}

proof fn one_key_each(key: Key, other: Key, mask: Key) {
  require 0 <= key <= stopped, 0 <= other <= stopped, 0 <= mask <= stopped

  claim if key & mask == other & mask and key | mask == other | mask { key == other } by bits
}

proof fn winner_belongs(
  key: Key,
  heat: Int,
  nodes: [Key],
  clocks: [Clock],
  first_leaf: Int,
  mask: Key,
) {
  require heat >= 1, width * heat + width <= nodes.size, heat + root - 1 < first_leaf
  require is_winner(key, nodes[width * heat..width * heat + width], clocks, mask)
  require every node in width * heat..width * heat + width {
    belongs_at(nodes[node], node, clocks, first_leaf, mask)
  }

  claim belongs_at(key, heat + root - 1, clocks, first_leaf, mask)

  top = heat + root - 1
  prove every node in width * heat..width * heat + width {
    if nodes[node] == key {
      is_key(key, clocks, mask) and (key == stopped or leads_to(first_leaf + (key & mask), top))
    }
  } by {
    leads_up(first_leaf + (key & mask), node)
  }

  prove every event in 0..clocks.size {
    if clocks[event].rate > 0.0 and leads_to(first_leaf + event, top) {
      key != stopped and not goes_before(clocks, event, key & mask)
    }
  } by {
    node = entrance(first_leaf + event, top)
    prove width * heat <= node < width * heat + width
    prove not beats(nodes[node], key, clocks, mask)
    unfold belongs_at(nodes[node], node, clocks, first_leaf, mask)
  }
}

// Of the running events that lead to the node, only `leader` may go before the key's.
spec fn is_second_at(
  key: Int,
  leader: Int,
  node: Int,
  clocks: [Clock],
  first_leaf: Int,
  mask: Int,
) -> Bool {
  is_key(key, clocks, mask)
    and (key == stopped or key & mask != leader)
    and every event in 0..clocks.size {
      if event != leader and clocks[event].rate > 0.0 and leads_to(first_leaf + event, node) {
        key != stopped and not goes_before(clocks, event, key & mask)
      }
    }
}

proof fn one_way_up(from: Int, node: Int, other: Int) {
  require node > root, other > root, above(node) == above(other), leads_to(from, node)

  claim other == node or not leads_to(from, other)
}

proof fn second_goes_up(
  key: Key,
  so_far: Key,
  leader: Int,
  node: Int,
  nodes: [Key],
  clocks: [Clock],
  first_leaf: Int,
  mask: Key,
) {
  spec first = node / width * width

  require node > root, first + width <= nodes.size, above(node) < first_leaf
  require is_second_at(so_far, leader, node, clocks, first_leaf, mask)
  require is_key(key, clocks, mask),
    key == stopped or key & mask != leader,
    not beats(so_far, key, clocks, mask)
  require every other in first..first + width {
    belongs_at(nodes[other], other, clocks, first_leaf, mask)
      and (other == node or not beats(nodes[other], key, clocks, mask))
  }

  claim is_second_at(key, leader, above(node), clocks, first_leaf, mask)

  prove every event in 0..clocks.size {
    if event != leader and clocks[event].rate > 0.0 and leads_to(first_leaf + event, above(node)) {
      key != stopped and not goes_before(clocks, event, key & mask)
    }
  } by {
    other = entrance(first_leaf + event, above(node))
    unfold belongs_at(nodes[other], other, clocks, first_leaf, mask)
  }
}

// A key that's plainly ahead of a heat's last winner is its new winner.
proof fn newcomer_wins(key: Key, holder: Key, node: Int, change: Change) {
  require node > root, leads_to(change.leaf(), node), (key | change.mask) < holder
  require change.belongs(key, node), change.belonged(holder, above(node))

  claim change.belongs(key, above(node))

  Change { before, after, first_leaf, mask, .. } = change
  prove key <= key | mask
  leads_up(first_leaf + (key & mask), node)
  if holder != stopped {
    plainly_earlier(key, holder, after[key & mask], before[holder & mask], mask)
  }
}

// The event can only have won a heat if it had won the one before.
proof fn won_below(was: Key, holder: Key, node: Int, change: Change) {
  require node > root, leads_to(change.leaf(), node)
  require change.belonged(was, node), change.belonged(holder, above(node))

  claim if holder != stopped and holder & change.mask == change.event { holder == was }

  Change { before, first_leaf, mask, .. } = change
  leads_up(first_leaf + (was & mask), node)
  one_key_each(was, holder, mask)
}

// Another event keeps its heat if it beats the newcomer.
proof fn holder_wins(key: Key, holder: Key, node: Int, change: Change) {
  require node > root, leads_to(change.leaf(), node)
  require change.belongs(key, node), change.belonged(holder, above(node))
  require holder == stopped or holder & change.mask != change.event
  require (holder | change.mask) < key or beats(holder, key, change.after, change.mask)

  claim change.belongs(holder, above(node))

  Change { before, after, first_leaf, mask, .. } = change
  unfold belongs_at(key, node, after, first_leaf, mask)
  unfold belongs_at(holder, above(node), before, first_leaf, mask)
  plainly_beats(holder, key, after, mask)
  unfold belongs_at(holder, above(node), after, first_leaf, mask)
}

// If another event still holds a node, each node after it keeps its key.
proof fn rest_stays(holder: Key, node: Int, nodes: [Key], change: Change) {
  require root <= node <= nodes.size, leads_to(change.leaf(), node)
  require change.belonged(holder, node), change.belongs(holder, node)
  require holder == stopped or holder & change.mask != change.event
  require every later in root..node { change.belonged(nodes[later], later) }

  claim every later in root..node { change.belongs(nodes[later], later) } by {
    if leads_to(change.leaf(), later) {
      leads_on(change.leaf(), node, later)
      later_stays(holder, node, nodes[later], later, change)
    }
  }
}

proof fn later_stays(holder: Key, node: Int, key: Key, later: Int, change: Change) {
  require leads_to(change.leaf(), node), leads_to(node, later), change.belonged(key, later)
  require change.belonged(holder, node), change.belongs(holder, node)
  require holder == stopped or holder & change.mask != change.event

  claim change.belongs(key, later)

  Change { before, after, event, first_leaf, mask } = change
  unfold belongs_at(holder, node, before, first_leaf, mask)
  unfold belongs_at(holder, node, after, first_leaf, mask)
  unfold belongs_at(key, later, before, first_leaf, mask)
  leads_on(first_leaf + (holder & mask), node, later)
  prove key == stopped or key & mask != event
  unfold belongs_at(key, later, after, first_leaf, mask)
}

// What `update` has to catch up with.
spec type Change { before: List<Clock>, after: List<Clock>, event: Int, first_leaf: Int, mask: Int }
  claim 0 <= @event < @after.size and is_mask(@mask, @after.size)
  claim differ_only_at(@before, @after, @event)

spec fn Change.leaf(self) -> Int { @first_leaf + @event }

spec fn Change.belonged(self, key: Int, node: Int) -> Bool {
  belongs_at(key, node, @before, @first_leaf, @mask)
}

spec fn Change.belongs(self, key: Int, node: Int) -> Bool {
  belongs_at(key, node, @after, @first_leaf, @mask)
}
