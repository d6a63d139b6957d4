// A small model, laid out in arrays of a fixed size, so that a step follows no pointers and runs
// hardly any loops.

import ./blueprint { Blueprint, Fixture }
import ./counts { Count, Exchange, Term }
import ./formula { Factor }

// The most events that fit, and the most delayed effects.
pub const max_events = 8

// There's a slot for each counter, and a spare one at the end.
pub const slots = 16
pub const max_counters = slots - 1
type Slot = u8 where it < slots

// k * min(a, b), for a formula that has that form.
pub data Servers { k: Factor, a: Slot, b: Slot }

// A bit for each counter that has changed, and for each event that watches one of those.
pub data Reach { counters: u32 = 0, events: u32 = 0 }

// What an exchange adds to up to four counts. A change that isn't needed adds 0 to the spare slot.
pub type Shift {
  counters: [Slot; 4] = [slots - 1; 4],
  changes: [Int; 4] = [0; 4],
  pub readonly reach: Reach = Reach {},
}

pub data Miniature {
  laws: [Servers?; max_events] = [none; max_events],
  firings: [Shift; max_events] = [Shift {}; max_events],
  landings: [Shift; max_events] = [Shift {}; max_events],

  // For each event, a bit for each of its delayed effects.
  effects: [u32; max_events] = [0; max_events],
  delays: [F64; max_events] = [0.0; max_events],

  // For each counter, a bit for each event that watches it.
  watchers: [u32; slots] = [0; slots],
}

// Returns none if the model doesn't fit.
pub fn of(model: Blueprint) -> Miniature? {
  if model.counters.size > max_counters or max(model.rules.size, model.effects.size) > max_events {
    return none
  }

  var small = Miniature {}
  for at, counter in model.counters {
    for event in counter.watchers { small.watchers[at] |= u32(1) << event }
  }

  for event, rule in model.rules {
    if model.formulas[event] is :servers(k, a, b) {
      small.laws[event] = Servers { k, a: Slot(a), b: Slot(b) }
    }

    small.firings[event] = try small.shift(rule.exchange)
    for effect in rule.effects.start..rule.effects.end { small.effects[event] |= u32(1) << effect }
  }

  for at, effect in model.effects {
    small.landings[at] = try small.shift(effect.exchange)
    small.delays[at] = effect.delay
  }

  small
}

fn Miniature.shift(self, exchange: Exchange) -> Shift? {
  var shift = Shift {}, size = 0
  for term in exchange.terms {
    if term.produced == term.consumed { continue }
    if size == shift.changes.size { return none }
    shift.counters[size] = Slot(term.counter)
    shift.changes[size] = term.produced - term.consumed
    @extend(edit shift.reach, term.counter)
    size += 1
  }

  shift
}

inline fn Miniature.extend(self, edit reach: Reach, changed: Size) {
  reach.counters |= u32(1) << changed
  reach.events |= @watchers[changed]
}

// Returns false, and changes nothing, if a count would overflow.
pub inline fn Shift.apply(self, edit counts: [Count; slots]) -> Bool {
  first = counts[@counters[0]].checked_add(@changes[0]) else return false
  second = counts[@counters[1]].checked_add(@changes[1]) else return false
  if @changes[2] != 0 {
    third = counts[@counters[2]].checked_add(@changes[2]) else return false
    counts[@counters[3]] = counts[@counters[3]].checked_add(@changes[3]) else return false
    counts[@counters[2]] = third
  }

  counts[@counters[0]] = first
  counts[@counters[1]] = second
  true
}

pub fn Shift.undo(self, edit counts: [Count; slots]) {
  for k in 0..@changes.size { counts[@counters[k]] -= @changes[k] }
}

// Returns none, and changes nothing, if a count would overflow.
pub inline fn Miniature.interrupt(self, fixture: Fixture, edit counts: [Count; slots]) -> Reach? {
  for it in fixture.adjustments {
    if it.kind is :add and counts[it.counter].checked_add(it.amount) is none { return none }
  }

  var reach = Reach {}
  for it in fixture.adjustments {
    Term { counter, consumed, produced } = it.term(counts[it.counter])
    counts[counter] += produced - consumed
    if produced != consumed { @extend(edit reach, counter) }
  }

  reach
}
