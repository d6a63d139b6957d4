// A small model, laid out in arrays of a fixed size, so that a step follows no pointers and runs
// hardly any loops.

import ./blueprint { Blueprint, Counter, Effect, Fixture, Rule, Span }
import ./counts { Count, Exchange, Term, adjusts }
import ./formula { Factor, Formula }
import ./readers { Readers }

// The most events that fit, and the most delayed effects.
pub const max_events = 8

// There's a slot for each counter, and a spare one at the end.
pub const slots = 16
pub const max_counters = slots - 1
type Slot = u8 where it < slots

// k * min(a, b), for a formula that has that form.
pub data Servers { k: Factor, a: Slot, b: Slot }

// A bit for each counter that has changed, and for each event that watches one of those.
pub data Reach { counters: u32 = 0, events: u32 = 0 }

// What an exchange adds to up to four counts. A change that isn't needed adds 0 to the spare slot.
pub type Shift {
  counters: [Slot; 4] = [slots - 1; 4],
  changes: [Int; 4] = [0; 4],
  pub readonly reach: Reach = Reach {},
}
  claim is_packed(@counters, @changes)

// The changes that are needed come first, and are to different counters.
spec fn is_packed(counters: [Slot; 4], changes: [Int; 4]) -> Bool {
  every k in 0..4 {
    (changes[k] == 0) == (counters[k] == max_counters)
      and every j in 0..k { counters[j] < counters[k] or changes[k] == 0 }
  }
}

// What it adds to the count in a slot.
pub spec fn Shift.change(self, slot: Int) -> Int { change_at(@counters, @changes, slot) }

spec fn change_at(counters: [Slot; 4], changes: [Int; 4], slot: Int) -> Int {
  if counters[0] == slot { return changes[0] }
  if counters[1] == slot { return changes[1] }
  if counters[2] == slot { return changes[2] }
  if counters[3] == slot { changes[3] } else { 0 }
}

pub data Miniature {
  laws: [Servers?; max_events] = [none; max_events],
  firings: [Shift; max_events] = [Shift {}; max_events],
  landings: [Shift; max_events] = [Shift {}; max_events],

  // For each event, a bit for each of its delayed effects.
  effects: [u32; max_events] = [0; max_events],
  delays: [F64; max_events] = [0.0; max_events],

  // Whether each delayed effect consumes anything.
  consumes: [Bool; max_events] = [false; max_events],

  // For each counter, a bit for each event that watches it.
  watchers: [u32; slots] = [0; slots],
}

pub spec fn Miniature.stands_for(
  self,
  counters: [Counter],
  watchers: Readers,
  rules: [Rule],
  formulas: [Formula],
  effects: [Effect],
) -> Bool {
  counters.size <= max_counters
    and max(rules.size, effects.size) <= max_events
    and has_watchers(@watchers, watchers)
    and (every event, law in @laws { law is not some(it) or it.stands_for(formulas, event) })
    and (every event, rule in rules {
      @firings[event].stands_for(rule.exchange, @watchers)
        and are_bits_of(@effects[event], rule.effects)
    })
    and every at, effect in effects {
      @landings[at].stands_for(effect.exchange, @watchers)
        and identical(@delays[at], effect.delay)
        and (@consumes[at] or effect.exchange.consumes_nothing())
    }
}

spec fn has_watchers(bits: [u32; slots], watchers: Readers) -> Bool {
  every at in 0..slots {
    every event: Size { not watchers.has(at, event) or has_bit32(bits[at], event) }
  }
}

spec fn Servers.stands_for(self, formulas: [Formula], event: Int) -> Bool {
  formulas.get(event) is some(:servers(k, a, b)) and identical(k, @k) and a == @a and b == @b
}

pub spec fn are_bits_of(bits: u32, span: Span) -> Bool {
  opaque

  every k in 0..32 { has_bit32(bits, k) == (span.start <= k < span.end) }
}

// It makes the exchange's changes and no others, and reaches each event that watches one.
pub spec fn Shift.stands_for(self, exchange: Exchange, watchers: [u32; slots]) -> Bool {
  opaque

  (every term in exchange.terms { @change(term.counter) == term.produced - term.consumed })
    and every slot in 0..slots {
      @change(slot) == 0
        or (@reach.covers(watchers[slot]) and any term in exchange.terms { term.counter == slot })
    }
}

pub spec fn Reach.covers(self, events: u32) -> Bool { @events & events == events }

// Returns none if the model doesn't fit.
pub fn of(model: Blueprint) -> Miniature? {
  claim if result is some(small) {
    small.stands_for(model.counters, model.watchers, model.rules, model.formulas, model.effects)
  }

  if model.counters.size > max_counters or max(model.rules.size, model.effects.size) > max_events {
    return none
  }

  var small = Miniature {}
  for counter in 0..slots {
    small.watchers[counter] = bits_of_events(model.watchers.of(counter))
  }

  for event, rule in model.rules {
    invariant every at in 0..event {
      small.firings[at].stands_for(model.rules[at].exchange, small.watchers)
        and are_bits_of(small.effects[at], model.rules[at].effects)
    }

    if model.formulas[event] is :servers(k, a, b) {
      small.laws[event] = Servers { k, a: Slot(a), b: Slot(b) }
    }

    small.firings[event] = try small.shift(rule.exchange)
    small.effects[event] = bits_of_span(rule.effects)
  }

  for at, effect in model.effects {
    invariant every done in 0..at {
      small.landings[done].stands_for(model.effects[done].exchange, small.watchers)
        and identical(small.delays[done], model.effects[done].delay)
        and (small.consumes[done] or model.effects[done].exchange.consumes_nothing())
    }

    small.landings[at] = try small.shift(effect.exchange)
    small.delays[at] = effect.delay
    small.consumes[at] = effect.exchange.terms.any(it => it.consumed > 0)
  }

  small
}

fn bits_of_events(events: [Size]) -> u32 {
  claim every event in events { has_bit32(result, event) }

  var bits: u32 = 0
  for event in events { bits = with_bit(bits, event) }

  bits
}

fn bits_of_span(span: Span) -> u32 {
  claim are_bits_of(result, span)

  var bits: u32 = 0
  for at in span.start..span.end { bits = with_bit(bits, at) }

  bits
}

fn with_bit(bits: u32, position: Size) -> u32 {
  require position < 32

  claim every k in 0..32 {
    has_bit32(result, k) == (has_bit32(bits, k) or k == position)
  }

  bits | (u32(1) << position)
}

fn Miniature.shift(self, exchange: Exchange) -> Shift? {
  proved require exchange.is_within(max_counters)

  claim if result is some(shift) { shift.stands_for(exchange, @watchers) }

  var counters: [Slot; 4] = [max_counters; 4], changes = [0; 4], reach = Reach {}, size = 0
  for at, term in exchange.terms {
    invariant every k in 0..4 { (changes[k] != 0) == (k < size) }
    invariant every k in 0..size {
      reach.covers(@watchers[counters[k]])
        and at > 0
        and counters[k] <= exchange.terms[at - 1].counter
        and any done in exchange.terms { done.counter == counters[k] }
    }

    invariant every done in exchange.terms[..at] {
      change_at(counters, changes, done.counter) == done.produced - done.consumed
    }

    if term.produced == term.consumed { continue }
    if size == changes.size { return none }
    counters[size] = Slot(term.counter)
    changes[size] = term.produced - term.consumed
    @extend(edit reach, term.counter)
    size += 1
  }

  Shift { counters, changes, reach }
}

inline fn Miniature.extend(self, edit reach: Reach, changed: Size) {
  require changed < slots

  claim reach.covers(@watchers[changed])
  claim every events: u32 {
    if (old reach).covers(events) { reach.covers(events) }
  }

  reach.counters |= u32(1) << changed
  reach.events |= @watchers[changed]
}

pub spec fn Shift.leads(self, before: [Count; slots], after: [Count; slots]) -> Bool {
  every slot in 0..slots { after[slot] == before[slot] + @change(slot) }
}

// Returns false, and changes nothing, if a count would overflow.
pub inline fn Shift.apply(self, edit counts: [Count; slots]) -> Bool {
  claim if result { @leads(old counts, counts) } else { counts == old counts }

  first = counts[@counters[0]].checked_add(@changes[0]) else return false
  second = counts[@counters[1]].checked_add(@changes[1]) else return false
  if @changes[2] != 0 {
    third = counts[@counters[2]].checked_add(@changes[2]) else return false
    counts[@counters[3]] = counts[@counters[3]].checked_add(@changes[3]) else return false
    counts[@counters[2]] = third
  }

  counts[@counters[0]] = first
  counts[@counters[1]] = second
  true
}

pub fn Shift.undo(self, edit counts: [Count; slots]) {
  claim @leads(counts, old counts)

  for k in 0..@changes.size { counts[@counters[k]] -= @changes[k] }
}

// Returns false, and changes nothing, if an input is short or a count would overflow.
pub inline fn Miniature.land(
  self,
  model: Blueprint,
  effect: Size,
  edit counts: [Count; slots],
) -> Bool {
  proved require identical(model.miniature, some(self)) and effect < model.effects.size

  claim if result {
    model.effects[effect].exchange.is_covered_by(old counts)
      and @landings[effect].leads(old counts, counts)
  } else {
    counts == old counts
  }

  // A shift only has net changes, which don't say how much is needed.
  if @consumes[effect] and not model.effects[effect].exchange.has_inputs(counts) { return false }
  @landings[effect].apply(edit counts)
}

// The reach has each event that watches a count which has changed.
pub spec fn Miniature.reaches(
  self,
  reach: Reach,
  before: [Count; slots],
  after: [Count; slots],
) -> Bool {
  every slot in 0..slots { before[slot] == after[slot] or reach.covers(@watchers[slot]) }
}

// Returns none, and changes nothing, if a count would overflow.
pub inline fn Miniature.interrupt(self, fixture: Fixture, edit counts: [Count; slots]) -> Reach? {
  claim if result is some(reach) {
    adjusts(fixture.adjustments, old counts, counts) and @reaches(reach, old counts, counts)
  } else {
    counts == old counts
  }

  for it in fixture.adjustments {
    if it.kind is :add and counts[it.counter].checked_add(it.amount) is none { return none }
  }

  var reach = Reach {}
  for at, it in fixture.adjustments {
    invariant adjusts(fixture.adjustments[..at], old counts, counts)

    Term { counter, consumed, produced } = it.term(counts[it.counter])
    counts[counter] += produced - consumed
    if produced != consumed { @extend(edit reach, counter) }
  }

  reach
}
