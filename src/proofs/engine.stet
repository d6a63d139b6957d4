// Why a step can leave most clocks alone, and a sprint can use a Miniature.

part of engine

// After an exchange, each clock that isn't listed is still at its formula's rate.
proof fn others_stay(
  model: Blueprint,
  before: State,
  terms: [Term],
  counts: [Count],
  events: [Size],
  listed: Span,
) {
  require before.is_sound(model), model.has_valid_rates(before.counts)
  require turns(terms, before.counts, counts), lists(events, listed, model, terms)

  claim every event, clock in before.clocks {
    events[listed.start..listed.end].has(Size(event)) or clock.rate == model.value(event, counts)
  }

  unaffected_rates_stay(model, before.counts, counts)
}

proof fn shift_is_exchange(
  model: Blueprint,
  small: Miniature,
  shift: Shift,
  exchange: Exchange,
  before: [Count; slots],
  after: [Count; slots],
) {
  require model.counters.size <= slots, exchange.is_within(model.counters.size)
  require shift.stands_for(exchange, small.watchers), shift.leads(before, after)

  claim turns(exchange.terms, used(before, model), used(after, model))
  claim if exchange.is_covered_by(before) {
    turns_up_to(exchange.terms, used(before, model), used(after, model))
  }

  claim every slot in model.counters.size..slots { after[slot] == before[slot] }
  claim small.reaches(shift.reach, before, after)
}

proof fn unreached_rates_stay(
  model: Blueprint,
  small: Miniature,
  reach: Reach,
  before: [Count; slots],
  after: [Count; slots],
) {
  require identical(model.miniature, some(small)), small.reaches(reach, before, after)

  claim every event in 0..model.rules.size {
    has_bit32(reach.events, event)
      or identical(model.value(event, used(before, model)), model.value(event, used(after, model)))
  }

  unaffected_rates_stay(model, used(before, model), used(after, model))
}

proof fn one_bit(bits: u32, position: Size) {
  require position < 32

  spec bit = u32(1) <<% position

  claim ((bits & bit) != 0) == has_bit32(bits, position)
  claim every k in 0..32 {
    has_bit32(bits & ~bit, k) == (has_bit32(bits, k) and k != position)
  }
}

// This is `is_step` for a firing, in parts that are each quick to prove.
proof fn firing_is_a_step(model: Blueprint, before: State, turn: Turn, event: Size) {
  spec after = turn.after

  require turn.action is :fire(it) and it == event
  require event < model.rules.size
    and event < before.clocks.size
    and after.clocks.size == before.clocks.size
  require model.has_valid_rates(before.counts), after.now.is_reachable()
  require before.is_next(turn.action, after.now), not before.is_unsure_of(turn.action)
  require turns(model.rules[event].exchange.terms, before.counts, after.counts)
  require books(before.ledger, model.effects, model.rules[event].effects, after.now, after.ledger)
  require after.short_landings == before.short_landings
  require after.clocks[event].was_started(
    work_for(turn.number),
    model.rate(event, after.counts),
    after.now,
  )
  require every other, clock in after.clocks {
    other == event
      or clock.follows(before.clocks[other], model.rate(other, after.counts), after.now)
  }

  claim is_step(model, before, turn)
}
