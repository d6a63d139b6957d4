// Counts, and the exchanges that change them by consuming and producing all at once.
//
// A sprint makes the same changes in quicker ways of its own, which are in miniature.stet.

pub type Count = Int where it >= 0

// What an exchange does to the counter at one position.
pub data Term { counter: Size, consumed: Count, produced: Count }

// Each counter has at most one term, and they're in order.
pub data Exchange { terms: List<Term> }
  where every i in 1..terms.size { terms[i - 1].counter < terms[i].counter }

pub fn Exchange.is_within(self, counters: Size) -> Bool { @terms.all(it => it.counter < counters) }

// The counts have all that the exchange consumes.
pub spec fn Exchange.is_covered_by(self, counts: [Count]) -> Bool {
  every term in @terms { term.is_covered_by(counts) }
}

pub spec fn Term.is_covered_by(self, counts: [Count]) -> Bool {
  @consumed == 0 or (@counter < counts.size and counts[@counter] >= @consumed)
}

pub inline fn Exchange.has_inputs(self, counts: [Count]) -> Bool {
  claim result == @is_covered_by(counts)

  @terms.all(it => it.consumed == 0 or it.consumed <= counts[it.counter])
}

// The same exchange, except that it consumes no more of each counter than there is.
pub fn Exchange.limited_to(self, counts: [Count]) -> Exchange {
  claim result.is_covered_by(counts)

  Exchange {
    terms: @terms.map(it => Term { ..it, consumed: min(it.consumed, counts[it.counter]) }),
  }
}

pub spec fn Exchange.consumes_nothing(self) -> Bool {
  every term in @terms { term.consumed == 0 }
}

// The counts have changed by just what the exchange consumes and produces.
pub spec fn turns(terms: [Term], before: [Count], after: [Count]) -> Bool {
  after.size == before.size
    and (every term in terms {
      term.counter < after.size
        and after[term.counter] == before[term.counter] - term.consumed + term.produced
    })
    and every counter in 0..after.size {
      after[counter] == before[counter] or any term in terms { term.counter == counter }
    }
}

// It's like `turns`, except that a counter with too little gives all that it has.
pub spec fn turns_up_to(terms: [Term], before: [Count], after: [Count]) -> Bool {
  after.size == before.size
    and (every term in terms {
      term.counter < after.size
        and after[term.counter] == max(before[term.counter] - term.consumed, 0) + term.produced
    })
    and every counter in 0..after.size {
      after[counter] == before[counter] or any term in terms { term.counter == counter }
    }
}

// It would take this counter past the largest Int.
pub spec fn Exchange.overflows(self, counts: [Count], counter: Int) -> Bool {
  0 <= counter < counts.size and any term in @terms {
    term.counter == counter and counts[counter] - term.consumed + term.produced > Int.max_value()
  }
}

// The caller has to rule out missing inputs first. If a count would pass the largest Int, this
// changes nothing, and returns that counter.
pub inline fn Exchange.apply(self, edit counts: [Count]) -> Size? {
  claim if result is none { turns(@terms, old counts, counts) } else { counts == old counts }
  claim if result is some(counter) { @overflows(old counts, counter) }

  for at, term in @terms {
    invariant turns(@terms[..at], old counts, counts)

    edit count = counts[term.counter]
    count = (count - term.consumed).checked_add(term.produced) else {
      undo(@terms[..at], edit counts)
      return term.counter
    }
  }

  none
}

spec fn is_sorted(terms: [Term]) -> Bool {
  every i in 1..terms.size { terms[i - 1].counter < terms[i].counter }
}

// Takes back terms that have just been applied.
pub fn undo(terms: [Term], edit counts: [Count]) {
  claim if is_sorted(terms) { turns(terms, counts, old counts) }

  for term in terms {
    counts[term.counter] = counts[term.counter] - term.produced + term.consumed
  }
}

// A change that an interruption makes to the counter at one position, whatever its count is.
pub data Adjustment { counter: Size, kind: AdjustmentKind, amount: Count }
pub type AdjustmentKind = add | remove_up_to | set

// What the count becomes, even if that's more than an Int holds.
pub spec fn Adjustment.outcome(self, count: Int) -> Int {
  match @kind {
    :add => count + @amount
    :remove_up_to => max(count - @amount, 0)
    :set => @amount
  }
}

// The counts have changed by just these adjustments.
pub spec fn adjusts(adjustments: [Adjustment], before: [Count], after: [Count]) -> Bool {
  after.size == before.size
    and (every it in adjustments {
      it.counter < after.size and after[it.counter] == it.outcome(before[it.counter])
    })
    and every counter in 0..after.size {
      after[counter] == before[counter] or any it in adjustments { it.counter == counter }
    }
}

// The term that makes the change, if the counter has this count. It never lacks its inputs.
pub fn Adjustment.term(self, count: Count) -> Term {
  match @kind {
    :add => Term { counter: @counter, consumed: 0, produced: @amount }
    :remove_up_to => Term { counter: @counter, consumed: min(count, @amount), produced: 0 }
    :set => Term { counter: @counter, consumed: count, produced: @amount }
  }
}
