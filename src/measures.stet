// A model's measures, once they have been checked.
//
// They're kept out of the Blueprint, so an Engine never sees them and they can't affect a run.

import ./counts { Count }
import ./formula { Formula }
import ./readers { Readers }

pub type Measures {
  // Each name has the same position as its formula.
  pub readonly names: Frozen<Set<Text>> = Frozen.of(Set()),
  pub readonly formulas: List<Formula> = [],

  // This is enough scratch space for any of the formulas.
  pub readonly stack_size: Size = 0,

  // The measures that read each counter.
  pub readonly readers: Readers = Readers.new(),
}
  claim @names.size == @formulas.size
  // A measure is listed under every counter that its formula reads.
  claim every measure, it in @formulas {
    every counter: Size { not it.reads(counter) or @readers.has(counter, measure) }
  }

// They're the earlier measures, unchanged, and then one with this name.
pub spec fn Measures.adds_to(self, earlier: Measures, name: Str) -> Bool {
  @formulas.size == earlier.formulas.size + 1
    and @names.key_at(earlier.formulas.size) == name
    and every at, it in earlier.formulas {
      identical(@formulas[at], it) and @names.key_at(at) == earlier.names.key_at(at)
    }
}

pub proof fn unread_measures_stay(measures: Measures, before: [Count], after: [Count]) {
  require before.size == after.size, after.size <= 1 << 48

  claim every at, it in measures.formulas {
    identical(it.value(before), it.value(after)) or any counter in 0..after.size {
      before[counter] != after[counter] and measures.readers.has(counter, at)
    }
  } by {
    formula.value_stays(it, before, after)
  }
}

pub fn Measures.new() -> Measures { Measures {} }

pub fn Measures.add(edit self, name: Str, take formula: Formula) {
  proved require not @names.has(name)

  claim @adds_to(old self, name)

  @readers.add(@formulas.size, formula.counters())
  _ = @names.edit_value(names => names.add(name))
  @stack_size = max(@stack_size, formula.stack_size())
  @formulas.push(formula)
}
