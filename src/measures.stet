// A model's measures, once they have been checked.
//
// They're kept out of the Blueprint, so an Engine never sees them and they can't affect a run.

import ./counts { Count }
import ./formula { Formula }

pub type Measures {
  // Each name has the same position as its formula.
  pub readonly names: Frozen<Set<Text>> = Frozen.of(Set()),
  pub readonly formulas: List<Formula> = [],

  // This is enough scratch space for any of the formulas.
  pub readonly stack_size: Size = 0,

  // The measures that read each counter, as far as the last counter that has any.
  readers: List<List<Size>> = [],
}
  claim @names.size == @formulas.size
  // A measure is listed under every counter that its formula reads.
  claim every measure, it in @formulas {
    every counter: Size {
      not it.reads(counter) or is_listed(@readers, counter, measure)
    }
  }

spec fn is_listed(readers: [List<Size>], counter: Int, measure: Int) -> Bool {
  0 <= counter < readers.size and any reader in readers[counter] { reader == measure }
}

pub spec fn Measures.is_reader(self, counter: Int, measure: Int) -> Bool {
  is_listed(@readers, counter, measure)
}

// They're the earlier measures, unchanged, and then one with this name.
pub spec fn Measures.add_to(self, earlier: Measures, name: Str) -> Bool {
  @formulas.size == earlier.formulas.size + 1
    and @names.key_at(earlier.formulas.size) == name
    and every at, it in earlier.formulas {
      identical(@formulas[at], it) and @names.key_at(at) == earlier.names.key_at(at)
    }
}

pub proof fn unread_measures_stay(measures: Measures, before: [Count], after: [Count]) {
  require before.size == after.size, after.size <= 1 << 48

  claim every at, it in measures.formulas {
    identical(it.value(before), it.value(after)) or any counter in 0..after.size {
      before[counter] != after[counter] and measures.is_reader(counter, at)
    }
  } by {
    formula.value_stays(it, before, after)
  }
}

pub fn Measures.new() -> Measures { Measures {} }

pub fn Measures.add(edit self, name: Str, take formula: Formula) {
  proved require not @names.has(name)

  claim @add_to(old self, name)

  list_under(edit @readers, formula.counters(), @formulas.size)
  _ = @names.edit_value(names => names.add(name))
  @stack_size = max(@stack_size, formula.stack_size())
  @formulas.push(formula)
}

fn list_under(edit readers: List<List<Size>>, counters: [Size], measure: Size) {
  claim keeps_readers(old readers, readers)
  claim every counter in counters { is_listed(readers, counter, measure) }

  for counter in counters {
    readers.grow_to(counter + 1, [])

    // Measures are added one at a time, so a repeat can only be at the end of the list.
    if readers[counter].last() != measure { readers[counter].push(measure) }
  }
}

spec fn keeps_readers(before: [List<Size>], after: [List<Size>]) -> Bool {
  every counter, readers in before {
    every measure in readers { is_listed(after, counter, measure) }
  }
}

pub fn Measures.reading(self, counter: Size) -> [Size] {
  claim every measure: Size { result.has(measure) == @is_reader(counter, measure) }

  if counter < @readers.size { @readers[counter] } else { [] }
}
