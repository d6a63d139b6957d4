// A model's measures, once they have been checked.
//
// They're kept out of the Blueprint, so an Engine never sees them and they can't affect a run.

import ./formula { Formula }

pub type Measures {
  // Each name has the same position as its formula.
  pub readonly names: Frozen<Set<Text>> = Frozen.of(Set()),
  pub readonly formulas: List<Formula> = [],

  // This is enough scratch space for any of the formulas.
  pub readonly stack_size: Size = 0,

  // The measures that read each counter, as far as the last counter that has any.
  readers: List<List<Size>> = [],
}

pub fn Measures.new() -> Measures { Measures {} }

pub fn Measures.add(edit self, name: Str, take formula: Formula) {
  measure = @formulas.size
  for counter in formula.counters() {
    @readers.grow_to(counter + 1, [])

    // Measures are added one at a time, so a repeat can only be at the end of the list.
    edit readers = @readers[counter]
    if readers.last() != measure { readers.push(measure) }
  }

  _ = @names.edit_value(names => names.add(name))
  @stack_size = max(@stack_size, formula.stack_size())
  @formulas.push(formula)
}

pub fn Measures.reading(self, counter: Size) -> [Size] {
  if counter < @readers.size { @readers[counter] } else { [] }
}
