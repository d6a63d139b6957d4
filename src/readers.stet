// Who reads each counter. A model has one of these for its events, and one for its measures.

// There's a list of positions for each counter, as far as the last counter that has a reader.
pub type Readers { lists: List<List<Size>> = [] }

pub fn Readers.new() -> Readers { Readers {} }

pub spec fn Readers.has(self, counter: Int, reader: Int) -> Bool {
  0 <= counter < @lists.size and any listed in @lists[counter] { listed == reader }
}

// Returns each of the counter's readers once, in the order that they were added.
pub inline fn Readers.of(self, counter: Size) -> [Size] {
  claim every reader: Size { result.has(reader) == @has(counter, reader) }

  if counter < @lists.size { @lists[counter] } else { [] }
}

// Lists a new reader under each of these counters.
pub fn Readers.add(edit self, reader: Size, counters: [Size]) {
  claim @keeps(old self)
  claim every counter in counters { @has(counter, reader) }

  for counter in counters {
    @lists.grow_to(counter + 1, [])

    // Readers are added one at a time, so a repeat can only be at the end of the list.
    if @lists[counter].last() != reader { @lists[counter].push(reader) }
  }
}

spec fn Readers.keeps(self, earlier: Readers) -> Bool {
  every counter, readers in earlier.lists {
    every reader in readers { @has(counter, reader) }
  }
}
