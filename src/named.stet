// A value for each of a model's names of one kind. A summary keeps its figures and totals this way.

import ./counts { Count }

// The names are shared with the model, so that no summary has to copy them.
pub type Named<S: Store> { names: Frozen<Set<Text>>, pub readonly values: S }

pub Named<S: Store> is Equal {
  // Two models may have their names in different orders, so the values are compared by name.
  fn equals(self, other: Self) -> Bool {
    @values.kept_count() == other.values.kept_count()
      and @values.all_kept((at, value) => other.get(@names.key_at(at)) == value)
      and @names == other.names
  }
}

pub fn Named.new(take names: Frozen<Set<Text>>, take values: S) -> Named<S> {
  Named { names, values }
}

pub spec fn Named.is_for(self, names: Frozen<Set<Text>>) -> Bool {
  identical(@names, names) and @values.fits(names.size)
}

pub fn Named.get(self, name: Str) -> S.Value? { @values.read_at(try @names.position(name)) }

pub spec fn Named.gives(self, name: Str, value: S.Value?) -> Bool {
  (value is not none) == @names.has(name) and every at in 0..@names.size {
    @names.key_at(at) != name or identical(value, @values.value_at(at))
  }
}

pub fn Named.position(self, name: Str) -> Size {
  @names.position(name) else panic("a model lists all of its names")
}

pub fn Named.add_one<S: Store of Count>(edit self, at: Size) {
  @values.edit_at(at, total => { total += 1 })
}

// Holds the values, by the positions of their names.
pub trait Store: Owned {
  type Value: Plain + Equal

  // Claims use these to say that it's the right size for this many names, and what it holds.
  spec fits(self, names: Int) -> Bool
  spec value_at(self, at: Int) -> Self.Value?

  read_at(self, at: Size) -> Self.Value uses nothing
  edit_at(edit self, at: Size, change: fn(edit Self.Value))

  // These two leave out any value that the store gives without keeping it.
  kept_count(self) -> Size uses nothing
  all_kept(self, is_good: fn(Int, Self.Value) -> Bool) -> Bool uses nothing
}

pub List<Item: Plain + Equal> is Store {
  Value = Item

  spec fn fits(self, names: Int) -> Bool { @size == names }
  spec fn value_at(self, at: Int) -> Item? { @get(at) }

  fn read_at(self, at: Size) -> Item { self[at] }
  fn edit_at(edit self, at: Size, change: fn(edit Item)) { change(edit self[at]) }
  fn kept_count(self) -> Size { @size }

  fn all_kept(self, is_good: fn(Int, Item) -> Bool) -> Bool {
    for at, value in self {
      if not is_good(at, value) { return false }
    }

    true
  }
}

// It's slower than a List, but only keeps the counts that have been changed. The rest are 0.
pub data SparseCounts { kept: Map<Int, Count> = Map() }

pub SparseCounts is Store {
  Value = Count

  spec fn fits(self, _names: Int) -> Bool { true }
  spec fn value_at(self, at: Int) -> Count? { some(@kept.get(at) else 0) }

  fn read_at(self, at: Size) -> Count { @kept.get(at) else 0 }

  fn edit_at(edit self, at: Size, change: fn(edit Count)) {
    change(edit @kept.get_or_insert(at, 0))
  }

  fn kept_count(self) -> Size { @kept.size }
  fn all_kept(self, is_good: fn(Int, Count) -> Bool) -> Bool { @kept.all(is_good) }
}
