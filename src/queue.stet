// A first-in, first-out queue whose `first` is a marker while it's empty.
//
// So nothing has to ask whether it's empty. In a small system that's a toss-up, and a processor
// loses a third of a step each time that it guesses wrong.

// It's a ring whose size is a power of two. The slot at `tail` always holds the marker.
pub type Queue<T: Plain> {
  slots: List<T>,
  head: Size = 0,
  tail: Size = 0,

  // What's in the queue, from first to last.
  pub readonly items: ProofOnly<List<T>> = proof_only([]),
  pub readonly marker: ProofOnly<T>,
}
  claim @slots.size.is_power_of_two() and @head < @slots.size and @tail < @slots.size
  claim @items.size < @slots.size and @tail == wrapped(@head + @items.size, @slots.size)
  claim every i, item in @items { identical(@slots[wrapped(@head + i, @slots.size)], item) }
  claim identical(@slots[@tail], @marker)
  claim every method { identical(@marker, old @marker) }

spec fn wrapped(slot: Int, size: Int) -> Int {
  if slot < size { slot } else { slot - size }
}

pub fn Queue.new(marker: T) -> Queue<T> {
  Queue { slots: List.filled(16, marker), marker: proof_only(marker) }
}

pub inline fn Queue.size(self) -> Size {
  claim result == @items.size

  (@tail + @slots.size - @head) & (@slots.size - 1)
}

pub inline fn Queue.first(self) -> T {
  claim identical(result, if @items.size > 0 { @items[0] } else { @marker })

  @slots[@head]
}

pub inline fn Queue.get(self, position: Size) -> T {
  @slots[(@head + position) & (@slots.size - 1)]
}

pub inline fn Queue.prefetch(self, position: Size) { @slots.prefetch(@head + position) }

pub inline fn Queue.remove_first(edit self) {
  require @head != @tail

  claim old @items.size > 0 and identical(@items, (old @items)[1..])

  @head = (@head + 1) & (@slots.size - 1)
  @items = proof_only(@items[1..])
}

pub inline fn Queue.add(edit self, item: T) {
  claim identical(@items, old @items + [item])

  if ((@tail + 1) & (@slots.size - 1)) == @head { @grow() }
  marker = replace(edit @slots[@tail], item)
  @tail = (@tail + 1) & (@slots.size - 1)
  @slots[@tail] = marker
  @items = proof_only(@items + [item])
}

// Doubles a full ring, and moves the part that had wrapped to the new half.
fn Queue.grow(edit self) {
  claim identical(@items, old @items) and @slots.size == 2 * old @slots.size

  size = @slots.size
  @slots.grow_by(size, @slots[@tail])
  if @tail < @head {
    @slots.copy_items(0, size, @tail + 1)
    @tail += size
  }
}
