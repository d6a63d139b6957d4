// A first-in, first-out queue whose `first` is a marker while it's empty.
//
// So nothing has to ask whether it's empty. In a small system that's a toss-up, and a processor
// loses a third of a step each time that it guesses wrong.

// It's a ring whose size is a power of two. The slot at `tail` always holds the marker.
pub type Queue<T: Plain> { slots: List<T>, head: Size = 0, tail: Size = 0 }
  claim @slots.size.is_power_of_two() and @head < @slots.size and @tail < @slots.size

pub fn Queue.new(marker: T) -> Queue<T> { Queue { slots: List.filled(16, marker) } }

pub inline fn Queue.size(self) -> Size { (@tail - @head) & (@slots.size - 1) }
pub inline fn Queue.first(self) -> T { @slots[@head] }

pub inline fn Queue.get(self, position: Size) -> T {
  @slots[(@head + position) & (@slots.size - 1)]
}

pub inline fn Queue.prefetch(self, position: Size) { @slots.prefetch(@head + position) }

pub inline fn Queue.remove_first(edit self) {
  require @head != @tail

  @head = (@head + 1) & (@slots.size - 1)
}

pub inline fn Queue.add(edit self, item: T) {
  if ((@tail + 1) & (@slots.size - 1)) == @head { @grow() }
  marker = replace(edit @slots[@tail], item)
  @tail = (@tail + 1) & (@slots.size - 1)
  @slots[@tail] = marker
}

// Doubles a full ring, and moves the part that had wrapped to the new half.
fn Queue.grow(edit self) {
  size = @slots.size
  @slots.grow_by(size, @slots[@tail])
  if @tail < @head {
    @slots.copy_items(0, size, @tail + 1)
    @tail += size
  }
}
