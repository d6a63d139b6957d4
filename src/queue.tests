// A step adds that many items, or removes one.
test "a queue agrees with a plain list as it wraps and grows" (steps: List<u8?>) {
  var queue = Queue<Int>.new(-1), plain = List<Int>(), added = 0
  for step in steps {
    for _ in 0..(step else 0) % 8 {
      queue.add(added)
      plain.push(added)
      added += 1
    }

    if step is none and not plain.is_empty() {
      queue.remove_first()
      plain.remove(0)
    }

    expect queue.size() == plain.size and queue.first() == (plain.first() else -1)
    expect queue.get(plain.size) == -1
  }

  expect List.filled_by(plain.size, i => queue.get(i)) == plain
}
