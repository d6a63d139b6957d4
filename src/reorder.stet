// For times that are asked for in any order. A run has to visit them from the earliest on, and then
// put its answers back in the order that they were asked for.

pub fn is_rising(times: [F64]) -> Bool {
  claim result == every i in 1..times.size { times[i - 1] <= times[i] }

  for i in 1..times.size {
    if not times[i - 1] <= times[i] { return false }
  }

  true
}

// Moves each item to its place, without copying it.
pub fn rearranged<Item: Owned>(take items: List<Item>, places: [Int]) -> List<Item> {
  claim result.size == places.size
  claim every place, it in result { has_moved(it, place, items, places) }

  var slots = List<Item?>.filled_by(places.size, _ => none)
  for i, item in take items {
    invariant every place, slot in slots {
      slot is not some(it) or has_moved(it, place, old items, places)
    }

    slots[places[i]] = item
  }

  var arranged = List<Item>()
  for at, slot in take slots {
    invariant arranged.size == at

    arranged.push(slot else panic("each place is given once"))
  }

  arranged
}

spec fn has_moved<Item: Exact>(it: Item, place: Int, items: [Item], places: [Int]) -> Bool {
  any i, item in items {
    i < places.size and places[i] == place and identical(it, item)
  }
}
