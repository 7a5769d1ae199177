// Whether what a center counted could be what a shop declared.
import ./container_types { Item }

// How many containers there are of each type. The types are in order, so that two of these can be
// compared in one pass. A large load takes a million comparisons, and a Map was ten times as slow.
pub type Contents = List<Item> where is_in_order(it)

fn is_in_order(items: [Item]) -> Bool {
  every i in 1..items.size { items[i - 1].container_type_id < items[i].container_type_id }
}

// No type may be listed twice.
pub fn of(items: [Item]) -> Contents { items.sorted_by(item => item.container_type_id) }

spec fn quantity_of(items: [Item], type_id: Int) -> Int {
  items.sum(item => if item.container_type_id == type_id { item.quantity } else { 0 })
}

pub fn fits(counted: Contents, declared: Contents) -> Bool {
  claim result == every type_id: Int {
    gap = (quantity_of(counted, type_id) - quantity_of(declared, type_id)).abs()
    gap <= 5 or 10 * gap <= quantity_of(declared, type_id)
  }

  var c = 0, d = 0
  while c < counted.size and d < declared.size {
    (found, expected) = (counted[c], declared[d])
    if found.container_type_id == expected.container_type_id {
      if not is_close(found.quantity, expected.quantity) { return false }
      c += 1
      d += 1
    } else if found.container_type_id < expected.container_type_id {
      if not is_close(found.quantity, 0) { return false }
      c += 1
    } else {
      if not is_close(0, expected.quantity) { return false }
      d += 1
    }
  }

  counted[c..].all(found => is_close(found.quantity, 0))
    and declared[d..].all(expected => is_close(0, expected.quantity))
}

fn is_close(found: Int, expected: Int) -> Bool {
  gap = (found - expected).abs()
  gap <= 5 or gap <= expected / 10
}
