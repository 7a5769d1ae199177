// Whether what a center counted could be what a shop declared.
import json { Json }
import ./deposit { Quantity }

pub data Item is Json { container_type_id: Int, quantity: Quantity }

// How many containers there are of each type. The types are in order, so that two of these can be
// compared in one pass. A large load takes a million comparisons, and a Map was ten times as slow.
pub type Contents { items: List<Item> } where is_in_order(items)

// It's read from a JSON column whose items may be in any order.
pub Contents is StandIn {
  fn stand_in(self) -> json.AsText<List<Item>> { json.AsText(@items) }
  fn from_stand_in(take column: json.AsText<List<Item>>) -> Contents? { of(column.value) }
}

fn is_in_order(items: [Item]) -> Bool {
  every i in 1..items.size { items[i - 1].container_type_id < items[i].container_type_id }
}

// No type may be listed twice.
pub fn of(items: [Item]) -> Contents {
  claim is_permutation(result.items, items)

  Contents { items: items.sorted_by(item => item.container_type_id) }
}

spec fn quantity_of(items: [Item], type_id: Int) -> Int {
  items.sum(item => if item.container_type_id == type_id { item.quantity } else { 0 })
}

spec fn agree_on(counted: [Item], declared: [Item], type_id: Int) -> Bool {
  gap = (quantity_of(counted, type_id) - quantity_of(declared, type_id)).abs()
  gap <= 5 or 10 * gap <= quantity_of(declared, type_id)
}

proof fn each_type_is_listed_once(items: [Item]) {
  require is_in_order(items)
  claim every j in 0..items.size {
    every i in 0..j { items[i].container_type_id < items[j].container_type_id }
  }

  claim every type_id: Int {
    if items.all(item => item.container_type_id != type_id) { quantity_of(items, type_id) == 0 }
  }

  claim every item in items { quantity_of(items, item.container_type_id) == item.quantity }

  if items.size > 0 { each_type_is_listed_once(items[..items.size - 1]) }
}

pub fn fits(count: Contents, sack: Contents) -> Bool {
  claim result == every type_id: Int { agree_on(count.items, sack.items, type_id) }

  (counted, declared) = (count.items[..], sack.items[..])
  proof each_type_is_listed_once(counted)
  proof each_type_is_listed_once(declared)
  var c = 0, d = 0
  while c < counted.size and d < declared.size {
    invariant every i in 0..c { agree_on(counted, declared, counted[i].container_type_id) }
    invariant every j in 0..d { agree_on(counted, declared, declared[j].container_type_id) }
    invariant every i in 0..c {
      every j in d..declared.size { counted[i].container_type_id < declared[j].container_type_id }
    }

    invariant every j in 0..d {
      every i in c..counted.size { declared[j].container_type_id < counted[i].container_type_id }
    }

    (found, expected) = (counted[c], declared[d])
    if found.container_type_id == expected.container_type_id {
      if not is_close(found.quantity, expected.quantity) { return false }
      c += 1
      d += 1
    } else if found.container_type_id < expected.container_type_id {
      if not is_close(found.quantity, 0) { return false }
      c += 1
    } else {
      if not is_close(0, expected.quantity) { return false }
      d += 1
    }
  }

  counted[c..].all(found => is_close(found.quantity, 0))
    and declared[d..].all(expected => is_close(0, expected.quantity))
}

fn is_close(found: Int, expected: Int) -> Bool {
  gap = (found - expected).abs()
  gap <= 5 or gap <= expected / 10
}
