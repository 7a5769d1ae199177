// Whether what a center counted could be what a shop declared.
import ./container_types { Item }
import ./deposit { Quantity }

// How many containers there are of each type, by the type's id. A type that's left out has none.
pub type Contents = Map<Int, Quantity>

// No type may be listed twice.
pub fn of(items: [Item]) -> Contents {
  Map.of(items, item => (item.container_type_id, item.quantity))
}

pub fn fits(counted: Contents, declared: Contents) -> Bool {
  claim result == every type_id: Int {
    (found, expected) = (Int(counted.get(type_id) else 0), Int(declared.get(type_id) else 0))
    (found - expected).abs() <= 5 or 10 * (found - expected).abs() <= expected
  }

  declared.all((type_id, expected) => is_close(counted.get(type_id) else 0, expected))
    and counted.all((type_id, found) => declared.has(type_id) or is_close(found, 0))
}

fn is_close(found: Int, expected: Int) -> Bool { (found - expected).abs() <= max(5, expected / 10) }
