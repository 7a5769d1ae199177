// Each pair is a container type and a quantity.
fn of_pairs(pairs: [(Int, Quantity)]) -> Contents {
  of(pairs.map(pair => Item { container_type_id: pair.0, quantity: pair.1 }))
}

fn is_fit(counted: [(Int, Quantity)], declared: [(Int, Quantity)]) -> Bool {
  fits(of_pairs(counted), of_pairs(declared))
}

test "a count may be off by 5, or by a tenth of what was declared" {
  (declared, least, most) = each((6, 1, 11), (59, 54, 64), (60, 54, 66), (9_000, 8_100, 9_900))
  expect is_fit([(1, least)], [(1, declared)]) and is_fit([(1, most)], [(1, declared)])
  expect not is_fit([(1, most + 1)], [(1, declared)])
  expect not is_fit(if least == 1 { [] } else { [(1, least - 1)] }, [(1, declared)])
}

test "each type is judged by itself, and one that's left out is 0" {
  expect is_fit([], [(1, 5), (2, 5)]) and is_fit([(3, 5), (4, 5)], [(1, 5)])
  expect is_fit([(2, 25), (1, 110)], [(1, 100), (2, 20)])
  expect not is_fit([(1, 100)], [(1, 100), (2, 6)])
  expect not is_fit([(1, 100), (2, 6)], [(1, 100)])
  expect not is_fit([(1, 994), (2, 26)], [(1, 1_000), (2, 20)])
}

type TypeId = Int where 1 <= it <= 4
type Some = Int where 1 <= it <= 12

test "small contents fit just if no type is off by more than 5" (
  counted: Map<TypeId, Some>,
  declared: Map<TypeId, Some>,
) {
  expected =
    [1, 2, 3, 4].all(id => ((counted.get(id) else 0) - (declared.get(id) else 0)).abs() <= 5)
  expect is_fit(
    counted.map((id, n) => (Int(id), Quantity(n))),
    declared.map((id, n) => (Int(id), Quantity(n))),
  ) == expected
}
