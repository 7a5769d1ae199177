// Each past sack is what was declared, and then what was counted.
fn after(history: [(SackCents, SackCents)], declared: SackCents) -> Int {
  advance_for(declared, history.map(((declared_cents, counted_cents)) => PastSack {
    declared_cents,
    counted_cents,
  }))
}

test "a new shop gets half at most" {
  expect after([], 2525) == 1262
  expect after([(1000, 1000), (1000, 1000)], 2000) == 1000
  expect after([(1000, 100)], 2000) == 200
}

test "a known shop gets the share that its counts confirmed" {
  expect after([(1000, 1000), (1000, 1000), (1000, 1000)], 2000) == 2000
  expect after([(1000, 900), (1000, 900), (1000, 900)], 2000) == 1800
}

test "neither a surplus nor small honest sacks hide a large shortfall" {
  expect after([(1000, 2000), (1000, 0), (1000, 1000)], 3000) == 2000
  expect after([(25, 25), (25, 25), (9950, 0)], 10_000) == 50
}

test "the largest sacks don't overflow" {
  most: (SackCents, SackCents) = (100_000_000, 100_000_000)
  expect after(List.filled(10, most), 100_000_000) == 100_000_000
}

test "an advance is cut to the room that's left, down to nothing" {
  advances = [0, 1750, 1751, 2999, 3000, 3001, Int.max_value()].map(outstanding_cents => {
    within_limit(1250, AdvanceLimit { shop_id: 2, limit_cents: 3000, outstanding_cents })
  })

  expect advances == [1250, 1250, 1249, 1, 0, 0, 0]
}
