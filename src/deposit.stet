// What containers are worth. All money is in euro cents.

// These limits are far above any real deposit or sack, and keep every sum in range.
const max_deposit = 10_000
pub const max_containers = 10_000

pub type Deposit = Int where 1 <= it <= max_deposit
pub type Quantity = Int where 1 <= it <= max_containers
pub type SackCents = Int where 0 <= it <= max_deposit * max_containers

pub data Priced { quantity: Quantity, deposit_cents: Deposit }

// Returns the deposit on a sack's contents, or none if no sack holds that many containers.
pub fn value_of(lines: [Priced]) -> SackCents? {
  claim (result is none) == (lines.sum(line => line.quantity) > max_containers)
  claim if result is some(cents) {
    cents == lines.sum(line => line.quantity * line.deposit_cents)
  }

  if lines.sum(line => line.quantity) > max_containers { return none }
  lines.sum(line => line.quantity * line.deposit_cents)
}

test "a sack is worth the deposit on each of its containers" {
  (cans, bottles) =
    (Priced { quantity: 100, deposit_cents: 25 }, Priced { quantity: 3, deposit_cents: 8 })
  expect value_of([cans, bottles]) == 2524
  expect value_of([]) == 0

  most = Priced { quantity: 10_000, deposit_cents: 10_000 }
  expect value_of([most]) == 100_000_000
  expect value_of([most, bottles]) is none
}
