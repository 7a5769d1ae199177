// How much a shop is paid for a sack before it's counted.
import json { Json }
import sql { Row }
import ./deposit { SackCents }

// A shop is judged by this many of its latest counted sacks.
pub const history_size = 10

// With fewer counted sacks than this, it's advanced half at most.
const sacks_to_be_trusted = 3

pub type Limit = Int where 0 <= it <= 100_000_000
pub type Total = Int where it >= 0

// The total of a shop's advances that haven't been deducted may be above a limit that was lowered.
pub data AdvanceLimit is Json, Row { shop_id: Int, limit_cents: Limit, outstanding_cents: Total }

pub data PastSack is Row { declared_cents: SackCents, counted_cents: SackCents }

// Each sack counts for no more than was declared, so a surplus in one can't hide a shortfall in
// another.
fn PastSack.confirmed_cents(self) -> SackCents { min(@declared_cents, @counted_cents) }

// Returns the same share of `declared` as the counts confirmed of the shop's past declarations.
pub fn advance_for(declared: SackCents, history: [PastSack]) -> SackCents {
  require history.size <= history_size

  spec past = history.sum(sack => sack.declared_cents)
  spec confirmed = history.sum(sack => min(sack.declared_cents, sack.counted_cents))
  claim if past == 0 { result == declared / 2 }
  claim if past > 0 and history.size < 3 {
    result == min(declared * confirmed / past, declared / 2)
  }

  claim if past > 0 and history.size >= 3 { result == declared * confirmed / past }

  // The network never advances more than the shop says it's owed, and nothing to a shop whose sacks
  // have all been worthless. A shop that has never overstated isn't made to wait for its money.
  claim result <= declared
  claim if past > 0 and history.all(sack => sack.counted_cents == 0) { result == 0 }
  claim if past > 0
      and history.size >= 3
      and history.all(sack => sack.counted_cents >= sack.declared_cents) {
    result == declared
  }

  declared_before: Int = history.sum(sack => sack.declared_cents)
  if declared_before == 0 { return declared / 2 }

  earned = declared * history.sum(sack => sack.confirmed_cents()) / declared_before
  if history.size < sacks_to_be_trusted { min(earned, declared / 2) } else { earned }
}

// Returns as much of an advance as the shop's limit has room for.
pub fn within_limit(wanted: SackCents, shop: AdvanceLimit) -> SackCents {
  // It never takes the shop's total past its limit, or adds to one that's already past it.
  claim shop.outstanding_cents + result <= max(shop.limit_cents, shop.outstanding_cents)

  // The shop gets no more than it would without a limit, and only gets less if it's left no room.
  claim result <= wanted
  claim result == wanted or shop.outstanding_cents + result >= shop.limit_cents

  room = max(shop.limit_cents - shop.outstanding_cents, 0)
  min(wanted, room)
}
