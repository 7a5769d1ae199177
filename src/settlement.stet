// What a closing pays one shop.
import sql { Row }

// What the shop's entries came to since the last closing, and what it still owed from that one.
pub data Totals is Row {
  advanced_cents: Int,
  credited_cents: Int,  // Reversals can make this negative.
  deducted_cents: Int,
  debt_before_cents: Int,
}

pub data Outcome is Row { payout_cents: Int, debt_after_cents: Int }

// A shop that was advanced too much isn't asked for money. Its debt comes out of later settlements.
pub fn settle(totals: Totals) -> Outcome {
  claim result.payout_cents - result.debt_after_cents
    == totals.advanced_cents
      + totals.credited_cents
      - totals.deducted_cents
      - totals.debt_before_cents
  claim result.payout_cents >= 0 and result.debt_after_cents >= 0

  // Nobody is paid while they're in debt.
  claim result.payout_cents == 0 or result.debt_after_cents == 0

  earned = totals.advanced_cents + totals.credited_cents - totals.deducted_cents
  balance = earned - totals.debt_before_cents
  Outcome { payout_cents: max(balance, 0), debt_after_cents: max(-balance, 0) }
}
