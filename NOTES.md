# Notes

## Open questions
SPEC.md is a brief, so these were decided here. Each is for the owner to confirm.

1. **Who bears a lost sack?** The spec says that an advance is deducted exactly once, so writing a
   sack off deducts it, and the shop bears the loss. Nothing is written off automatically. A network
   that wants to pay for sacks lost on its own trucks needs a compensation entry, which isn't built.
2. **Which sacks "could be" an untagged one?** Every sack on its load that has no count, even one
   that was written off. Declared contents rule nothing out, since they're the shop's own word.
3. **When is an advance paid?** It's fixed at the pickup, and paid with the next closing's
   settlement, so that money only ever leaves by a settlement. The service makes no bank transfers.
4. **What is past accuracy?** README.md gives the formula. Its numbers (the last 10 sacks, and at
   most 50% until 3 are counted) aren't from the spec.
5. **Who pays for a count that belongs to no known sack?** Nobody, until it's matched. Billing its
   producers first would bill containers that no shop is credited for.

## Rules that must always hold
1. Every container that I'm credited for is billed to one producer, at the same deposit, and nobody
   else is credited for it.
2. My advance is deducted exactly once: when my sack is first counted or written off.
3. An untagged sack is given to a shop automatically only when a single missing sack from that load
   could be it.
4. I'm never advanced more than I declared, and in the end I'm paid just what was counted.
5. A settlement or an invoice never changes. A correction appears in a later one.
6. A sack of mine that was collected and not counted is on every closing's list, until it's counted
   or written off.
7. No other shop or producer sees my sacks or my money.
