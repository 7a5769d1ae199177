# Notes

## Open questions
SPEC.md is a brief, so these were decided here. Each is for the owner to confirm.

1. **Who bears a lost sack?** The spec says that an advance is deducted exactly once, so writing a
   sack off deducts it, and the shop bears the loss. Nothing is written off automatically. A network
   that wants to pay for sacks lost on its own trucks needs a compensation entry, which isn't built.
2. **Which sacks "could be" an untagged one?** Every sack on its load that has no count, even one
   that was written off. Declared contents rule nothing out, since they're the shop's own word.
3. **When is an advance paid?** It's fixed at the pickup, and paid with the next closing's
   settlement, so that money only ever leaves by a settlement. The service makes no bank transfers.
4. **What is past accuracy?** README.md gives the formula. Its numbers (the last 10 sacks, and at
   most 50% until 3 are counted) aren't from the spec. Nothing caps a shop's total of
   outstanding advances, so one with a good record is advanced in full on a sudden large declaration.
   Three accurate sacks of one can each earn the whole 2,500 euros on a sack of 10,000, and neither
   a write-off nor a debt lowers the next advance. A cap on a shop's total would limit that loss.
5. **Who pays for a count that belongs to no known sack?** Nobody, until it's matched. Billing its
   producers first would bill containers that no shop is credited for.
6. **May a party tell how busy the network is?** Ids are numbered across the network, so the gaps
   between a party's own show how many sacks, counts, entries or invoices the others have in all. A
   tag is used once across it, so a shop that declares one learns whether it's taken, and a driver
   learns whether a shop has declared a tag. None of that shows any contents or money, so rule 7 is
   taken to allow it.
7. **When is an automatic match undone?** When its sack's tag is read on that load, or another sack
   there loses its count, even for a recount. It stays if a further count is held on that load, or
   the tag is read on another load, since an operator then has a held count to look at. Undoing it
   then too would pay the wrong shop less often, and the right one later.
9. **Can a driver's mistake be undone?** A pickup, a delivery and a load's center are final. An
   operator can still assign the count from whichever load it turns up on, but until then the sack
   is missing from the wrong one. Undoing a pickup would need a way to take its advance back.
10. **Should a party's requests be limited?** They aren't, since an operator admits each party and
    can revoke it. A faulty client can add loads or held counts without end.

## Rules that must always hold
1. Every container that I'm credited for is billed to one producer, at the same deposit, and nobody
   else is credited for it.
2. My advance is deducted exactly once: when my sack is first counted or written off.
3. An untagged sack is given to a shop automatically only when a single missing sack from that load
   could be it, and stays there only while no other sack on that load is missing.
4. I'm never advanced more than I declared, and in the end I'm paid just what was counted.
5. A settlement or an invoice never changes. A correction appears in a later one.
6. Whenever my collected sack has no count at a closing, that closing lists it, unless it's written
   off and has been listed as such since it last had a count.
7. No other shop or producer sees my sacks or my money.
8. Once my token has been revoked or replaced, nothing more is saved with it.

## Other rules
- A tag is 1 to 40 capital letters, digits or hyphens. It's used once, unless its sack is withdrawn.
- A container type's deposit never changes. A new deposit is a new type.
- A sack has to be declared before its pickup. If a center finds one that wasn't, the shop declares it
  afterward and an operator assigns the count. A sack with no recorded pickup gets no advance.
- A shop's last counted sacks go by when their counts were reported. A count that's released or voided
  leaves its record, and advances that it has already affected stay as they were.
- A center's `reference` is used once, even if its count is voided, so a recount needs a new one.
- A count may have no lines. Containers that have no producer carry no deposit, and are left out.
- A count whose tag isn't on its load, or has been counted, is held. While it is, no untagged count on
  that load is assigned automatically.
- A sack whose tag any count has named, even a void one, isn't given an untagged count automatically.
- If a sack was given an untagged count automatically, and its tag is then read on the same load, the
  tagged count takes its place. An operator's assignment is never displaced.
- A count that was displaced or released is only matched again by an operator.
- Voiding a count doesn't by itself assign another, since a recount may be on its way.
- Taking a count back from a sack doesn't restore its advance. Its next count is then paid in full.
- A written-off sack with no count is listed, marked so, by the first closing after its write-off, and
  by the first after each time that it loses a count. Other closings leave it out, and none looks for
  a sack that an older build's closing missed. It's still credited if it turns up.
- An invoice with a negative total is a credit note. Invoices have no VAT or handling fees.
- A shop with no entries and no debt gets no settlement, and a producer with nothing to bill no invoice.
- Drivers and centers never see what a shop declared or was advanced.
- Limits: 10,000 containers in a sack, a deposit of 100 euros, 1,000 sacks on a load, 1,000 sacks
  waiting at a shop, and 64 KiB in a request.
