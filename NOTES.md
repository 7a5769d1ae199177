# Notes

## Rules that must always hold
1. Every container that I'm credited for is billed to one producer, at the same deposit, and nobody
   else is credited for it.
2. My advance is deducted exactly once: when my sack is first counted or written off. However often
   my sack is moved, it has that one advance.
3. An untagged count goes to my sack automatically only when a single missing sack from that load
   could be it:
   - As the last missing sack, mine keeps it only while no other sack on that load is missing.
   - By its contents, it goes there only on a finished load, when mine is the single missing sack
     there that it fits, and no other held count there fits mine. It stays only while it fits no
     missing sack on that load.
4. I'm never advanced more than I declared. My advance limit can delay my money, but in the end I'm
   paid just what was counted.
5. A past closing's settlements, invoices and list never change, so the list still shows the load that
   my sack was on then. A correction appears in a later closing.
6. Whenever my collected sack has no count at a closing, that closing lists it, unless it's written
   off and has been listed as such since it last had a count.
7. No other shop or producer sees my sacks or my money.
8. Once my token has been revoked or replaced, nothing more is saved with it.
9. No pickup raises my outstanding advances above my advance limit, even when several drivers collect
   from me at once.
10. No automatic match credits me more than twice what I declared for the sack, plus 5 euros.
11. Once my sack's tag is read, on any load, it keeps no untagged count unless an operator assigned it.
12. Withdrawing a sack changes no entry, settlement or invoice.

## Other rules
Sacks and loads:
- A tag is 1 to 40 capital letters, digits or hyphens. It's used once, unless its sack is withdrawn.
- A `declared` sack can be withdrawn even if it once had a count. Its entries are settled as usual, and
  keep its id, which no other sack gets.
- A new deposit is a new container type.
- A sack has to be declared before its pickup. If a center finds one that wasn't, the shop declares it
  afterward and an operator assigns the count. A sack with no recorded pickup gets no advance.
- A delivery, a load's center and a sack's time of pickup are final. An operator can assign a sack's
  count from whichever load it turns up on. Until then, or a move, it's missing from the recorded one.
- Only a delivered load can be finished. That's final, and a repeat keeps the first time. A finished load
  still takes counts and corrections.

Moves:
- A missing sack can be moved between any two loads, and more than once. It keeps its shop, its time of
  pickup and any write-off.
- From then on it's a sack of the new load, for pickups, counts, candidates and later closings. A count
  that's already held with its tag stays held, with the same reason, for an operator to assign.
- Moving a sack to the load that it's on changes nothing, and tries no matches.
- The first refusal that applies is given: 403 for any other role, 404 for an unknown sack, 400
  `unknown_load`, 409 `already_counted`, 409 `not_collected`, and 409 `load_full` for another load that
  has 1,000 sacks, counted or not.

Advances:
- An advance is fixed at the pickup, so it isn't topped up when room appears, or cut when the advance
  limit is lowered. A total may therefore stay above a lowered limit.
- It's paid with the next closing's settlement. Money only ever leaves by a settlement, and the service
  makes no bank transfers.
- A shop's last counted sacks go by when their counts were reported. A count that's taken back leaves
  that record, and neither a write-off nor a debt lowers the shop's share.
- A shop's outstanding total is the sum of its advances that haven't been deducted, whether or not a
  closing has paid them yet. Its debt is no part of that.
- A pickup with no room is recorded like any other.
- Taking a count back from a sack doesn't restore its advance. Its next count is then paid in full.

Counts:
- A center's `reference` is used once, even if its count is voided, so a recount needs a new one.
- A count may have no lines. Containers that have no producer carry no deposit, and are left out.
- Nobody is credited or billed for a count until it's matched to a sack.
- A count is held if its tag isn't on its load, or its sack already has a count that isn't a guess. It's
  only held as `over_declared` if its tag would otherwise have matched it.
- A count that was displaced or released is only matched again by an operator.

Making a guess:
- A sack that was written off, or whose tag has been read, is still missing.
- A sack whose tag any count has named, even a void one, gets no guess.
- Every held count leaves a doubt, whatever its reason, and even if it's above the cap.
- On a finished load, all the pairs that rules 3 and 10 allow by contents are matched together. The closer
  fit never breaks a tie. The last missing sack is then tried on what's left, whatever its contents.
- A load's untagged counts are tried at each call to finish it, and after a count is reported on it. After
  an assignment they're tried on the count's load and the sack's, and after a move on both loads. That
  includes any guesses that the same call has just undone.
- A release or a void tries no matches, since a recount may be on its way. Nor does a tag on one load try
  any on another, even if it displaces a guess there.

Undoing a guess:
- A sack goes missing whenever it's left with no count, even for a recount. If the count whose tag displaces
  a guess takes its place, no sack goes missing, and the load's other guesses stay.
- A further count that's held on a load undoes no guess there, except by rule 11.

Write-offs and closings:
- Only an operator writes a sack off. The shop bears the loss, with no compensation, but is still credited
  if the sack turns up.
- A written-off sack with no count is listed by the first closing after its write-off, and by the first
  after each time that it loses a count. Other closings leave it out, even after a move.
- An invoice with a negative total is a credit note. Invoices have no VAT or handling fees.
- A shop with no entries and no debt gets no settlement, and a producer with nothing to bill no invoice.

Older builds' data:
- It isn't rechecked. So an old match may break rule 3, 10 or 11, though a new count with its sack's tag
  still displaces a guess. A total from before advance limits may be above the limit. No closing looks
  for a sack that an older one missed, and a list from before loads could be finished shows none as finished.

Access:
- Drivers and centers never see what a shop declared or was advanced, and only an operator sees whether
  a count fits a sack. Rule 7 allows the hints at a declaration that README.md accepts.
- Finishing a load gets 404 for another center, and 403 for any driver, shop or producer.
- Reading a shop's advance limit gets the same 404 for another shop as for an unknown id, and 403 for
  drivers, centers and producers. An operator gets 404 for an id that isn't a shop's. No other route
  shows an advance limit.
- Rule 7 lets a party tell how busy the network is. Ids are numbered across it, so the gaps between a
  party's own show how many sacks, counts, entries or invoices the others have in all. A shop that
  declares a tag learns whether it's taken, and a driver learns whether a shop has declared a tag.
- `GET /healthz` gets 503 whenever the database doesn't answer that copy within 3 seconds.
- A party's requests aren't limited, since an operator admits each party and can revoke it.

Sizes:
- The most that's allowed is 10,000 containers in a sack, a deposit of 100 euros, 1,000 sacks on a load,
  1,000 sacks waiting at a shop, and 64 KiB in a request.
