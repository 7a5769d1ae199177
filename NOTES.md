# Notes

## Rules that must always hold
1. Every container that I'm credited for is billed to one producer, at the same deposit, and nobody
   else is credited for it.
2. My advance is deducted exactly once: when my sack is first counted or written off. However often
   my sack is moved, it has that one advance.
3. An untagged count goes to my sack automatically only when a single missing sack from that load
   could be it:
   - As the last missing sack, mine keeps it only while no other sack on that load is missing.
   - By its contents, it goes there only on a finished load, when mine is the single missing sack
     there that it fits, and no other held count there fits mine. It stays only while it fits no
     missing sack on that load.
4. I'm never advanced more than I declared. A limit can delay my money, but in the end I'm paid just
   what was counted.
5. A settlement or an invoice never changes. A correction appears in a later one.
6. Whenever my collected sack has no count at a closing, that closing lists it, unless it's written
   off and has been listed as such since it last had a count.
7. No other shop or producer sees my sacks or my money.
8. Once my token has been revoked or replaced, nothing more is saved with it.
9. No pickup raises my outstanding advances above my limit, even when several drivers collect from me
   at once.
10. A past closing's list still shows the load that my sack was on at that closing.
11. No automatic match credits me more than twice what I declared for the sack, plus 5 euros.
12. Once my sack's tag is read, on any load, it keeps no untagged count unless an operator assigned it.
13. Withdrawing a sack changes no entry, settlement or invoice.

## Other rules
Sacks and loads:
- A tag is 1 to 40 capital letters, digits or hyphens. It's used once, unless its sack is withdrawn.
- Any sack whose status is `declared` can be withdrawn, even if it once had a count. Its entries are
  settled as usual, and keep its id, which no other sack gets.
- A container type's deposit never changes. A new deposit is a new type.
- A sack has to be declared before its pickup. If a center finds one that wasn't, the shop declares it
  afterward and an operator assigns the count. A sack with no recorded pickup gets no advance.
- A delivery, a load's center and a sack's time of pickup are final. An operator can assign a sack's
  count from whichever load it turns up on. Until then, or a move, it's missing from the recorded one.
- A delivered load is finished when its center or an operator says that all which arrived has been
  counted. That's final, and a repeat keeps the first time. It still takes counts and corrections.

Moves:
- An operator can move any collected sack that has no count, even a written-off one, between any two
  loads, and more than once. It keeps its shop, its time of pickup, its advance and any write-off.
- From then on it's a sack of the new load, for pickups, counts, candidates and later closings. A count
  that's already held with its tag stays held, with the same reason, for an operator to assign.
- The sack is missing from the new load, so by rule 3 it undoes the matches there that it would if it
  had lost a count. Untagged counts are then tried on both loads, including those just undone.
- Moving a sack to the load that it's on changes nothing, and tries no matches.
- The first refusal that applies is given: 403 for any other role, 404 for an unknown sack, 400
  `unknown_load`, 409 `already_counted`, 409 `not_collected`, and 409 `load_full` for another load that
  has 1,000 sacks, counted or not.

Advances:
- An advance is fixed at the pickup, and paid with the next closing's settlement. Money only ever
  leaves by a settlement, and the service makes no bank transfers.
- Past accuracy is README.md's formula, with its numbers. Neither a write-off nor a debt lowers it.
- A shop's last counted sacks go by when their counts were reported. A count that's released or voided
  leaves its record, and advances that it has already affected stay as they were.
- Every shop's advance limit is 100,000 cents until an operator sets another, from 0 to 100,000,000.
- A shop's outstanding total is the sum of its advances that haven't been deducted, whether or not a
  closing has paid them yet. Its debt is no part of that.
- An advance is the lesser of what the formula gives and the limit less the outstanding total, and
  never below 0. A pickup with no room is recorded like any other, with an advance of 0.
- An advance isn't topped up when room appears, or cut when the limit is lowered. So a total may stay
  above a lowered limit, and so may one from before there were limits.
- Taking a count back from a sack doesn't restore its advance. Its next count is then paid in full.

Counts:
- A center's `reference` is used once, even if its count is voided, so a recount needs a new one.
- A count may have no lines. Containers that have no producer carry no deposit, and are left out.
- Nobody is credited or billed for a count until it's matched to a sack.
- A count whose tag isn't on its load, or has been counted, is held. While it is, no untagged count on
  that load goes to the last missing sack, or by contents to a sack that this count fits.
- A count that rule 11 keeps from a sack stays `untagged`, or is held as `over_declared` if its tag would
  otherwise have matched it. It fits the same sacks, and leaves the same doubts, as any other held count.
- A count that was displaced or released is only matched again by an operator.

Untagged counts:
- A sack is missing if it has no count, even if it was written off or its tag has been read.
- A sack whose tag any count has named, even a void one, isn't given an untagged count automatically.
- A count fits a sack if, for every container type, the number counted over all producers is within 5
  of the number declared, or within a tenth of that, rounded down. A type that's left out is 0.
- On a finished load, all the pairs that rules 3 and 11 allow by contents are matched together. The closer
  fit never breaks a tie. The rule of the last missing sack is then tried on what's left.
- That rule ignores contents, and is the only one on an unfinished load.
- Matches are tried at each call to finish a load, after a count is reported or assigned, and after a
  move. Releasing or voiding a count doesn't by itself assign another, since a recount may be on its way.
- A count that rule 12 takes back is held as `displaced`, and the tagged one is matched or held as usual.
  If it's matched, the load's other matches stay. If it's held, the sack has lost its count, as below.
  Matches are then tried on the new count's load alone. An operator's assignment is never displaced.
- When a sack loses its count, even for a recount, its load's match to the last missing sack is undone,
  and so is each match by contents there whose count fits it. Those counts are held as `untagged`, and
  their sacks are then missing, with the same effect.
- A further count that's held on a load undoes no automatic match there, except by rule 12.
- An upgrade undoes no match, so one that an older build made or kept may break rule 3, 11 or 12. A new
  count with its sack's tag still displaces it.

Write-offs and closings:
- Writing a sack off deducts its advance, so the shop bears the loss, with no compensation. Nothing is
  written off automatically.
- A written-off sack with no count is listed, marked so, by the first closing after its write-off, and
  by the first after each time that it loses a count. Other closings leave it out, and none looks for
  a sack that an older build's closing missed. A move doesn't put it back on the list. It's still
  credited if it turns up.
- A closing's list says whether each sack's load was finished at that closing. On a list from before
  loads could be finished, none was.
- An invoice with a negative total is a credit note. Invoices have no VAT or handling fees.
- A shop with no entries and no debt gets no settlement, and a producer with nothing to bill no invoice.

Access:
- Drivers and centers never see what a shop declared or was advanced, and only an operator sees whether
  a count fits a sack. Which counts get matched or held may hint at a declaration, to the center or
  another shop on that load, and rule 7 allows that.
- Finishing a load gets 404 for another center, and 403 for any driver, shop or producer.
- Only an operator or the shop itself reads its limit. Another shop gets the same 404 as for an unknown
  id, and drivers, centers and producers get 403. Only an operator sets it. An operator gets 404 for
  an id that isn't a shop's. No other reply shows a limit.
- Rule 7 lets a party tell how busy the network is. Ids are numbered across it, so the gaps between a
  party's own show how many sacks, counts, entries or invoices the others have in all. A shop that
  declares a tag learns whether it's taken, and a driver learns whether a shop has declared a tag.
- `GET /healthz` gets 503 whenever the database doesn't answer that copy within 3 seconds.
- A party's requests aren't limited, since an operator admits each party and can revoke it.
- Sizes: 10,000 containers in a sack, a deposit of 100 euros, 1,000 sacks on a load, 1,000 sacks
  waiting at a shop, and 64 KiB in a request.
