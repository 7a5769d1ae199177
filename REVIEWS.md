# Reviews

## 2027-01-08, of db3a61c
I found one small bug, and none in money, matching, moves or access. Numbers below are cans at 25
cents, and amounts are in cents.

### What I tried
All of it ran against the built program, on Postgres.
- 13,733 random steps, with 2,045 moves, against a model of my own. Every match, advance, settlement,
  invoice and past list agreed.
- 4,800 writes by 12 callers at once on two copies, which were killed six times. Calls that were cut
  off were repeated with their keys. Credits, bills and payouts added up, and no match broke rule 3.
- Strangers in every role, the order of a move's refusals, reused keys, odd text, huge ids and cursors.
- Five moves and five pickups racing for a load's last place, and sacks of 1,600 container types. A
  move that makes or undoes 998 matches, with 100 producers, took 4 s.
- Closings of up to 300,000 shops. I didn't try upgrading an older build's database.

### Bugs
1. **A sack that was never picked up can't be withdrawn after an operator's slip.** (Small. No money
   is affected.)
   - Input: a shop declares a sack. An operator assigns a held count to it by mistake, and releases
     that count. The sack is `declared` again. The operator sends `DELETE /sacks/:id`.
   - Right answer: it's withdrawn. README.md says that this route "withdraws a sack before its pickup",
     NOTES.md has no exception, and there's no other way to correct a declaration or free its tag.
   - What it did: 409 `already_collected`, "That sack has left its shop." A test expects that code, so
     the owner may prefer to make it a rule.

### For the owner to decide
I saw each of these. They follow README.md and NOTES.md, but could hurt a user.
1. **Correct moves can put a shop in debt.** Sacks of 40 and 400 are on A, and a closing has paid their
   advances. Both really came on B, which is delivered and holds an untagged 396. Moving the 40 gives it
   that count, and moving the 400 takes it back. The next closing leaves the first shop 500 in debt,
   though its sack hasn't been counted or written off. Should an undone automatic match restore the
   advance, or should several sacks be movable at once?
2. **A match to the last missing sack stays when later counts contradict it.** A's only sack is a 40,
   and it's given an untagged 900. In each case below the match stayed, and the closing paid its shop
   22,500 and didn't list the sack. The only sign is a held count. Should either undo the match?
   - A count of 40 with the sack's own tag is reported on B. Moving the sack there then gets 409
     `already_counted`, so an operator has to release the 900 first.
   - An untagged 40 is reported on A, and A is finished.
3. **Nothing caps what such a match pays.** Releasing the 900 after a closing left a debt of 22,500 on
   a sack that was declared as worth 1,000. Only later settlements recover that. Should a count that's
   far from the last missing sack's declaration wait for an operator?
4. **A long list of uncounted sacks makes a closing hold everyone up.** README.md's 3 seconds is for a
   list of 10,000 to 20,000, but counts may come weeks late. With 416,000 listed and nothing to settle,
   a closing took 37 to 40 s. Twenty writes sent meanwhile got 503 after 30 s. `GET /invoices/:id` and
   `/counts/:id` waited 29 s behind them, and then succeeded. Will the network be that large?

### What's called proved
In a scratch copy, `stet prove` passed with all five of these slips. I didn't run the tests on them.
- A count whose tag finds no sack is held as `untagged`, so it can be chosen for any sack. README.md
  called it proved that a tagged count only goes to a sack with its tag.
- Counts are matched by contents on an unfinished load.
- A move undoes no matches.
- A sack is credited half of its count.
- A pickup reads another account's limit.

README.md now says where those proofs stop.
