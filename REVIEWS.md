# Reviews

## 2027-01-08, of db3a61c
I found one small bug, and none in money, matching, moves or access. Numbers below are cans at 25
cents, and amounts are in cents.

### What I tried
All of it ran against the built program, on Postgres.
- 13,733 random steps, with 2,045 moves, against a model of my own. Every match, advance, settlement,
  invoice and past list agreed.
- 4,800 writes by 12 callers at once on two copies, which were killed six times. Calls that were cut
  off were repeated with their keys. Credits, bills and payouts added up, and no match broke rule 3.
- Strangers in every role, the order of a move's refusals, reused keys, odd text, huge ids and cursors.
- Five moves and five pickups racing for a load's last place, and sacks of 1,600 container types. A
  move that makes or undoes 998 matches, with 100 producers, took 4 s.
- Closings of up to 300,000 shops. I didn't try upgrading an older build's database.

### Bugs
1. **A sack that was never picked up can't be withdrawn after an operator's slip.** (Small. No money
   is affected.)
   - Input: a shop declares a sack. An operator assigns a held count to it by mistake, and releases
     that count. The sack is `declared` again. The operator sends `DELETE /sacks/:id`.
   - Right answer: it's withdrawn. README.md says that this route "withdraws a sack before its pickup",
     NOTES.md has no exception, and there's no other way to correct a declaration or free its tag.
   - What it did: 409 `already_collected`, "That sack has left its shop." A test expects that code, so
     the owner may prefer to make it a rule.

### For the owner to decide
I saw each of these. They follow README.md and NOTES.md, but could hurt a user.
1. **Correct moves can put a shop in debt.** Sacks of 40 and 400 are on A, and a closing has paid their
   advances. Both really came on B, which is delivered and holds an untagged 396. Moving the 40 gives it
   that count, and moving the 400 takes it back. The next closing leaves the first shop 500 in debt,
   though its sack hasn't been counted or written off. Should an undone automatic match restore the
   advance, or should several sacks be movable at once?
2. **A match to the last missing sack stays when later counts contradict it.** A's only sack is a 40,
   and it's given an untagged 900. In each case below the match stayed, and the closing paid its shop
   22,500 and didn't list the sack. The only sign is a held count. Should either undo the match?
   - A count of 40 with the sack's own tag is reported on B. Moving the sack there then gets 409
     `already_counted`, so an operator has to release the 900 first.
   - An untagged 40 is reported on A, and A is finished.
3. **Nothing caps what such a match pays.** Releasing the 900 after a closing left a debt of 22,500 on
   a sack that was declared as worth 1,000. Only later settlements recover that. Should a count that's
   far from the last missing sack's declaration wait for an operator?
4. **A long list of uncounted sacks makes a closing hold everyone up.** README.md's 3 seconds is for a
   list of 10,000 to 20,000, but counts may come weeks late. With 416,000 listed and nothing to settle,
   a closing took 37 to 40 s. Twenty writes sent meanwhile got 503 after 30 s. `GET /invoices/:id` and
   `/counts/:id` waited 29 s behind them, and then succeeded. Will the network be that large?

### What's called proved
In a scratch copy, `stet prove` passed with all five of these slips. I didn't run the tests on them.
- A count whose tag finds no sack is held as `untagged`, so it can be chosen for any sack. README.md
  called it proved that a tagged count only goes to a sack with its tag.
- Counts are matched by contents on an unfinished load.
- A move undoes no matches.
- A sack is credited half of its count.
- A pickup reads another account's limit.

README.md now says where those proofs stop.

## 2027-01-08, a second review, of f523004
The code is the same, so I looked where the first review didn't. I found one bug, which is slowness,
and no wrong sum or lost data. Numbers are again cans at 25 cents, and amounts are in cents.

### What I tried
All of it ran against the built program, on Postgres 15 and four cores.
- Upgrades from four older builds, directly and one after another, with 17,000 random writes before
  and after. Every record read the same afterward, keys still held, and the money added up. I also
  killed 40 starts of one upgrade, and left the last build running beside this one.
- 4,760 writes by six callers, while 1,399 connections to the database were cut. Each failed call was
  repeated with its key. Nothing was lost or saved twice.
- The lists and the daily writes on a history of 24 closings, 20,000 shops and 2.4 million sacks.
- Each list by pages of 1, 7 and 100 in each role, recounts, mistyped tags, and ways to inflate an
  advance. One shop's flood on 700 connections didn't hold up a driver.

### Bugs
1. **An older closing's list takes minutes to read, where the latest takes seconds.** (It needs a large
   network. No money is affected.)
   - Input: 24 periods of 100,000 sacks, each counted two periods after its pickup, so that a closing
     lists 200,000. I put that history in by SQL. An operator reads
     `GET /closings/10/uncounted-sacks?limit=100`, and follows `next` to the end.
   - Right answer: about 5 s, which is what closing 24's list of the same length takes. The list is one
     of a closing's three results in SPEC.md, and paging is the only way to get it.
   - What it did: 539 s, and 590 s in another run. A page took 0.2 to 0.4 s in place of 0.003 s, and about
     0.5 s for closing 21. Only the first few and the last three lists were quick. `analyze` didn't help.
   - A smaller input: 12 periods of 50,000 sacks, nearly all counted one period later. I used
     slow/large_closing.py's SQL, with the database's rules on, and made each closing by its route.
     Closing 8's list took 36 to 46 s, and closing 12's took 1 to 3 s.

### For the owner to decide
I saw each of these, and each could hurt a user.
1. **An upgrade keeps matches that break rule 3, and pays them.** On build a1a3b27, a load has sacks of
   40 and 400, and an untagged count of each. An operator assigns the count of 40 to the sack of 400,
   and releases it. That build leaves the count of 400 with the sack of 40. After the upgrade, finishing
   the load changed nothing, and a closing paid that shop 10,000 while the other's sack was missing.
   README.md says that old matches aren't rechecked. If such a build was used, should they be?
2. **A center's typing slip is paid and billed in full, even with a tag.** A sack of 100 was reported as
   10,000, and the closing paid and billed 250,000, with nothing held. A void and a recount left the shop
   247,500 in debt. The first review asked for a cap on untagged counts. Should it cover these too?
3. **A recount that's sent before the void can go to another shop.** A finished load has sacks of 400
   and 40, and an untagged 398 goes to the 400. The center recounts it as 401, which goes at once to the
   40. Voiding the 398 undid that, but both advances stayed deducted, so the closing paid neither shop.
   A center can't void. Should it be able to say which count a new one replaces?
4. **A copy that freezes stops every copy's writes.** I paused one of two copies while it had 12 callers.
   In all five tries, a write to the other waited 30 s, and in four it got 503. The next write got
   through, and nothing was lost. Is that pause acceptable?
5. **`GET /healthz` says `ok` while the database can't be reached,** and reads and writes get 503. A load
   balancer would keep sending callers to that copy. Should it check the database?
