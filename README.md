# Bottle Sack Clearing

This is an HTTP service on Postgres for a bottle deposit network. Shops refund deposits to their
customers, and send the empties away in tagged sacks. A shop declares what's in each sack, a driver
picks it up, and a counting center reports its contents by producer. That may be weeks later, and the
tag may have been torn off.

The service advances money to the shop at the pickup, and matches each count to its sack. An operator
then runs a closing, which settles with the shops, bills the producers, and lists the sacks that were
collected but never counted.

## Trying it
You need Stet and Postgres 14 or later. This builds the service, and starts it on a development database:

    export ADMIN_TOKEN=$(openssl rand -hex 16)
    stet build
    kit/bin/with-database tmp/main &

Once it's listening, this follows one sack, whose tag is torn off on the way. The ids are those that an
empty database gives.

    api() { curl -s -H "Authorization: Bearer $1" "127.0.0.1:8080$2" "${@:3}"; echo; }
    token() { api $ADMIN_TOKEN /accounts/$1/token -X POST | cut -d'"' -f4; }
    for role in shop driver center producer; do   # These are accounts 2 to 5.
      api $ADMIN_TOKEN /accounts --json '{"name":"First '$role'","role":"'$role'"}'
    done
    shop=$(token 2) driver=$(token 3) center=$(token 4) producer=$(token 5)
    api $ADMIN_TOKEN /container-types --json '{"name":"one-way can","deposit_cents":25}'

    api $shop /sacks --json '{"tag":"DE-0001","contents":[{"container_type_id":1,"quantity":100}]}'
    api $driver /loads --json '{"center_id":4}'
    api $driver /loads/1/pickups --json '{"shop_id":2,"tag":"DE-0001"}'
    api $driver /loads/1/delivery -X POST
    api $ADMIN_TOKEN /closings -X POST    # pays an advance of 1250 cents
    api $center /loads/1/counts --json \
      '{"reference":"r1","tag":null,"lines":[{"producer_id":5,"container_type_id":1,"quantity":96}]}'
    api $ADMIN_TOKEN /closings -X POST    # credits 2400, deducts 1250, and pays 1150
    api $shop /settlements
    api $producer /invoices/1             # 96 cans at 25 cents

## How it works
- **Advances.** A pickup earns a share of the sack's declared deposit, rounded down. The share is
  how much of the declared value was confirmed in the shop's last 10 counted sacks, where no sack
  confirms more than was declared for it. It's half for a new shop, and at most half until 3 sacks
  are counted.
- **The advance limit.** Each shop has a limit on the total of its outstanding advances, which is 1,000
  euros until an operator sets another. An advance is cut to the room that's left, which may be 0.
- **Matching by tag.** A count goes to the sack on its load that has its tag. A count that isn't matched
  is `held` for an operator, and its `reason` says why.
- **The last missing sack.** A collected sack is missing while it has no count. An untagged count is
  matched as soon as its load is down to one missing sack and that one held count.
- **Matching by contents.** Once a load is finished, an untagged count also goes to the one missing sack
  whose declaration it fits, unless another held count fits that sack too. A count fits if, for every
  container type, the number counted over all producers is within 5 of the number declared, or within
  a tenth of that, rounded down. A type that's left out is 0.
- **The cap on matches.** A count that's worth more than twice a sack's declared deposit plus 500
  cents never goes to it automatically. With the sack's tag, it's held as `over_declared`, and with
  none it stays `untagged`. An operator can assign either. Smaller slips are still paid and billed, so
  a sack of 40 cans at 25 cents takes a count of up to 100.
- **Guesses.** A match to the last missing sack or by contents is a guess, which later evidence undoes
  in two ways.
  - If the sack's tag is read, on any load, its guess is taken back and held as `displaced`.
  - If a sack goes missing from a load, because it loses its count or is moved there, the guesses there
    that could be that sack are held as `untagged` again. Those are the match to the last missing sack,
    and each match by contents whose count fits it. Their sacks are then missing, with the same effect.
- **Settlements.** A shop is paid its new advances and its counted deposits, less the advances on
  sacks that were counted or written off. If that's negative, it's carried to the next closing.
- **Corrections.** An operator can assign a held count, release a matched one, void a wrong one, write
  off a missing sack, or move it to the load that it was really on. When a count is taken back from its
  sack, the next closing reverses its credit and its bills.

We accept two risks. A wrong declaration can cause a wrong guess, which an operator then releases. And
which counts are matched or held can hint at a declaration, to the center or another shop on that load.

NOTES.md has the rules that must always hold and the finer ones, and SCHEMA.md describes the database.

## Routes
Send a bearer token. Money is in euro cents. A list is `{"items": […], "next": "…"}`, and takes
`?after=NEXT` and `?limit=`, up to 100. A refusal has an `error`, and usually a `code`. A write that's
repeated with the same `Idempotency-Key` header is done once, apart from issuing a token.

| Route | Who | Body or filters |
|-|-|-|
| `POST /accounts` | operator | `name`, `role`: shop, driver, center, producer or operator |
| `POST`, `DELETE /accounts/:id/token` | operator | Issues a token in place of the last, or revokes it. The admin's is only changed by setting `ADMIN_TOKEN` |
| `GET /accounts` | anyone | `?role`. Drivers also see shops and centers, and centers see producers |
| `GET /accounts/:id/advance-limit` | shop, operator | Answers `shop_id`, `limit_cents` and `outstanding_cents` |
| `POST /accounts/:id/advance-limit` | operator | `limit_cents`, from 0 to 100,000,000. It answers as the `GET` does |
| `POST /container-types` | operator | `name`, `deposit_cents` |
| `GET /container-types` | anyone | |
| `POST /sacks` | shop | `tag`, `contents`: [`container_type_id`, `quantity`] |
| `DELETE /sacks/:id` | shop, operator | Withdraws a sack whose status is `declared`, and frees its tag. Any entries stay |
| `GET /sacks`, `/sacks/:id` | shop, operator | `?shop_id`, `?tag`, `?status`: declared, collected, counted or written_off |
| `POST /loads` | driver | `center_id` |
| `POST /loads/:id/pickups` | driver | `shop_id`, `tag` |
| `POST /loads/:id/delivery` | driver, center, operator | Ends the pickups, and allows counts |
| `POST /loads/:id/finish` | center, operator | Says that all which arrived has been counted, sets the load's `finished_at`, and matches by contents |
| `GET /loads`, `/loads/:id/pickups` | driver, center, operator | |
| `POST /loads/:id/counts` | center | `reference`, `tag` (null if torn off), `lines`: [`producer_id`, `container_type_id`, `quantity`] |
| `GET /counts`, `/counts/:id` | center, shop, operator | `?load_id`, `?sack_id`, `?status`: matched, held or void |
| `GET /counts/:id/candidates` | operator | The sacks that are missing from its load, and whether the count `fits` each |
| `POST`, `DELETE /counts/:id/assignment` | operator | Assigns a held count to `sack_id`, or releases a matched one |
| `POST /counts/:id/void` | operator | Cancels a wrong count |
| `POST /sacks/:id/write-off` | operator | Gives up on a missing sack |
| `POST /sacks/:id/move` | operator | Moves a missing sack to `load_id`, and answers with the sack, which may be counted by then |
| `GET /entries` | shop, operator | Each advance, credit, deduction and reversal. `?closing_id`, `?shop_id`, `?sack_id` |
| `POST`, `GET /closings` | operator | |
| `GET /closings/:id/uncounted-sacks` | shop, operator | Each has `load_id`, `is_written_off` and `is_load_finished`, as they were at that closing |
| `GET /settlements` | shop, operator | `?closing_id` |
| `GET /invoices`, `/invoices/:id` | producer, operator | `?closing_id` |

Everyone but an operator reaches only their own rows.

## Running the service
Set `DATABASE_URL` and `ADMIN_TOKEN` (16 bytes or more), and run the built program. It listens on `HOST`
and `PORT` (127.0.0.1:8080), and `HOSTS` lists the names that it answers to. Several copies can share a
database.

`GET /healthz` needs no token. It answers 503 within 10 seconds of losing the database, and 200 within
10 seconds of its return. It stays 200 while writes only wait for a closing.

### Waits to plan for
Writes take turns on one lock, so they wait while a closing runs. A write that waits 30 seconds gets
503, and can be repeated. Two things can cause that:
- A closing that lists 416,000 sacks can take 45 seconds.
- A copy that freezes can hold up every copy's writes for 30 seconds.

These are the usual times on four cores:

| Job | Time | Measured by |
|-|-|-|
| A closing of 20,000 shops and 100,000 counts | About 3 seconds | slow/large_closing.py |
| Reading any closing's list of 50,000 sacks, by pages of 100 | About a second | test/old_lists.py |
| Finishing a load of 1,000 untagged sacks | 1 to 4 seconds | test/finished_load.py |
| A later count on that load | About a tenth of a second | test/finished_load.py |

A count, a correction or a move that makes or undoes nearly all of that load's matches takes as long as
the finish. With 1,000 container types in every sack, that's 5 to 15 seconds, and a later count takes
up to 3. The time to read a shop's part of a list grows with the number of sacks that it has had.

### Upgrading
The program brings its database up to date as it starts, and that undoes no match.
- If any copy is from before the cap on matches, stop it before you start this build. Once this one
  has run, some of that copy's calls fail, and it won't start again.
- If the last build was from before sacks could be moved, the first start adds each sack's load to the
  past lists. That takes about 6 seconds for 500,000 rows.

## What's proved, checked and tested
`stet prove` checks the proofs, and `stet test --scripts` runs the tests.

The proofs cover decisions, and take it on trust that each is given the right sacks, counts and amounts.
Finding those in the database, and saving the outcome, is only checked or tested.

### Proved
These are proved about money:
- A sack is worth the sum of each line's quantity times its deposit.
- An advance follows the formula above, and is never more than was declared. It's then cut to the room
  under the advance limit, and is never below 0.
- A sack has at most one advance. That's deducted in full, once, when the sack is first counted or
  written off. Its credits less its reversals are its current count. This holds in any possible order
  of pickup, counts, counts taken back and write-offs. That the order is possible is checked on every call.
- A settlement pays what the shop earned, less its old debt. If that's negative, it pays nothing, and
  the shortfall is the new debt.

These are proved about matching, where an untagged count is one that's held with the reason `untagged`:
- A new count is chosen for a sack by tag exactly when the sack is on its load, has its tag, and has no
  count or only a guess, and the count is within the cap.
- When a new count names a sack's tag, on any load, the sack's count is chosen to be taken back exactly
  when it's a guess.
- An untagged count is chosen for the last missing sack exactly when it's the load's only held count,
  one sack is missing, that sack's tag has never been read, and the count is within the cap.
- A count fits a sack exactly as described above. Adding up its producers' lines is only tested.
- An untagged count is chosen for a sack by contents exactly when that's the only missing sack it fits,
  no other held count fits that sack, the sack's tag has never been read, and the count is within the cap.
- When a sack goes missing, its load's match to the last missing sack is chosen for undoing. A match by
  contents is chosen exactly when its count fits a missing sack, including one that this undoing leaves
  missing. It isn't proved that a release, a void, a move or a tag goes on to undo them.

These are proved about the routes:
- Every advance comes from the formula and the advance limit. Every match is one that was chosen by tag,
  as the last missing sack or by contents, or is an operator's assignment.
- A move never pays an advance or writes a sack off. It can still match counts or take them back, and a
  sack's first match deducts its advance.
- Each of today's write routes waits for its turn before it reads a sack, a load, a count, an advance
  limit or any money. A new route has to be added to that claim, in src/main.stet.

### Checked by the database
The database checks these at each commit, whoever writes. SCHEMA.md gives each rule in full.
- A count has at most one sack, which is credited just what the count's lines are worth. A closing bills
  each producer for just its containers that were credited since the last one, less those taken back,
  and at the same deposit.
- A sack has an advance just if it was picked up. That's no more than was declared, and doesn't raise its
  shop's outstanding total above the advance limit. It's deducted once and in full, when the sack first
  has a count or is written off.
- An automatic match is to a sack on the count's own load, and is within the cap. A tagged count only goes
  to the sack that has its tag, so it's never a guess. The database takes the server's word that a match
  was an operator's.
- A guess is for a sack whose tag has never been read, and a new count with that tag has to end it.
- A match to the last missing sack leaves no other sack missing and no other count held on its load, and
  no sack there goes missing while it stands.
- A match by contents is on a finished load, and its count fits the sack. The database doesn't look for a
  second fit, then or later.
- A sack that has a count isn't moved, and only a declared sack is withdrawn.
- Each shop with an entry or a debt gets a settlement of just its own entries and its own debt.
- A closing lists just the collected sacks that have no count, each with the load that it's then on. It
  leaves out those that were written off before the last closing and have lost no count since.
- Nothing is added to a past closing, and none of its settlements, invoices or list is edited or
  removed. Nor is a count's line or an entry, and a deposit never changes.

The rules on closings, matches, tags and advance limits don't recheck what was saved before their
migration. src/database.tests sends the database writes that it has to refuse, and ones that it has to
accept.

### Only tested
src/model.tests compares the server with a plain model, on generated declarations, withdrawals, advance
limits, pickups, counts, finished loads, corrections, moves and closings. That and the other tests are
all that check these:
- An advance is based on the right past sacks, and a pickup finds all of its shop's room.
- A match that leaves no doubt is made. A match by contents sees all of its load's missing sacks and held
  counts, and is undone when a sack that it fits goes missing.
- A count is held with the right reason, and a reply shows what's stored.
- A move tries matches on both loads, and is refused as NOTES.md says.
- Any declared sack can be withdrawn, and that adds no entry.
- An upgrade undoes no match, and fills in the loads on older lists (src/upgrade.tests).
- The health check follows the database through outages, and passes while twenty writes wait
  (src/main.tests).
- Nothing more is saved with a token once it's revoked or replaced, even by a write that was already
  waiting (src/accounts.tests).
- Races, retries and crashes lose and repeat nothing, as when ten drivers collect from one shop at once.
  test/full_load.py takes the largest load through two copies of the built program.
- No other shop or producer sees a shop's sacks or its money. src/access.tests tries the routes as the
  wrong party, by generated requests, or by plain ones for `POST /sacks` and a shop's attempt at a pickup.

src/privacy.tests also checks the four things below. It doesn't compare timing, and NOTES.md says what
ids and tags give away.
- No other party can tell what a shop declared or was advanced, or what its advance limit is. That's as
  long as the same counts are within its sacks' caps, and fit them on a finished load.
- A driver, another shop or another producer can't tell what was counted in a sack.
- A producer can't tell which shop its containers came from.
- Another shop or producer can't read that a shop has any sacks.
