# Bottle Sack Clearing

An HTTP service on Postgres for a bottle deposit network. Shops declare tagged sacks of empties,
drivers record pickups, and counting centers report each sack's contents by producer. The service
advances money to the shops and matches counts to sacks. Each closing yields shop settlements,
producer invoices, and a list of the sacks that were collected but never counted.

NOTES.md has the rules that must always hold, and the others that a user would notice.

## Running it
It needs Postgres 14 or later. This starts it on a development database:

    export ADMIN_TOKEN=$(openssl rand -hex 16)
    stet build
    kit/bin/with-database tmp/main &

Elsewhere, set `DATABASE_URL` and `ADMIN_TOKEN` (16 bytes or more), and run the program itself. It
listens on `HOST` and `PORT` (127.0.0.1:8080), and `HOSTS` lists the names that it answers to.
Several copies can share a database. Stop any that are older than the limit on matches, below, before
you start this one. Once it has run, some of their calls fail, and they won't start again. Its first
start undoes no match. If the last build was older than moves, it adds each sack's load to the past
lists, which takes about 6 seconds for 500,000 rows.

Once it's listening, this follows one sack, whose tag is torn off on the way:

    api() { curl -s -H "Authorization: Bearer $1" "127.0.0.1:8080$2" "${@:3}"; echo; }
    token() { api $ADMIN_TOKEN /accounts/$1/token -X POST | cut -d'"' -f4; }
    for role in shop driver center producer; do   # These are accounts 2 to 5.
      api $ADMIN_TOKEN /accounts --json '{"name":"First '$role'","role":"'$role'"}'
    done
    shop=$(token 2) driver=$(token 3) center=$(token 4) producer=$(token 5)
    api $ADMIN_TOKEN /container-types --json '{"name":"one-way can","deposit_cents":25}'

    api $shop /sacks --json '{"tag":"DE-0001","contents":[{"container_type_id":1,"quantity":100}]}'
    api $driver /loads --json '{"center_id":4}'
    api $driver /loads/1/pickups --json '{"shop_id":2,"tag":"DE-0001"}'
    api $driver /loads/1/delivery -X POST
    api $ADMIN_TOKEN /closings -X POST    # pays an advance of 1250 cents
    api $center /loads/1/counts --json \
      '{"reference":"r1","tag":null,"lines":[{"producer_id":5,"container_type_id":1,"quantity":96}]}'
    api $ADMIN_TOKEN /closings -X POST    # credits 2400, deducts 1250, and pays 1150
    api $shop /settlements
    api $producer /invoices/1             # 96 cans at 25 cents

## How it works
- **Advances.** A pickup earns a share of the sack's declared deposit, rounded down. The share is
  how much of the declared value was confirmed in the shop's last 10 counted sacks, where no sack
  confirms more than was declared for it. It's half for a new shop, and at most half until 3 sacks
  are counted. The advance is then cut to the room that's left under the shop's limit on outstanding
  advances, which is 1,000 euros until an operator sets another.
- **Matching.** A count goes to the sack on its load that has its tag. An untagged count is assigned
  as soon as its load is down to one missing sack and that one unmatched count. Any other is `held`
  for an operator, and its `reason` says why. If a sack got an untagged count automatically, and its
  tag is then read on any load, that count is taken back and held as `displaced`.
- **The limit on matches.** A count that's worth more than twice a sack's declared deposit plus 500
  cents never goes to it automatically. With the sack's tag, it's held as `over_declared`, and with
  none it stays `untagged`. An operator can assign either. Smaller slips are still paid and billed: a
  sack of 40 cans at 25 cents takes a count of up to 100. Being held can hint at a declaration.
- **Finished loads.** Once a load is finished, an untagged count also goes to the one missing sack
  whose declaration it fits, unless another held count fits that sack too. Its reason is `contents`.
  A count fits if each container type is within 5 of the number declared, or within a tenth of it.
  We accept two risks. A wrong declaration can cause a wrong match, which an operator releases. And
  which counts get matched can hint at a declaration, to the center or another shop on that load.
- **Settlements.** A shop is paid its new advances and its counted deposits, less the advances on
  sacks that were counted or written off. If that's negative, it's carried to the next closing.
- **Corrections.** Releasing or voiding a count reverses its credit and its bills in the next closing.
  Its sack is then missing again, so an untagged count that was assigned automatically on that
  sack's load is reversed too, and held until the load is narrowed down again. A match by contents
  is only reversed if its count fits that sack, or one that such a reversal leaves missing.
- **Moves.** An operator can move a collected sack that has no count to the load that it was really
  on. It keeps its advance, and past closings still list it where it was then. It's now missing from
  the new load, so automatic matches there that could be this sack are reversed in the same way.
  Both loads' untagged counts are then tried again, so the reply may show the sack as counted.

## Routes
Send a bearer token. Money is in euro cents. A list is `{"items": […], "next": "…"}`, and takes
`?after=NEXT` and `?limit=`, up to 100. A refusal has an `error`, and usually a `code`. A write that's
repeated with the same `Idempotency-Key` header is done once, apart from issuing a token.

| Route | Who | Body or filters |
|-|-|-|
| `POST /accounts` | operator | `name`, `role`: shop, driver, center, producer or operator |
| `POST`, `DELETE /accounts/:id/token` | operator | Issues a token in place of the last, or revokes it. The admin's is only changed by setting `ADMIN_TOKEN` |
| `GET /accounts` | anyone | `?role`. Drivers also see shops and centers, and centers see producers |
| `GET /accounts/:id/advance-limit` | shop, operator | Answers `shop_id`, `limit_cents` and `outstanding_cents` |
| `POST /accounts/:id/advance-limit` | operator | `limit_cents`, from 0 to 100,000,000. It answers as the `GET` does |
| `POST /container-types` | operator | `name`, `deposit_cents` |
| `GET /container-types` | anyone | |
| `POST /sacks` | shop | `tag`, `contents`: [`container_type_id`, `quantity`] |
| `DELETE /sacks/:id` | shop, operator | Withdraws a sack whose status is `declared`, and frees its tag. Any entries stay |
| `GET /sacks`, `/sacks/:id` | shop, operator | `?shop_id`, `?tag`, `?status`: declared, collected, counted or written_off |
| `POST /loads` | driver | `center_id` |
| `POST /loads/:id/pickups` | driver | `shop_id`, `tag` |
| `POST /loads/:id/delivery` | driver, center, operator | Ends the pickups, and allows counts |
| `POST /loads/:id/finish` | center, operator | Says that all which arrived has been counted, sets the load's `finished_at`, and matches by contents |
| `GET /loads`, `/loads/:id/pickups` | driver, center, operator | |
| `POST /loads/:id/counts` | center | `reference`, `tag` (null if torn off), `lines`: [`producer_id`, `container_type_id`, `quantity`] |
| `GET /counts`, `/counts/:id` | center, shop, operator | `?load_id`, `?sack_id`, `?status`: matched, held or void |
| `GET /counts/:id/candidates` | operator | The sacks that are missing from its load, and whether the count `fits` each |
| `POST`, `DELETE /counts/:id/assignment` | operator | Assigns a held count to `sack_id`, or releases a matched one |
| `POST /counts/:id/void` | operator | Cancels a wrong count |
| `POST /sacks/:id/write-off` | operator | Gives up on a missing sack |
| `POST /sacks/:id/move` | operator | Moves a missing sack to `load_id`, and answers with the sack |
| `GET /entries` | shop, operator | Each advance, credit, deduction and reversal. `?closing_id`, `?shop_id`, `?sack_id` |
| `POST`, `GET /closings` | operator | |
| `GET /closings/:id/uncounted-sacks` | shop, operator | Each has `load_id`, `is_written_off` and `is_load_finished`, as they were at that closing |
| `GET /settlements` | shop, operator | `?closing_id` |
| `GET /invoices`, `/invoices/:id` | producer, operator | `?closing_id` |

Everyone but an operator reaches only their own rows.

`GET /healthz` needs no token. It answers 503 within 10 seconds of losing the database, and 200 within
10 seconds of its return. It stays 200 while writes only wait for a closing.

## What's proved, checked and tested
The numbers are those of the rules in NOTES.md.

The proofs cover decisions, and take it on trust that each is given the right sacks, counts and amounts.
Finding those in the database, and saving the outcome, is only checked or tested, as listed further down.

**Proved,** of money:
- A sack is worth the sum of each line's quantity times its deposit.
- An advance follows the formula above, and is never more than was declared. It's then cut to the room
  under the limit, and never below 0.
- A sack has at most one advance. That's deducted in full, once, when the sack is first counted or
  written off. Its credits less its reversals are its current count. This holds in any possible order
  of pickup, counts, releases and write-offs. That the order is possible is checked on every call.
- A settlement pays what the shop earned, less its old debt. If that's negative, it pays nothing, and
  the shortfall is the new debt.

**Proved,** of matching. Here an untagged count is one that's held with the reason `untagged`.
- A match by tag only goes to a sack on the count's load that has its tag, and only within the limit on
  matches. A tagged count is never matched as if it were untagged, but that's checked by the database,
  and not proved.
- When a new count names a sack's tag, on any load, the sack's count is chosen to be taken back exactly
  when it was matched by contents or as the last missing sack. That it's then taken back is checked by
  the database.
- An untagged count is chosen for the last missing sack exactly when it's the load's only held count,
  one sack is missing, that sack's tag has never been read, and the count is within its limit.
- A count fits a sack exactly as described above.
- An untagged count is chosen for a sack by contents exactly when that's the only missing sack it fits,
  no other held count fits that sack, the sack's tag has never been read, and the count is within its
  limit. The load must also be finished, but that's checked by the database, and not proved.
- When a sack goes missing, its load's match to the last missing sack is chosen for undoing. A match by
  contents is chosen exactly when its count fits a missing sack, including one that this undoing leaves
  missing. It isn't proved that a release, a void, a move or a tag goes on to undo them.

**Proved,** of the routes (src/main.stet, src/reconcile.stet and src/corrections.stet):
- Every advance comes from the formula and the limit. Every match comes from one of the three ways
  above, or from an operator's assignment.
- A move never pays an advance or writes a sack off. It can still match counts or take them back, and a
  sack's first match deducts its advance.
- Each of today's write routes waits for its turn before it reads a sack, a load, a count, a limit or
  any money. A new route has to be added to that claim.

**Checked by the database at each commit,** whoever writes (src/database.stet):
1. A count has at most one sack, which is credited just what the count's lines are worth. For each
   producer, container type and deposit, a closing bills just the containers that were credited
   since the last one, less those taken back. An invoice is the sum of its lines.
2. A sack has an advance just if it was picked up. That's deducted once and in full, not before the
   sack has had a count or been written off, and it's never outstanding while the sack is counted or
   written off.
3. An untagged count is only matched automatically to a sack on its own load whose tag has never been
   read. If that's as the last missing sack, no other sack there is missing, no other count there is
   held, and no sack there becomes missing while the match stands, even by a move. If it's by contents,
   the load is finished and the count fits the sack. The database doesn't look for a second fit, then
   or later. A sack that has a count isn't moved.
   A tagged count is only matched automatically to the sack on its load that has its tag. The
   database takes the server's word that a match was an operator's.
4. An advance is no more than was declared. Each shop with an entry or a debt gets a settlement of
   just its own entries and its own debt, and is paid or carries the balance.
5. Nothing is added to a past closing, and none of its settlements, invoices or list is edited or
   removed. Nor is a count's line or an entry, and a deposit never changes.
6. A closing lists just the collected sacks that have no count, apart from those that were written
   off before the last closing and have had no count reversed since.

For rule 9, it refuses an advance of more than 0 that leaves its shop's outstanding total above its limit.
For rule 10, a list is saved with the load that each sack is then on, and can't be edited.
For rule 11, it refuses any match but an operator's that's above the limit on matches.
For rule 12, it refuses a new count that leaves its tag's sack with an automatic untagged count.
For rule 13, rule 5 holds. An entry is only added for its sack's shop, and only a declared sack is removed.

The rules on closings, matches, tags and limits don't recheck what was saved before their migration. Tests
send the database writes that it has to refuse (most are in src/database.tests), and ones that it has
to accept.

**Only tested:**
- Which past sacks an advance is based on, that a pickup finds all of its shop's room, that a match
  which leaves no doubt is made, and that a reply shows what's stored. For a match by contents, so are
  finding all of a load's missing sacks and held counts, and undoing it in the database.
  src/model.tests compares the server with a plain model, on generated declarations, withdrawals,
  limits, pickups, counts, finished loads, corrections, moves and closings.
- That a move undoes the new load's matches by contents, tries both loads, and is refused as NOTES.md
  says, as by a full load. So is filling in the loads on older lists.
- Which reason a count is held with, that a tag which leaves its sack missing undoes the matches by
  contents that fit that sack, and that an upgrade undoes no match.
- That any declared sack can be withdrawn, and that this adds no entry.
- The health check. src/main.tests draws outages of the database, and holds up twenty writes.
- Rule 7. src/access.tests tries the routes as the wrong party, by generated requests, or by plain
  ones for `POST /sacks` and a shop's attempt at a pickup. src/privacy.tests checks that:
  - no other party can tell what a shop declared or was advanced, or what its limit is, as long
    as the same counts are within its sacks' limits on matches, and fit them on a finished load
  - a driver, another shop or another producer can't tell what was counted in a sack
  - a producer can't tell which shop its containers came from
  - another shop or producer can't read that a shop has any sacks

  It doesn't compare timing, and NOTES.md says what ids and tags give away.
- Rule 8. src/accounts.tests ends a token while each write route waits with it.
- Races, retries and crashes, including ten drivers who collect from one shop at once.
  test/full_load.py takes the largest load through two copies of the built program.

Writes take turns on one lock, so they wait while a closing runs. On four cores, a closing of 20,000
shops and 100,000 counts takes about 3 seconds. slow/large_closing.py measures that. There are two
limits to plan for:
- A closing that lists 416,000 sacks can take 45 seconds.
- A copy that freezes can hold up every copy's writes for 30 seconds.

A write that waits 30 seconds gets 503, and can be repeated.

An older closing's list takes as long to read as the latest, about a second for 50,000 sacks by pages
of 100. The time for a shop's part grows with the number of sacks that it has had.
test/old_lists.py measures these.

Finishing a load of 1,000 untagged sacks takes 1 to 4 seconds, and a later count on it about a tenth
of a second. A count, a correction or a move that makes or undoes nearly all of those matches takes as
long as the finish. With 1,000 container types in every sack, that's 5 to 15 seconds, and a later
count takes up to 3. test/finished_load.py measures these.
