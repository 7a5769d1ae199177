// A load is one truck's trip to a counting center. Its driver records each sack that goes on it.
import error
import json { Json }
import sql { Row }
import server/db { Page, Tx }
import server/http { Created }
import server/owned { Wanted }
import server/row
import server/row_ids { Id }
import server/verbs { Verbs }
import ./access { Bearer, Books, CenterOrOperator, Driver, Loads, Pickup, User }
import ./accounts
import ./advance { PastSack }
import ./advance_limits
import ./ledger
import ./reconcile
import ./sacks { Sack, Tag }

pub fn add_routes(edit router: http.Router<Bearer>) {
  router.change("POST /loads", open_load)
  router.change("POST /loads/:id/pickups", record_pickup)
  router.change("POST /loads/:id/delivery", deliver)
  router.with(reconcile.route_options, group => group.change("POST /loads/:id/finish", finish))
  router.read("GET /loads", list_loads)
  router.query("GET /loads/:id/pickups", list_pickups)
}

const max_sacks_per_load = 1_000

pub data Load {
  id: Id<Loads>,
  driver_id: Int,
  center_id: Int,
  opened_at: Moment,
  delivered_at: Moment?,
  finished_at: Moment?,
}

pub Load is Row
pub Load is Json { writes_null = true }

pub fn not_delivered() -> error.Error {
  error.conflict("This load hasn't been delivered.", code: "load_not_delivered")
}

// Fails if the load can't take another sack.
pub fn check_room(edit tx: Tx, books: Books, id: Int) {
  on_board = row.required(tx.one<Int>("select count(*) from {books.sacks()} where load_id = {id}"))
  if on_board >= max_sacks_per_load { fail error.conflict("This load is full.", code: "load_full") }
}

data NewLoad is Json { center_id: Int }

fn open_load(driver: Driver, edit tx: Tx, new: NewLoad) -> Created<Load> {
  if not accounts.all_have_role(edit tx, driver.user, [new.center_id], :center) {
    fail error.bad_request("There's no such counting center.", code: "unknown_center")
  }

  books = access.lock_books(edit tx, driver.user)
  Created(row.required(tx.execute_one<Load>("""
    insert into {books.loads()} (driver_id, center_id) values ({driver.user.id}, {new.center_id})
    returning *
    """)))
}

// Naming the shop too catches a sack that was declared by a shop that doesn't have it.
data NewPickup is Json { shop_id: Int, tag: Tag }

fn record_pickup(driver: Driver, edit tx: Tx, id: Int, new: NewPickup) -> Created<Pickup> {
  books = access.lock_books(edit tx, driver.user)
  load = error.found(tx.find<Load>(access.loads_seen_by(driver.user), id))
  if load.delivered_at is not none {
    fail error.conflict("This load has been delivered.", code: "load_delivered")
  }

  check_room(edit tx, books, id)

  sack = tx.one<Sack>(
    "select * from {books.sacks()} where tag = {new.tag} and shop_id = {new.shop_id}"
  ) else fail error.conflict("That shop hasn't declared that tag.", code: "not_declared")
  if sack.status != :declared { fail sacks.already_collected() }

  wanted = advance.advance_for(sack.declared_cents, history_of(edit tx, books, sack.shop_id))
  cents = advance.within_limit(wanted, advance_limits.of_shop(edit tx, books, sack.shop_id))
  ledger.post(edit tx, books, sack.id.value, :collected(cents))
  Created(row.required(tx.execute_one<Pickup>("""
    update {books.sacks()} set load_id = {id}, collected_at = now() where id = {sack.id} returning *
    """)))
}

fn history_of(edit tx: Tx, books: Books, shop_id: Int) -> List<PastSack> {
  tx.all<PastSack>("""
    select * from {books.sacks()} where shop_id = {shop_id} and count_id is not null
    order by count_id desc limit {advance.history_size}
    """)
}

// The driver or the center says that the load has arrived, which ends its pickups. Both may,
// so saying it again changes nothing.
fn deliver(user: User, edit tx: Tx, id: Int) -> Load {
  books = access.lock_books(edit tx, user)
  load = error.found(tx.find<Load>(access.loads_seen_by(user), id))
  if load.delivered_at is not none { return load }
  row.required(
    tx.execute_one<Load>(
      "update {books.loads()} set delivered_at = now() where id = {id} returning *"
    )
  )
}

// Says that everything which arrived has been counted, so that untagged counts can be matched by
// their contents. Saying it again keeps the first time, and tries the matches again.
fn finish(caller: CenterOrOperator, edit tx: Tx, id: Int) -> Load {
  books = access.lock_books(edit tx, caller.user)
  load = error.found(tx.find<Load>(access.loads_seen_by(caller.user), id))
  if load.delivered_at is none { fail not_delivered() }
  finished = row.required(tx.execute_one<Load>("""
    update {books.loads()} set finished_at = coalesce(finished_at, now()) where id = {id} returning *
    """))
  reconcile.narrow_down(edit tx, books, id)
  finished
}

fn list_loads(user: User, paging: Wanted<100>) -> Page<Load> {
  db.page<Load>(access.loads_seen_by(user), "id desc", paging.page())
}

fn list_pickups(user: User, edit tx: Tx, id: Int, paging: Wanted<100>) -> Page<Pickup> {
  _ = error.found(tx.find<Load>(access.loads_seen_by(user), id))
  tx.page<Pickup>(access.pickups_seen_by(user, id), "id", paging.page())
}
