// A closing settles every entry since the last one. What it writes never changes.
import error
import json { Json }
import sql { Row }
import server/db { Page, Tx }
import server/http { Created }
import server/owned { Wanted }
import server/row
import server/verbs { Verbs }
import ./access { Bearer, Books, Operator, UncountedSack, User }
import ./invoices
import ./settlement { Outcome, Totals }

pub fn add_routes(edit router: http.Router<Bearer>) {
  router.with(http.Options { time_limit: 5m }, group => group.change("POST /closings", close))
  router.read("GET /closings", list_closings)
  router.query("GET /closings/:id/uncounted-sacks", list_uncounted_sacks)
  router.read("GET /settlements", list_settlements)
}

data Closing is Json, Row {
  id: Int,
  closed_at: Moment,
  credited_cents: Int,
  billed_cents: Int,
  payout_cents: Int,
  uncounted_sacks: Int,
  held_counts: Int,
}

fn close(operator: Operator, edit tx: Tx) -> Created<Closing> {
  books = access.lock_books(edit tx, access.as_user(operator))
  id = books.next_closing_id
  settlements = settle_shops(edit tx, books)
  billed_cents = invoices.bill_producers(edit tx, books)
  uncounted_sacks = record_uncounted_sacks(edit tx, books)
  held_counts =
    row.required(tx.one<Int>("select count(*) from {books.counts()} where status = 'held'"))

  // The database refuses this row unless the producers are billed just what the shops are credited.
  closing = row.required(tx.execute_one<Closing>("""
    insert into {books.closings()} (id, credited_cents, billed_cents, payout_cents, uncounted_sacks, held_counts)
    values ({id}, {settlements.sum(each => each.shop.totals.credited_cents)}, {billed_cents},
      {settlements.sum(each => each.outcome.payout_cents)}, {uncounted_sacks}, {held_counts})
    returning *
    """))
  books.start_next_period(edit tx)
  Created(closing)
}

data ShopTotals is Row { shop_id: Int, totals: Totals }
data NewSettlement is Row { closing_id: Int, shop: ShopTotals, outcome: Outcome }

// Each shop with an entry or a debt gets a settlement, so a debt is always in the last closing's.
fn settle_shops(edit tx: Tx, books: Books) -> List<NewSettlement> {
  closing_id = books.next_closing_id
  shops = tx.all<ShopTotals>("""
    select shop_id,
      coalesce(sum(cents) filter (where kind = 'advance'), 0)::bigint as advanced_cents,
      coalesce(sum(cents) filter (where kind in ('credit', 'reversal')), 0)::bigint as credited_cents,
      coalesce(-sum(cents) filter (where kind = 'deduction'), 0)::bigint as deducted_cents,
      coalesce(sum(cents) filter (where kind = 'debt'), 0)::bigint as debt_before_cents
    from (
      select shop_id, kind, cents from {books.entries()} where closing_id = {closing_id}
      union all
      select shop_id, 'debt', debt_after_cents from {books.settlements()}
      where closing_id = {closing_id - 1} and debt_after_cents > 0) item
    group by shop_id order by shop_id
    """)
  settlements = shops.map(shop => {
    NewSettlement { closing_id, shop, outcome: settlement.settle(shop.totals) }
  })

  _ = tx.insert_all(books.settlements(), settlements)
  settlements
}

// Returns how many there are. A written-off sack is only listed if it was written off or lost a
// count in this period. However it loses one, that leaves a reversal.
fn record_uncounted_sacks(edit tx: Tx, books: Books) -> Int {
  closing_id = books.next_closing_id
  tx.execute_and_count("""
    insert into {books.uncounted_sacks()} (closing_id, sack_id, is_written_off, load_id, is_load_finished)
    select {closing_id}, item.sack_id, item.is_written_off, item.load_id,
      (select load.finished_at is not null from {books.loads()} where load.id = item.load_id)
    from (
      select sack.id as sack_id, sack.status = 'written_off' as is_written_off, sack.load_id
      from {books.sacks()}
      where sack.status = 'collected'
        or (sack.status = 'written_off' and sack.written_off_in = {closing_id})
      union
      select entry.sack_id, true, (select sack.load_id from {books.sacks()} where sack.id = entry.sack_id)
      from {books.entries()}
      where entry.closing_id = {closing_id} and entry.kind = 'reversal'
        and (select sack.status from {books.sacks()} where sack.id = entry.sack_id) = 'written_off') item
    """)
}

fn list_closings(operator: Operator, paging: Wanted<100>) -> Page<Closing> {
  db.page<Closing>(access.all_closings(operator), "id desc", paging.page())
}

// A closing that hasn't happened gets 404, so that it isn't taken for one with nothing missing.
fn list_uncounted_sacks(
  user: User,
  edit tx: Tx,
  id: Int,
  paging: Wanted<100>,
) -> Page<UncountedSack> {
  rows = access.uncounted_sacks_seen_by(user, id)
  if not access.has_closing(edit tx, id) { fail error.not_found() }
  tx.page<UncountedSack>(rows, "sack_id", paging.page())
}

data Settlement is Json, Row {
  closing_id: Int,
  shop_id: Int,
  advanced_cents: Int,
  credited_cents: Int,
  deducted_cents: Int,
  debt_before_cents: Int,
  payout_cents: Int,
  debt_after_cents: Int,
}

data Filter is http.Query { closing_id: Int? = none }

fn list_settlements(user: User, filter: Filter, paging: Wanted<100>) -> Page<Settlement> {
  var rows = access.settlements_seen_by(user)
  if filter.closing_id is some(closing_id) { rows = rows.where("closing_id = {closing_id}") }
  db.page<Settlement>(rows, "closing_id desc, shop_id desc", paging.page())
}
