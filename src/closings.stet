// A closing settles every entry since the last one. What it writes never changes.
import json { Json }
import sql { Row }
import server/db { Page, Tx }
import server/http { Created }
import server/owned { Wanted }
import server/row
import server/verbs { Verbs }
import ./access { Bearer, Books, Operator, User }
import ./invoices
import ./settlement { Outcome, Totals }
import ./uncounted_sacks

pub fn add_routes(edit router: http.Router<Bearer>) {
  router.with(http.Options { time_limit: 5m }, group => group.change("POST /closings", close))
  router.read("GET /closings", list_closings)
  router.read("GET /settlements", list_settlements)
}

data Closing is Json, Row {
  id: Int,
  closed_at: Moment,
  credited_cents: Int,
  billed_cents: Int,
  payout_cents: Int,
  uncounted_sacks: Int,
  held_counts: Int,
}

fn close(operator: Operator, edit tx: Tx) -> Created<Closing> {
  books = access.lock_books(edit tx, access.as_user(operator))
  id = books.next_closing_id
  settlements = settle_shops(edit tx, books)
  billed_cents = invoices.bill_producers(edit tx, books)
  listed_sacks = uncounted_sacks.write_list(edit tx, books)
  held_counts =
    row.required(tx.one<Int>("select count(*) from {books.counts()} where status = 'held'"))

  // The database refuses this row unless the producers are billed just what the shops are credited.
  closing = row.required(tx.execute_one<Closing>("""
    insert into {books.closings()} (id, credited_cents, billed_cents, payout_cents, uncounted_sacks, held_counts)
    values ({id}, {settlements.sum(each => each.shop.totals.credited_cents)}, {billed_cents},
      {settlements.sum(each => each.outcome.payout_cents)}, {listed_sacks}, {held_counts})
    returning *
    """))
  books.start_next_period(edit tx)
  Created(closing)
}

data ShopTotals is Row { shop_id: Int, totals: Totals }
data NewSettlement is Row { closing_id: Int, shop: ShopTotals, outcome: Outcome }

// Each shop with an entry or a debt gets a settlement, so a debt is always in the last closing's.
fn settle_shops(edit tx: Tx, books: Books) -> List<NewSettlement> {
  closing_id = books.next_closing_id
  shops = tx.all<ShopTotals>("""
    select shop_id,
      coalesce(sum(cents) filter (where kind = 'advance'), 0)::bigint as advanced_cents,
      coalesce(sum(cents) filter (where kind in ('credit', 'reversal')), 0)::bigint as credited_cents,
      coalesce(-sum(cents) filter (where kind = 'deduction'), 0)::bigint as deducted_cents,
      coalesce(sum(cents) filter (where kind = 'debt'), 0)::bigint as debt_before_cents
    from (
      select shop_id, kind, cents from {books.entries()} where closing_id = {closing_id}
      union all
      select shop_id, 'debt', debt_after_cents from {books.settlements()}
      where closing_id = {closing_id - 1} and debt_after_cents > 0) item
    group by shop_id order by shop_id
    """)
  settlements = shops.map(shop => {
    NewSettlement { closing_id, shop, outcome: settlement.settle(shop.totals) }
  })

  _ = tx.insert_all(books.settlements(), settlements)
  settlements
}

fn list_closings(operator: Operator, paging: Wanted<100>) -> Page<Closing> {
  db.page<Closing>(access.all_closings(operator), "id desc", paging.page())
}

data Settlement is Json, Row {
  closing_id: Int,
  shop_id: Int,
  advanced_cents: Int,
  credited_cents: Int,
  deducted_cents: Int,
  debt_before_cents: Int,
  payout_cents: Int,
  debt_after_cents: Int,
}

data Filter is http.Query { closing_id: Int? = none }

fn list_settlements(user: User, filter: Filter, paging: Wanted<100>) -> Page<Settlement> {
  var rows = access.settlements_seen_by(user)
  if filter.closing_id is some(closing_id) { rows = rows.where("closing_id = {closing_id}") }
  db.page<Settlement>(rows, "closing_id desc, shop_id desc", paging.page())
}
