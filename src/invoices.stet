// Producers are billed from the same entries that credit the shops.
import error
import format
import json { Json }
import sql { Row }
import server/db { Page, Tx }
import server/http
import server/owned { Wanted }
import server/row
import server/verbs { Verbs }
import ./access { Bearer, Books, User }

pub fn add_routes(edit router: http.Router<Bearer>) {
  router.read("GET /invoices", list_invoices)
  router.query("GET /invoices/:id", show_invoice)
}

// Writes the next closing's invoices, and returns their total.
pub fn bill_producers(edit tx: Tx, books: Books) -> Int {
  closing_id = books.next_closing_id
  tx.execute("""
    insert into {books.invoice_lines()} (closing_id, producer_id, container_type_id, quantity, deposit_cents)
    select {closing_id}, net.producer_id, net.container_type_id, net.quantity, net.deposit_cents
    from (
      select count_line.producer_id, count_line.container_type_id, count_line.deposit_cents,
        sum(count_line.quantity * case when entry.kind = 'credit' then 1 else -1 end) as quantity
      from {books.entries()} join {books.count_lines()} on count_line.count_id = entry.count_id
      where entry.closing_id = {closing_id}
      group by count_line.producer_id, count_line.container_type_id, count_line.deposit_cents) net
    where net.quantity <> 0
    """)
  tx.execute("""
    insert into {books.invoices()} (closing_id, producer_id, total_cents)
    select {closing_id}, invoice_line.producer_id, sum(invoice_line.cents) from {books.invoice_lines()}
    where invoice_line.closing_id = {closing_id}
    group by invoice_line.producer_id order by invoice_line.producer_id
    """)
  row.required(tx.one<Int>("""
    select coalesce(sum(total_cents), 0)::bigint from {books.invoices()} where closing_id = {closing_id}
    """))
}

// A negative total is a credit note, for counts that were billed earlier and then taken back.
data Invoice is Json, Row { id: Int, closing_id: Int, producer_id: Int, total_cents: Int }

data Filter is http.Query { closing_id: Int? = none }

fn list_invoices(user: User, filter: Filter, paging: Wanted<100>) -> Page<Invoice> {
  var rows = access.invoices_seen_by(user)
  if filter.closing_id is some(closing_id) { rows = rows.where("closing_id = {closing_id}") }
  db.page<Invoice>(rows, "id desc", paging.page())
}

data Line is Json, Row { container_type_id: Int, quantity: Int, deposit_cents: Int, cents: Int }
data InvoiceWithLines is Json { invoice: format.Flat<Invoice>, lines: List<Line> }

fn show_invoice(user: User, edit tx: Tx, id: Int) -> InvoiceWithLines {
  invoice = error.found(tx.find<Invoice>(access.invoices_seen_by(user), id))
  lines = tx.all<Line>("""
    select * from {access.invoice_lines_seen_by(user)}
    where closing_id = {invoice.closing_id} and producer_id = {invoice.producer_id}
    order by container_type_id
    """)
  InvoiceWithLines { invoice: format.Flat(invoice), lines }
}
