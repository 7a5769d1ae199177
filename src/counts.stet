// A counting center reports what was in each sack of a load, by producer.
import error
import format
import json { Json }
import sql { Row }
import server/db { Page, Tx }
import server/http { Created }
import server/owned { Wanted }
import server/row
import server/row_ids { Id }
import server/verbs { Verbs }
import ./access { Bearer, Center, Counts, User }
import ./accounts
import ./container_types { Valuation }
import ./contents { Item }
import ./deposit { Quantity, SackCents }
import ./loads { Load }
import ./matching { CountFacts, Reason, Status }
import ./reconcile
import ./sacks { Tag }

pub fn add_routes(edit router: http.Router<Bearer>) {
  router.with(reconcile.route_options, group => group.change("POST /loads/:id/counts", report))
  router.read("GET /counts", list_counts)
  router.query("GET /counts/:id", show_count)
}

pub data Count {
  id: Id<Counts>,
  load_id: Int,
  reference: Text,
  tag: Text?,
  cents: SackCents,
  status: Status,
  reason: Reason,
  sack_id: Int?,
  reported_at: Moment,
}

pub Count is Row
pub Count is Json { writes_null = true }

data Line is Json, Row { producer_id: Int, container_type_id: Int, quantity: Quantity }
data SavedLine is Row { count_id: Int, line: Line, deposit_cents: Int }

// The center's own name for a count. Without it, an untagged sack that's reported twice would look
// like two sacks.
type Reference = Text where 1 <= it.char_count() <= 100

// The tag is null if it was torn off. It can't be left out, so that a client's slip isn't taken for
// that.
data Report is Json { reference: Reference, tag: Tag??, lines: List<Line> }

fn report(center: Center, edit tx: Tx, id: Int, new: Report) -> Created<Count> {
  tag = error.check_field("tag", new.tag, "is needed, and is null if the sack had none")
  value = value_of_lines(edit tx, center, new.lines)

  books = access.lock_books(edit tx, center.user)
  load = error.found(tx.find<Load>(access.loads_seen_by(center.user), id))
  if load.delivered_at is none { fail loads.not_delivered() }

  // It's added as held, and then matched if it can be.
  added = tx.execute_one<CountFacts>("""
    insert into {books.counts()} (load_id, center_id, reference, tag, cents, status, reason)
    values ({id}, {load.center_id}, {new.reference}, {tag}, {value.cents}, 'held', 'untagged')
    on conflict (center_id, reference) do nothing returning *
    """)
    else fail error.conflict("A count has that reference.", code: "already_reported")
  _ = tx.insert_all(
    books.count_lines(),
    List.filled_by(new.lines.size, i => {
      SavedLine {
        count_id: added.id,
        line: new.lines[i],
        deposit_cents: value.priced[i].deposit_cents,
      }
    }),
  )

  reconcile.place_new_count(edit tx, books, added)
  Created(row.required(tx.find<Count>(books.counts(), added.id)))
}

// There may be no lines, if nothing in the sack had a deposit.
fn value_of_lines(edit tx: Tx, center: Center, lines: [Line]) -> Valuation {
  error.check(
    Set.of(lines.map(line => (line.producer_id, line.container_type_id))).size == lines.size,
    "A producer's container type is listed twice.",
    code: "repeated_line",
  )
  error.check(
    accounts.all_have_role(edit tx, center.user, lines.map(line => line.producer_id), :producer),
    "There's no such producer.",
    code: "unknown_producer",
  )
  container_types.price(edit tx, lines.map(line => {
    Item { container_type_id: line.container_type_id, quantity: line.quantity }
  }))
}

data Filter is http.Query { status: Status? = none, load_id: Int? = none, sack_id: Int? = none }

fn list_counts(user: User, filter: Filter, paging: Wanted<100>) -> Page<Count> {
  var rows = access.counts_seen_by(user)
  if filter.status is some(status) { rows = rows.where("status = {status}") }
  if filter.load_id is some(load_id) { rows = rows.where("load_id = {load_id}") }
  if filter.sack_id is some(sack_id) { rows = rows.where("sack_id = {sack_id}") }
  db.page<Count>(rows, "id", paging.page())
}

data CountWithLines { count: format.Flat<Count>, lines: List<Line> }
CountWithLines is Json { writes_null = true }

fn show_count(user: User, edit tx: Tx, id: Int) -> CountWithLines {
  count = error.found(tx.find<Count>(access.counts_seen_by(user), id))
  lines = tx.all<Line>("""
    select * from {access.count_lines_seen_by(user)} where count_id = {id}
    order by producer_id, container_type_id
    """)
  CountWithLines { count: format.Flat(count), lines }
}
