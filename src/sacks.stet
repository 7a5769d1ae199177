// Shops declare what's in each tagged sack.
import error
import json { Json }
import sql { Row }
import server/db { Page, Tx }
import server/http { Created }
import server/owned { Wanted }
import server/row
import server/row_ids { Id }
import server/verbs { Verbs }
import ./access { Bearer, Sacks, Shop, User }
import ./container_types
import ./contents { Item }
import ./deposit { SackCents }
import ./standing { AdvanceStatus }

pub fn add_routes(edit router: http.Router<Bearer>) {
  router.change("POST /sacks", declare)
  router.change("DELETE /sacks/:id", withdraw)
  router.read("GET /sacks", list_sacks)
  router.read("GET /sacks/:id", show_sack)
}

const max_waiting_sacks = 1_000

// A tag has one spelling, so that a shop's and a center's readings of it can't differ by case.
const tag_characters = ascii_set_where(c => c is 'A'..='Z' | '0'..='9' | '-')

pub type Tag = Text where is_tag(it), "must be 1 to 40 capital letters, digits or hyphens"

fn is_tag(text: Str) -> Bool {
  1 <= text.size <= 40 and text.bytes.all(c => tag_characters.has(c))
}

pub type Status = declared | collected | counted | written_off
pub Status is Json
pub Status is Row

pub data Sack {
  id: Id<Sacks>,
  tag: Text,
  shop_id: Int,
  status: Status,
  contents: json.AsText<List<Item>>,
  declared_cents: SackCents,
  declared_at: Moment,
  load_id: Int?,
  collected_at: Moment?,
  advance_status: AdvanceStatus,
  advance_cents: SackCents,
  count_id: Int?,
  counted_cents: SackCents?,
}

pub Sack is Row
pub Sack is Json { writes_null = true }

pub fn already_collected() -> error.Error {
  error.conflict("That sack has left its shop.", code: "already_collected")
}

data Declaration is Json { tag: Tag, contents: List<Item> }

fn declare(shop: Shop, edit tx: Tx, new: Declaration) -> Created<Sack> {
  error.check(not new.contents.is_empty(), "A sack can't be empty.", code: "empty_sack")
  error.check(
    Set.of(new.contents.map(item => item.container_type_id)).size == new.contents.size,
    "A container type is listed twice.",
    code: "repeated_line",
  )
  declared_cents = container_types.price(edit tx, new.contents).cents

  books = access.lock_books(edit tx, shop.user)
  waiting = row.required(
    tx.one<Int>(
      "select count(*) from {books.sacks()} where shop_id = {shop.user.id} and status = 'declared'"
    )
  )
  if waiting >= max_waiting_sacks {
    fail error.conflict("Too many sacks are waiting for a pickup.", code: "too_many_sacks")
  }

  added = tx.execute_one<Sack>("""
    insert into {books.sacks()} (tag, shop_id, contents, declared_cents)
    values ({new.tag}, {shop.user.id}, {json.AsText(new.contents)}, {declared_cents})
    on conflict (tag) do nothing returning *
    """)
  Created(added else fail error.conflict("That tag has been used.", code: "tag_taken"))
}

// A shop corrects a declaration by withdrawing it, which frees its tag. An operator can too, as
// when a shop has mistyped its tag as another's.
fn withdraw(user: User, edit tx: Tx, id: Int) {
  books = access.lock_books(edit tx, user)
  sack = error.found(tx.find<Sack>(access.sacks_seen_by(user), id))
  if sack.status != :declared { fail already_collected() }

  // If an operator once assigned it a count, the credit and its reversal stay.
  tx.must_change("delete from {books.sacks()} where id = {sack.id}")
}

data Filter is http.Query { shop_id: Int? = none, tag: Tag? = none, status: Status? = none }

fn list_sacks(user: User, filter: Filter, paging: Wanted<100>) -> Page<Sack> {
  var rows = access.sacks_seen_by(user)
  if filter.shop_id is some(shop_id) { rows = rows.where("shop_id = {shop_id}") }
  if filter.tag is some(tag) { rows = rows.where("tag = {tag}") }
  if filter.status is some(status) { rows = rows.where("status = {status}") }
  db.page<Sack>(rows, "id", paging.page())
}

fn show_sack(user: User, id: Int) -> Sack {
  error.found(db.find<Sack>(access.sacks_seen_by(user), id))
}
