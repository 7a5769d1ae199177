// The shops' accounts. Entries are only ever added, and each belongs to the next closing.
import json { Json }
import sql { Row }
import server/db { Page, Tx }
import server/http
import server/owned { Wanted }
import server/row
import server/verbs { Verbs }
import ./access { Bearer, Books, User }
import ./standing { Event, Kind, Standing }

pub fn add_routes(edit router: http.Router<Bearer>) { router.read("GET /entries", list_entries) }

data SackMoney is Row { id: Int, shop_id: Int, count_id: Int?, standing: Standing }

data NewEntry is Row {
  closing_id: Int,
  shop_id: Int,
  sack_id: Int,
  count_id: Int?,
  kind: Kind,
  cents: Int,
}

// Saves what an event does to a sack's standing, along with the entries that it makes. A credit
// or a reversal names its count, which is how the count's producers come to be billed.
pub fn post(edit tx: Tx, books: Books, sack_id: Int, event: Event, count_id: Int? = none) {
  sack = row.required(tx.find<SackMoney>(books.sacks(), sack_id))
  var after = copy sack
  for posting in after.standing.apply(event) {
    tx.insert(books.entries(), NewEntry {
      closing_id: books.next_closing_id,
      shop_id: sack.shop_id,
      sack_id,
      count_id: if posting.kind is :credit | :reversal { count_id } else { none },
      kind: posting.kind,
      cents: posting.cents,
    })
  }

  after.count_id = if after.standing.counted_cents is none { none } else { count_id }
  tx.save(books.sacks(), sack, after)
}

data Entry {
  id: Int,
  closing_id: Int,
  shop_id: Int,
  sack_id: Int,
  count_id: Int?,
  kind: Kind,
  cents: Int,
  posted_at: Moment,
}

Entry is Row
Entry is Json { writes_null = true }

data Filter is http.Query { closing_id: Int? = none, shop_id: Int? = none, sack_id: Int? = none }

fn list_entries(user: User, filter: Filter, paging: Wanted<100>) -> Page<Entry> {
  var rows = access.entries_seen_by(user)
  if filter.closing_id is some(closing_id) { rows = rows.where("closing_id = {closing_id}") }
  if filter.shop_id is some(shop_id) { rows = rows.where("shop_id = {shop_id}") }
  if filter.sack_id is some(sack_id) { rows = rows.where("sack_id = {sack_id}") }
  db.page<Entry>(rows, "id", paging.page())
}
