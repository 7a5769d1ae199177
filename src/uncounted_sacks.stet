// Each closing lists the sacks that were collected but have no count.
import error
import json { Json }
import sql { Row }
import server/db { Page, Tx }
import server/http
import server/owned { Wanted }
import server/verbs { Verbs }
import ./access { Bearer, Books, User }

pub fn add_routes(edit router: http.Router<Bearer>) {
  router.query("GET /closings/:id/uncounted-sacks", list_uncounted_sacks)
}

// Writes the next closing's list, and returns its length. A written-off sack is only listed if it
// was written off or lost a count in this period. However it loses one, that leaves a reversal.
pub fn write_list(edit tx: Tx, books: Books) -> Int {
  closing_id = books.next_closing_id
  tx.execute_and_count("""
    insert into {books.uncounted_sacks()} (closing_id, sack_id, is_written_off, load_id, is_load_finished)
    select {closing_id}, item.sack_id, item.is_written_off, item.load_id,
      (select load.finished_at is not null from {books.loads()} where load.id = item.load_id)
    from (
      select sack.id as sack_id, sack.status = 'written_off' as is_written_off, sack.load_id
      from {books.sacks()}
      where sack.status = 'collected'
        or (sack.status = 'written_off' and sack.written_off_in = {closing_id})
      union
      select entry.sack_id, true, (select sack.load_id from {books.sacks()} where sack.id = entry.sack_id)
      from {books.entries()}
      where entry.closing_id = {closing_id} and entry.kind = 'reversal'
        and (select sack.status from {books.sacks()} where sack.id = entry.sack_id) = 'written_off') item
    """)
}

data UncountedSack is Json, Row {
  closing_id: Int,
  sack_id: Int,
  tag: Text,
  shop_id: Int,
  load_id: Int?,
  collected_at: Moment?,
  declared_cents: Int,
  advance_cents: Int,
  is_written_off: Bool,
  is_load_finished: Bool,
}

// A closing that hasn't happened gets 404, so that it isn't taken for one with nothing missing.
fn list_uncounted_sacks(
  user: User,
  edit tx: Tx,
  id: Int,
  paging: Wanted<100>,
) -> Page<UncountedSack> {
  rows = list_for(user, id)
  if not access.has_closing(edit tx, id) { fail error.not_found() }
  tx.page<UncountedSack>(rows, "sack_id", paging.page())
}

// All of an UncountedSack's columns but `sack_id`. The sack's own are fixed once it's collected.
const columns: Sql = """
  listed.closing_id, listed.load_id, listed.is_written_off, listed.is_load_finished,
  sack.tag, sack.shop_id, sack.collected_at, sack.declared_cents, sack.advance_cents
  """

// Both queries give the rows whose sack the user sees, and differ only in speed. A page's cursor
// only narrows the table that `sack_id` comes from, and a plain join may read the other from its
// start for every page. So an operator goes through the list, and a shop through its own sacks.
// `limit 1` makes Postgres look the other row up by its key.
fn list_for(user: User, closing_id: Int) -> sql.Rows<UncountedSack> {
  (sacks, list) = (access.sacks_seen_by(user), access.whole_list(closing_id))
  if access.sees_every_sack(user) {
    return """
      select listed.sack_id, {columns} from {list} listed
        cross join lateral (select * from {sacks} where sack.id = listed.sack_id limit 1) sack
      """
  }

  """
    select sack.id as sack_id, {columns} from {sacks}
      cross join lateral (select * from {list} where uncounted_sack.sack_id = sack.id limit 1) listed
    where sack.id between (select min(sack_id) from {list}) and (select max(sack_id) from {list})
    """
}
