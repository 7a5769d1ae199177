// Matches counts to sacks in the database, as matching.stet decides, and moves the money.
import server/db { Tx }
import server/row
import ./access { Books }
import ./deposit { SackCents }
import ./ledger
import ./matching { Carried, Reason }

pub fn place_new_count(edit tx: Tx, books: Books, load_id: Int, count_id: Int, tag: Str?) {
  match matching.by_tag(tag, sacks_on(edit tx, books, load_id)) {
    :credit(sack_id) => credit(edit tx, books, count_id, sack_id, :tag)
    :hold(reason) => set_aside(edit tx, books, count_id, reason)
  }
}

fn sacks_on(edit tx: Tx, books: Books, load_id: Int) -> List<Carried> {
  tx.all<Carried>("""
    select sack.id, sack.tag, sack_count.id as count_id
    from {books.sacks()} left join {books.counts()} on sack_count.sack_id = sack.id
    where sack.load_id = {load_id} order by sack.id
    """)
}

// Matches a held count to a sack that has none.
fn credit(edit tx: Tx, books: Books, count_id: Int, sack_id: Int, reason: Reason) {
  require reason.status == :matched

  cents = row.required(tx.execute_one<SackCents>("""
    update {books.counts()} set sack_id = {sack_id}, status = {reason.status}, reason = {reason}
    where id = {count_id} and status = 'held' returning cents
    """))
  ledger.post(edit tx, books, sack_id, :counted(cents), count_id)
}

fn set_aside(edit tx: Tx, books: Books, count_id: Int, reason: Reason) {
  require reason.status != :matched

  tx.must_change("""
    update {books.counts()} set status = {reason.status}, reason = {reason} where id = {count_id}
    """)
}
