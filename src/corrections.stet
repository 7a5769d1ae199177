// What operators do about the counts and sacks that didn't match by themselves, or matched wrongly.
import error
import format
import json { Json }
import server/db { Page, Tx }
import server/http
import server/owned { Wanted }
import server/row
import server/verbs { Verbs }
import ./access { Bearer, Operator }
import ./contents
import ./counts { Count }
import ./ledger
import ./loads { Load }
import ./matching { CountWithContents }
import ./reconcile
import ./sacks { Sack }

pub fn add_routes(edit router: http.Router<Bearer>) {
  router.query("GET /counts/:id/candidates", list_candidates)
  router.with(reconcile.route_options, group => {
    group.change("POST /counts/:id/assignment", assign)
    group.change("DELETE /counts/:id/assignment", release)
    group.change("POST /counts/:id/void", void)
    group.change("POST /sacks/:id/move", move)
  })

  router.change("POST /sacks/:id/write-off", write_off)
}

data Candidate { sack: format.Flat<Sack>, fits: Bool }
Candidate is Json { writes_null = true }

// Lists the sacks that are missing from a count's load, and whether the count fits each.
fn list_candidates(
  operator: Operator,
  edit tx: Tx,
  id: Int,
  paging: Wanted<100>,
) -> Page<Candidate> {
  user = access.as_user(operator)
  count = error.found(tx.find<Count>(access.counts_seen_by(user), id))
  missing = access.sacks_seen_by(user).where("load_id = {count.load_id} and count_id is null")
  page = tx.page<Sack>(missing, "id", paging.page())

  rows =
    reconcile.counts_with_contents(access.counts_seen_by(user), access.count_lines_seen_by(user))
  counted = row.required(tx.find<CountWithContents>(rows, id)).counted
  items = page.items.map(sack => {
    fits = contents.fits(counted, contents.of(sack.contents.value))
    Candidate { sack: format.Flat(sack), fits }
  })

  Page { items, next: page.next }
}

data Assignment is Json { sack_id: Int }

// The sack may be from another load, or from none, since drivers make mistakes too.
fn assign(operator: Operator, edit tx: Tx, id: Int, to: Assignment) -> Count {
  books = access.lock_books(edit tx, access.as_user(operator))
  count = error.found(tx.find<Count>(books.counts(), id))
  if count.status != :held {
    fail error.conflict("That count isn't held.", code: "not_held")
  }

  sack = tx.find<Sack>(books.sacks(), to.sack_id)
    else fail error.bad_request("There's no such sack.", code: "unknown_sack")
  if sack.count_id is not none { fail already_counted() }

  reconcile.credit(edit tx, books, id, to.sack_id, :operator)
  reconcile.narrow_down(edit tx, books, count.load_id)
  if sack.load_id is some(load_id) and load_id != count.load_id {
    reconcile.narrow_down(edit tx, books, load_id)
  }

  row.required(tx.find<Count>(books.counts(), id))
}

// Takes a count back from the wrong sack. It's then held until an operator assigns it.
fn release(operator: Operator, edit tx: Tx, id: Int) -> Count {
  books = access.lock_books(edit tx, access.as_user(operator))
  _ = error.found(tx.find<Count>(books.counts(), id))
  sack = reconcile.sack_of(edit tx, books, id)
    else fail error.conflict("That count isn't matched.", code: "not_matched")

  reconcile.take_back_and_undo_doubts(edit tx, books, id, sack, :released)
  row.required(tx.find<Count>(books.counts(), id))
}

// Cancels a count that's wrong, or a duplicate. This doesn't narrow the load down, because a
// recount may be on its way, and that could be the missing sack too.
fn void(operator: Operator, edit tx: Tx, id: Int) -> Count {
  books = access.lock_books(edit tx, access.as_user(operator))
  if reconcile.sack_of(edit tx, books, id) is some(sack) {
    reconcile.take_back_and_undo_doubts(edit tx, books, id, sack, :voided)
  } else {
    reconcile.set_reason(edit tx, books, id, :voided)
  }

  row.required(tx.find<Count>(books.counts(), id))
}

// Gives up on a missing sack, which deducts its advance. It's still credited if it turns up.
fn write_off(operator: Operator, edit tx: Tx, id: Int) -> Sack {
  books = access.lock_books(edit tx, access.as_user(operator))
  sack = error.found(tx.find<Sack>(books.sacks(), id))
  match sack.status {
    :declared => fail not_collected()
    :counted => fail already_counted()
    :written_off => sack
    :collected => {
      ledger.post(edit tx, books, id, :written_off)
      row.required(
        tx.execute_one<Sack>(
          "update {books.sacks()} set written_off_in = {books.next_closing_id} where id = {id} returning *"
        )
      )
    }
  }
}

data Move is Json { load_id: Int }

// Puts a missing sack on the load that it was really on.
fn move(operator: Operator, edit tx: Tx, id: Int, to: Move) -> Sack {
  // It's no second pickup and no write-off. Money only moves as a count is matched or taken back.
  claim before ledger.post(_, _, _, event, _) { event is :counted(_) | :count_taken_back }

  books = access.lock_books(edit tx, access.as_user(operator))
  sack = error.found(tx.find<Sack>(books.sacks(), id))
  if tx.find<Load>(books.loads(), to.load_id) is none {
    fail error.bad_request("There's no such load.", code: "unknown_load")
  }

  if sack.count_id is not none { fail already_counted() }
  old_load_id = sack.load_id else fail not_collected()
  if old_load_id == to.load_id { return sack }
  loads.check_room(edit tx, books, to.load_id)

  tx.must_change("update {books.sacks()} set load_id = {to.load_id} where id = {id}")
  reconcile.undo_doubts(edit tx, books, to.load_id)
  reconcile.narrow_down(edit tx, books, to.load_id)
  reconcile.narrow_down(edit tx, books, old_load_id)
  row.required(tx.find<Sack>(books.sacks(), id))
}

fn not_collected() -> error.Error {
  error.conflict("That sack hasn't been collected.", code: "not_collected")
}

fn already_counted() -> error.Error {
  error.conflict("That sack has been counted.", code: "already_counted")
}
