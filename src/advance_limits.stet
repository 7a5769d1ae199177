// Each shop has a limit on the total of its outstanding advances, which an operator may set.
import error
import json { Json }
import server/db { Tx }
import server/http
import server/row
import server/verbs { Verbs }
import ./access { Bearer, Books, Operator, User }
import ./advance { AdvanceLimit, Limit }

pub fn add_routes(edit router: http.Router<Bearer>) {
  router.read("GET /accounts/:id/advance-limit", show_limit)
  router.change("POST /accounts/:id/advance-limit", change_limit)
}

fn show_limit(user: User, id: Int) -> AdvanceLimit {
  error.found(
    db.one<AdvanceLimit>("select * from {access.advance_limits_seen_by(user)} where shop_id = {id}")
  )
}

data NewLimit is Json { limit_cents: Limit }

fn change_limit(operator: Operator, edit tx: Tx, id: Int, new: NewLimit) -> AdvanceLimit {
  books = access.lock_books(edit tx, access.as_user(operator))
  tx.must_change("""
    update {books.accounts(operator)} set advance_limit_cents = {new.limit_cents}
    where id = {id} and role = 'shop'
    """)
  of_shop(edit tx, books, id)
}

pub fn of_shop(edit tx: Tx, books: Books, shop_id: Int) -> AdvanceLimit {
  row.required(
    tx.one<AdvanceLimit>("select * from {books.advance_limits()} where shop_id = {shop_id}")
  )
}
