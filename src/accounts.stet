// Each shop, driver, counting center and producer is one account, which an operator adds.
import error
import json { Json }
import sql { Row }
import server/auth
import server/db { Page, Tx }
import server/http { Created }
import server/owned { Wanted }
import server/row
import server/row_ids { Id }
import server/verbs { Verbs }
import ./access { Accounts, Bearer, Operator, Role, User }

pub fn add_routes(edit router: http.Router<Bearer>) {
  router.change("POST /accounts", add_account)
  router.read("GET /accounts", list_accounts)

  // A token is never stored, so a retry can't be sent the same one. It gets a new one.
  router.change("POST /accounts/:id/token", replace_token, key: :ignored)
  router.change("DELETE /accounts/:id/token", revoke_token)
}

pub type Name = Text where 1 <= it.char_count() <= 100

data NewAccount is Json { name: Name, role: Role }
data Account is Json, Row { id: Id<Accounts>, name: Text, role: Role }

fn add_account(operator: Operator, edit tx: Tx, new: NewAccount) -> Created<Account> {
  books = access.lock_books(edit tx, access.as_user(operator))
  Created(row.required(tx.execute_one<Account>("""
    insert into {books.accounts(operator)} (name, role) values ({new.name}, {new.role})
    returning *
    """)))
}

data Filter is http.Query { role: Role? = none }

fn list_accounts(user: User, filter: Filter, paging: Wanted<100>) -> Page<Account> {
  var rows = access.accounts_seen_by(user)
  if filter.role is some(role) { rows = rows.where("role = {role}") }
  db.page<Account>(rows, "id", paging.page())
}

// The account's last token stops working.
fn replace_token(operator: Operator, edit tx: Tx, id: Int) -> http.Response {
  check_token_is_stored(id)
  books = access.lock_books(edit tx, access.as_user(operator))
  token = auth.new_token()
  tx.must_change("update {books.accounts(operator)} set token_hash = {token.hash} where id = {id}")
  http.json_with_token(201, "token", token)
}

fn revoke_token(operator: Operator, edit tx: Tx, id: Int) {
  check_token_is_stored(id)
  books = access.lock_books(edit tx, access.as_user(operator))
  tx.must_change("update {books.accounts(operator)} set token_hash = null where id = {id}")
}

fn check_token_is_stored(id: Int) {
  if id == access.admin_id {
    fail error.conflict("To end the admin's token, change ADMIN_TOKEN.", code: "token_is_a_setting")
  }
}

// Returns whether each id is that of an account in this role, which the user may see.
pub fn all_have_role(edit tx: Tx, user: User, ids: [Int], role: Role) -> Bool {
  found = tx.all<Int>(
    "select id from {access.accounts_seen_by(user)} where id = any({ids}) and role = {role}"
  )
  found.size == Set.of(ids).size
}
