// Who is calling, and which rows they may reach. A statement takes each table from one of these
// functions, so a handler can't forget whose the rows are.

import error
import json { Json }
import keys
import sql { Row }
import server/auth
import server/db { Tx }
import server/http { SignedIn, Staff }
import server/row
import server/row_ids { Id }
import server/tables
import server/verbs { NoDatabase }
import ./advance { AdvanceLimit }
import ./deposit { Deposit }

// ## Callers

// The library knows a role by its position, and takes the last to be staff. Add new ones before it.
pub type Role = shop | driver | center | producer | operator
pub Role is Json
pub Role is Row

// The first migration adds this account, which is an operator.
pub const admin_id = 1

data TokenOwner is Row { id: Int, role: Role }

// Who signed in, and by which token. The admin's has no hash.
pub type Bearer { account_id: Int, token_hash: [u8; 32]? }

// The admin's token is a setting. Every other is stored, as its hash.
pub fn sign_in(request: http.SignInRequest, admin_token: keys.Key) -> auth.SignIn<Bearer> {
  proof = auth.verify_key("ADMIN_TOKEN", request.bearer(), admin_token) catch e {
    return auth.key_unavailable(e)
  }

  if proof is not none {
    admin = Bearer { account_id: admin_id, token_hash: none }
    return auth.by_proof_lookup_with_id(proof, _ => :found(admin, Int(Role.operator)), account_of)
  }

  auth.by_hash_with_id(request.bearer(), hash => {
    owner = Accounts.whole().find_by_token<TokenOwner>("token_hash", hash) else return :unknown
    :found(Bearer { account_id: owner.id, token_hash: hash }, Int(owner.role))
  }, account_of)
}

// Idempotency keys go by this, so they outlast a token.
fn account_of(bearer: Bearer) -> Text { "{bearer.account_id}" }

pub type Operator = Staff<Bearer>

// Anyone who is signed in. The functions below decide from the role which rows they see.
pub check User { pub readonly id: Int, pub readonly role: Role, token_hash: [u8; 32]? }

pub User is verbs.Caller<Bearer> {
  checks = []
  fn admit(take by: SignedIn<Bearer>, _given: (), edit _tx: NoDatabase) -> User { user_of(by) }
}

pub check Shop { pub readonly user: User }

pub Shop is verbs.Caller<Bearer> {
  checks = ["shop"]
  fn admit(take by: SignedIn<Bearer>, _given: (), edit _tx: NoDatabase) -> Shop {
    Shop { user: user_in_role(by, :shop) }
  }
}

pub check Driver { pub readonly user: User }

pub Driver is verbs.Caller<Bearer> {
  checks = ["driver"]
  fn admit(take by: SignedIn<Bearer>, _given: (), edit _tx: NoDatabase) -> Driver {
    Driver { user: user_in_role(by, :driver) }
  }
}

pub check Center { pub readonly user: User }

pub Center is verbs.Caller<Bearer> {
  checks = ["center"]
  fn admit(take by: SignedIn<Bearer>, _given: (), edit _tx: NoDatabase) -> Center {
    Center { user: user_in_role(by, :center) }
  }
}

pub check CenterOrOperator { pub readonly user: User }

pub CenterOrOperator is verbs.Caller<Bearer> {
  checks = ["center or operator"]
  fn admit(take by: SignedIn<Bearer>, _given: (), edit _tx: NoDatabase) -> CenterOrOperator {
    user = user_of(by)
    if user.role is not :center | :operator { fail error.forbidden() }
    CenterOrOperator { user }
  }
}

fn user_in_role(caller: SignedIn<Bearer>, role: Role) -> User {
  user = user_of(caller)
  if user.role != role { fail error.forbidden() }
  user
}

pub fn as_user(operator: Operator) -> User { user_of(http.caller_of_staff(operator)) }

fn user_of(caller: SignedIn<Bearer>) -> User {
  User { id: caller.id.account_id, role: Role.all[caller.role], token_hash: caller.id.token_hash }
}

// ## The books

type BooksRow {}
BooksRow is tables.Shared { name = "books" }

// Shows that this transaction has locked the books. It's the only way to write any table, so writes
// take turns, and each falls wholly before or after a closing or a token's revocation. Its
// methods reach everyone's rows, so first find the caller's row by a `seen_by` function.
pub check Books { pub readonly next_closing_id: Int }

// Call this before reading anything that a write depends on. It fails with 401 if the user's token
// has ended since they signed in.
pub fn lock_books(edit tx: Tx, user: User) -> Books {
  next = tx.one<Int>("select next_closing_id from {BooksRow.rows()} where id = 1 for update")

  // This needs a statement of its own, to see what was committed while it waited for the lock.
  if user.token_hash is some(hash) {
    owner = tx.one<Int>("select id from {Accounts.rows()} where token_hash = {hash}")
    if owner != user.id { fail error.new(401, code: "token_revoked") }
  }

  Books { next_closing_id: row.required(next) }
}

// Entries that are posted from now on belong to the closing after this one.
pub fn Books.start_next_period(self, edit tx: Tx) {
  tx.must_change(
    "update {BooksRow.rows()} set next_closing_id = {@next_closing_id + 1} where id = 1"
  )
}

// ## Accounts

pub type Accounts {}

Accounts is tables.Shared {
  name = "account"
  fixed = ["role"]
}

pub Accounts is row_ids.Table {
  Key = Int
  fn column() -> row_ids.Column { Accounts.whole().ids_in("id") }
}

pub fn Books.accounts(self, _: Operator) -> sql.Writable<Accounts, sql.Everyone> { Accounts.rows() }

// Drivers have to name shops and centers, and centers have to name producers.
pub fn accounts_seen_by(user: User) -> sql.Rows<Accounts> {
  Accounts.rows().read_only().where(match user.role {
    :operator => "true"
    :driver => "id = {user.id} or role in ('shop', 'center')"
    :center => "id = {user.id} or role = 'producer'"
    :shop | :producer => "id = {user.id}"
  })
}

// ## Container types

pub type ContainerTypes {}
pub data ContainerType is Json, Row { id: Id<ContainerTypes>, name: Text, deposit_cents: Deposit }

ContainerTypes is tables.Unowned {
  name = "container_type"
  Public = ContainerType
}

pub ContainerTypes is row_ids.Table {
  Key = Int
  fn column() -> row_ids.Column { ContainerTypes.whole().ids_in("id") }
}

pub fn container_types() -> sql.Rows<ContainerType> { ContainerTypes.readable() }

pub fn Books.container_types(
  self,
  operator: Operator,
) -> sql.Writable<ContainerTypes, sql.Everyone> {
  ContainerTypes.whole().for_staff(operator)
}

// ## Sacks

pub type Sacks {}

Sacks is tables.Shared {
  name = "sack"
  fixed = ["tag", "shop_id", "contents", "declared_cents"]
}

pub Sacks is row_ids.Table {
  Key = Int
  fn column() -> row_ids.Column { Sacks.whole().ids_in("id") }
}

pub fn Books.sacks(self) -> sql.Writable<Sacks, sql.Everyone> { Sacks.rows() }

// A center mustn't know what was declared, so that its count is its own.
pub fn sacks_seen_by(user: User) -> sql.Rows<Sacks> {
  Sacks.rows().read_only().where(match user.role {
    :operator => "true"
    :shop => "shop_id = {user.id}"
    :driver | :center | :producer => fail error.forbidden()
  })
}

pub fn sees_every_sack(user: User) -> Bool { user.role == :operator }

// ## Loads

pub type Loads {}

Loads is tables.Shared {
  name = "load"
  fixed = ["driver_id", "center_id"]
}

pub Loads is row_ids.Table {
  Key = Int
  fn column() -> row_ids.Column { Loads.whole().ids_in("id") }
}

pub fn Books.loads(self) -> sql.Writable<Loads, sql.Everyone> { Loads.rows() }

pub fn loads_seen_by(user: User) -> sql.Rows<Loads> {
  Loads.rows().read_only().where(match user.role {
    :operator => "true"
    :driver => "driver_id = {user.id}"
    :center => "center_id = {user.id}"
    :shop | :producer => fail error.forbidden()
  })
}

// What a driver or a center may know of a sack, which is nothing that its shop declared or is paid.
pub data Pickup is Json, Row { id: Id<Sacks>, tag: Text, shop_id: Int, collected_at: Moment? }

pub fn pickups_seen_by(user: User, load_id: Int) -> sql.Rows<Pickup> {
  """
    select id, tag, shop_id, collected_at from {Sacks.rows()}
    where load_id in (select id from {loads_seen_by(user)}) and load_id = {load_id}
    """
}

// ## Counts

pub type Counts {}

Counts is tables.Shared {
  name = "sack_count"
  fixed = ["load_id", "center_id", "tag", "cents"]
}

pub Counts is row_ids.Table {
  Key = Int
  fn column() -> row_ids.Column { Counts.whole().ids_in("id") }
}

pub type CountLines {}
CountLines is tables.Shared { name = "count_line" }

pub fn Books.counts(self) -> sql.Writable<Counts, sql.Everyone> { Counts.rows() }
pub fn Books.count_lines(self) -> sql.Writable<CountLines, sql.Everyone> { CountLines.rows() }

pub fn counts_seen_by(user: User) -> sql.Rows<Counts> {
  Counts.rows().read_only().where(match user.role {
    :operator => "true"
    :center => "center_id = {user.id}"
    :shop => "sack_id in (select id from {Sacks.rows()} where sack.shop_id = {user.id})"
    :driver | :producer => fail error.forbidden()
  })
}

pub fn count_lines_seen_by(user: User) -> sql.Rows<CountLines> {
  CountLines.rows().read_only().where("count_id in (select id from {counts_seen_by(user)})")
}

// ## Money

pub type Entries {}
Entries is tables.Shared { name = "entry" }

pub fn Books.entries(self) -> sql.Writable<Entries, sql.Everyone> { Entries.rows() }

pub fn entries_seen_by(user: User) -> sql.Rows<Entries> {
  Entries.rows().read_only().where(match user.role {
    :operator => "true"
    :shop => "shop_id = {user.id}"
    :driver | :center | :producer => fail error.forbidden()
  })
}

// ## Advance limits

fn all_advance_limits() -> sql.Rows<AdvanceLimit> {
  """
    select id as shop_id, advance_limit_cents as limit_cents,
      (select coalesce(sum(sack.advance_cents), 0)::bigint from {Sacks.rows()}
        where sack.shop_id = account.id and sack.advance_status = 'outstanding') as outstanding_cents
    from {Accounts.rows()} where role = 'shop'
    """
}

pub fn Books.advance_limits(self) -> sql.Rows<AdvanceLimit> { all_advance_limits() }

pub fn advance_limits_seen_by(user: User) -> sql.Rows<AdvanceLimit> {
  all_advance_limits().where(match user.role {
    :operator => "true"
    :shop => "shop_id = {user.id}"
    :driver | :center | :producer => fail error.forbidden()
  })
}

// ## Closings

pub type Closings {}
Closings is tables.Shared { name = "closing" }

pub type Settlements {}
Settlements is tables.Shared { name = "settlement" }

pub fn Books.closings(self) -> sql.Writable<Closings, sql.Everyone> { Closings.rows() }
pub fn Books.settlements(self) -> sql.Writable<Settlements, sql.Everyone> { Settlements.rows() }

pub fn all_closings(_: Operator) -> sql.Rows<Closings> { Closings.rows().read_only() }

// Its totals are for operators, but that a closing has happened is no secret.
pub fn has_closing(edit tx: Tx, id: Int) -> Bool {
  tx.one<Int>("select id from {Closings.rows()} where id = {id}") is not none
}

pub fn settlements_seen_by(user: User) -> sql.Rows<Settlements> {
  Settlements.rows().read_only().where(match user.role {
    :operator => "true"
    :shop => "shop_id = {user.id}"
    :driver | :center | :producer => fail error.forbidden()
  })
}

pub type Invoices {}
Invoices is tables.Shared { name = "invoice" }

pub type InvoiceLines {}
InvoiceLines is tables.Shared { name = "invoice_line" }

pub fn Books.invoices(self) -> sql.Writable<Invoices, sql.Everyone> { Invoices.rows() }
pub fn Books.invoice_lines(self) -> sql.Writable<InvoiceLines, sql.Everyone> { InvoiceLines.rows() }

pub fn invoices_seen_by(user: User) -> sql.Rows<Invoices> {
  Invoices.rows().read_only().where(match user.role {
    :operator => "true"
    :producer => "producer_id = {user.id}"
    :shop | :driver | :center => fail error.forbidden()
  })
}

pub fn invoice_lines_seen_by(user: User) -> sql.Rows<InvoiceLines> {
  InvoiceLines.rows()
    .read_only()
    .where(
      "(closing_id, producer_id) in (select closing_id, producer_id from {invoices_seen_by(user)})"
    )
}

pub type UncountedSacks {}
UncountedSacks is tables.Shared { name = "uncounted_sack" }

pub fn Books.uncounted_sacks(self) -> sql.Writable<UncountedSacks, sql.Everyone> {
  UncountedSacks.rows()
}

// A row of a list is for whoever sees its sack, so join these with `sacks_seen_by`. Testing that
// here would look each sack up twice. package.stet lets only uncounted_sacks.stet call this.
pub fn whole_list(closing_id: Int) -> sql.Rows<UncountedSacks> {
  UncountedSacks.rows().read_only().where("closing_id = {closing_id}")
}
