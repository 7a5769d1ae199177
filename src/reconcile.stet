// Matches counts to sacks in the database, as matching.stet decides, and moves the money.
import json
import sql { Row }
import server/db { Tx }
import server/http
import server/row
import ./access { Books, CountLines, Counts, Sacks }
import ./contents { Item }
import ./deposit { SackCents }
import ./ledger
import ./matching { Carried, Guess, Held, HeldCount, MissingSack, NewCount, Reason }

// The limits for a route that may compare each of a load's counts with each of its sacks.
pub const route_options = http.Options { cpu: 30s }

// Postgres would otherwise end this transaction after 3 s of comparing, which it takes for a
// freeze. This is sent with the next read, so call it before the last one.
fn allow_long_pause(edit tx: Tx) {
  tx.execute("set local idle_in_transaction_session_timeout = '30s'")
}

pub fn place_new_count(edit tx: Tx, books: Books, new: NewCount) {
  // Apart from narrowing down, it only matches the new count, to the sack that its own tag chose.
  claim before credit(_, _, credited_id, sack_id, reason) {
    if reason is not :only_missing_sack | :contents {
      reason == :tag
        and credited_id == new.id
        and last matching.by_tag(judged, _) returned verdict
        and judged == new
        and verdict.placement == :credit(sack_id)
    }
  }

  named = tx.one<Carried>("select * from {carried(books)} where tag = {new.tag}")
  verdict = matching.by_tag(new, named)
  if verdict.displaced is some(guess) {
    take_back(edit tx, books, guess.count_id, guess.sack_id, :displaced)
  }

  match verdict.placement {
    :credit(sack_id) => credit(edit tx, books, new.id, sack_id, :tag)
    :hold(reason) => {
      set_reason(edit tx, books, new.id, reason)

      // A displaced guess only leaves its sack missing if the new count doesn't take its place.
      if verdict.displaced is not none and named?.load_id is some(load_id) {
        undo_doubts(edit tx, books, load_id)
      }
    }
  }

  narrow_down(edit tx, books, new.load_id)
}

// Assigns the untagged counts that a finished load's contents leave no doubt about. Then it assigns
// one, if the load has come down to that and one missing sack.
pub fn narrow_down(edit tx: Tx, books: Books, load_id: Int) {
  // It can't pass a guess off as a tag's or an operator's match, which have fewer checks.
  claim before credit(_, _, _, _, reason) { reason is :only_missing_sack | :contents }

  var held = held_on(edit tx, books, load_id)
  if held.any(count => count.reason == :untagged) and is_finished(edit tx, books, load_id) {
    match_by_contents(edit tx, books, load_id)
    held = held_on(edit tx, books, load_id)
  }

  if held.is_empty() { return }
  load = tx.all<Carried>("select * from {carried(books)} where load_id = {load_id} order by id")
  if matching.by_elimination(load, held) is some(found) {
    credit(edit tx, books, found.count_id, found.sack_id, :only_missing_sack)
  }
}

fn match_by_contents(edit tx: Tx, books: Books, load_id: Int) {
  missing = missing_from(edit tx, books, load_id)
  if missing.is_empty() { return }

  allow_long_pause(edit tx)
  counts = books.counts().read_only().where("load_id = {load_id} and status = 'held'")
  held = tx.all<Tallied>(
    "select * from {tallied(counts, books.count_lines().read_only())} order by id"
  )
    .map(count => HeldCount {
      id: count.id,
      reason: count.reason,
      counted: contents.of(count.items.value),
      cents: count.cents,
    })

  for found in matching.by_contents(missing, held) {
    credit(edit tx, books, found.count_id, found.sack_id, :contents)
  }
}

fn is_finished(edit tx: Tx, books: Books, load_id: Int) -> Bool {
  row.required(
    tx.one<Bool>("select finished_at is not null from {books.loads()} where id = {load_id}")
  )
}

fn held_on(edit tx: Tx, books: Books, load_id: Int) -> List<Held> {
  tx.all<Held>("select * from {books.counts()} where load_id = {load_id} and status = 'held'")
}

data Declared is Row {
  id: Int,
  contents: json.AsText<List<Item>>,
  declared_cents: SackCents,
  was_tag_read: Bool,
}

fn missing_from(edit tx: Tx, books: Books, load_id: Int) -> List<MissingSack> {
  sacks = tx.all<Declared>("""
    select id, contents, declared_cents,
      (select 1 from {books.counts()} where sack_count.tag = sack.tag limit 1) is not null as was_tag_read
    from {books.sacks()} where load_id = {load_id} and count_id is null order by id
    """)
  sacks.map(sack => {
    MissingSack {
      id: sack.id,
      declared: contents.of(sack.contents.value),
      declared_cents: sack.declared_cents,
      was_tag_read: sack.was_tag_read,
    }
  })
}

fn carried(books: Books) -> sql.Rows<Carried> {
  """
    select id, tag, load_id, declared_cents, count_id,
      (select reason from {books.counts()} where sack_count.id = sack.count_id) as matched_by,
      (select 1 from {books.counts()} where sack_count.tag = sack.tag limit 1) is not null as was_tag_read
    from {books.sacks()}
    """
}

// Returns the sack that a count is matched to.
pub fn sack_of(edit tx: Tx, books: Books, count_id: Int) -> Carried? {
  tx.one<Carried>("select * from {carried(books)} where count_id = {count_id}")
}

// A count, with how many containers of each type it has over all producers.
pub data Tallied is Row {
  id: Int,
  reason: Reason,
  cents: SackCents,
  sack_id: Int?,
  items: json.AsText<List<Item>>,
}

pub fn tallied(counts: sql.Rows<Counts>, lines: sql.Rows<CountLines>) -> sql.Rows<Tallied> {
  """
    select id, reason, cents, sack_id,
      (select coalesce(json_agg(item), '[]') from (
        select container_type_id, sum(quantity) as quantity from {lines}
        where count_line.count_id = sack_count.id group by container_type_id) item) as items
    from {counts}
    """
}

// Matches a held count to a sack that has none.
pub fn credit(edit tx: Tx, books: Books, count_id: Int, sack_id: Int, reason: Reason) {
  require reason.status == :matched

  cents = row.required(tx.execute_one<SackCents>("""
    update {books.counts()} set sack_id = {sack_id}, status = {reason.status}, reason = {reason}
    where id = {count_id} and status = 'held' returning cents
    """))
  ledger.post(edit tx, books, sack_id, :counted(cents), count_id)
}

// Gives a new reason to a count that has no sack, or is losing it. This moves no money.
pub fn set_reason(edit tx: Tx, books: Books, count_id: Int, reason: Reason) {
  require reason.status != :matched

  tx.must_change("""
    update {books.counts()} set sack_id = null, status = {reason.status}, reason = {reason}
    where id = {count_id}
    """)
}

// Takes a count back from its sack, which reverses its credit and its producers' bills. This undoes
// no other match, so the caller has to see to those if the sack is left missing.
fn take_back(edit tx: Tx, books: Books, count_id: Int, sack_id: Int, reason: Reason) {
  ledger.post(edit tx, books, sack_id, :count_taken_back, count_id)
  set_reason(edit tx, books, count_id, reason)
}

pub fn take_back_and_undo_doubts(
  edit tx: Tx,
  books: Books,
  count_id: Int,
  sack: Carried,
  reason: Reason,
) {
  take_back(edit tx, books, count_id, sack.id, reason)
  if sack.load_id is some(load_id) { undo_doubts(edit tx, books, load_id) }
}

// Call this when a load has a newly missing sack, which could be an untagged count that was matched
// to another. Those counts are held until the load is narrowed down afresh.
pub fn undo_doubts(edit tx: Tx, books: Books, load_id: Int) {
  guesses = guesses_on(edit tx, books, load_id)
  if guesses.is_empty() { return }

  allow_long_pause(edit tx)
  for at in matching.in_doubt(missing_from(edit tx, books, load_id), guesses) {
    take_back(edit tx, books, guesses[at].count_id, guesses[at].sack_id, :untagged)
  }
}

data Guessed is Row { count: Tallied, declared: json.AsText<List<Item>> }

fn guesses_on(edit tx: Tx, books: Books, load_id: Int) -> List<Guess> {
  counts = books.counts()
    .read_only()
    .where("load_id = {load_id} and reason in ('only_missing_sack', 'contents')")
  rows = tx.all<Guessed>("""
    select guess.*, (select contents from {books.sacks()} where sack.id = guess.sack_id) as declared
    from (select * from {tallied(counts, books.count_lines().read_only())}) guess order by id
    """)
  rows.map(each => Guess {
    count_id: each.count.id,
    sack_id: each.count.sack_id else panic("a matched count has a sack"),
    reason: each.count.reason,
    counted: contents.of(each.count.items.value),
    declared: contents.of(each.declared.value),
  })
}
