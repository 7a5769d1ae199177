// Matches counts to sacks in the database, as matching.stet decides, and moves the money.
import sql
import server/db { Tx }
import server/http
import server/row
import ./access { Books, CountLines, Counts }
import ./deposit { SackCents }
import ./ledger
import ./matching {
  CountFacts, CountWithContents, Guess, Reason, SackFacts, SackWithContents, is_for_guess,
}

// The limits for a route that may compare each of a load's counts with each of its sacks.
pub const route_options = http.Options { cpu: 30s }

// Postgres would otherwise end this transaction after 3 s of comparing, which it takes for a
// freeze. This is sent with the next read, so call it before the last one.
fn allow_long_pause(edit tx: Tx) {
  tx.execute("set local idle_in_transaction_session_timeout = '30s'")
}

pub fn place_new_count(edit tx: Tx, books: Books, new: CountFacts) {
  // Apart from narrowing down, it only matches the new count, to the sack that its own tag chose.
  claim before credit(_, _, credited_id, sack_id, reason) {
    if not is_for_guess(reason) {
      reason == :tag
        and credited_id == new.id
        and last matching.by_tag(judged, _) returned verdict
        and judged == new
        and verdict.placement == :credit(sack_id)
    }
  }

  named = tx.one<SackFacts>("select * from {sacks_with_contents(books)} where tag = {new.tag}")
  verdict = matching.by_tag(new, named)
  if verdict.displaced is some(guess) {
    take_back(edit tx, books, guess.count_id, guess.sack_id, :displaced)
  }

  match verdict.placement {
    :credit(sack_id) => credit(edit tx, books, new.id, sack_id, :tag)
    :hold(reason) => {
      set_reason(edit tx, books, new.id, reason)

      // A displaced guess only leaves its sack missing if the new count doesn't take its place.
      if verdict.displaced is not none and named?.load_id is some(load_id) {
        undo_doubts(edit tx, books, load_id)
      }
    }
  }

  narrow_down(edit tx, books, new.load_id)
}

// Assigns the untagged counts that a finished load's contents leave no doubt about. Then it assigns
// one, if the load has come down to that and one missing sack.
pub fn narrow_down(edit tx: Tx, books: Books, load_id: Int) {
  // It can't pass a guess off as a tag's or an operator's match, which have fewer checks.
  claim before credit(_, _, _, _, reason) { is_for_guess(reason) }

  var held = held_on(edit tx, books, load_id)
  if held.any(count => count.reason == :untagged) and is_finished(edit tx, books, load_id) {
    match_by_contents(edit tx, books, load_id)
    held = held_on(edit tx, books, load_id)
  }

  if held.is_empty() { return }
  load = tx.all<SackFacts>(
    "select * from {sacks_with_contents(books)} where load_id = {load_id} order by id"
  )
  if matching.by_elimination(load, held) is some(found) {
    credit(edit tx, books, found.count_id, found.sack_id, :only_missing_sack)
  }
}

fn match_by_contents(edit tx: Tx, books: Books, load_id: Int) {
  missing = missing_from(edit tx, books, load_id)
  if missing.is_empty() { return }

  allow_long_pause(edit tx)
  counts = counts_with_contents(held_rows(books, load_id), books.count_lines().read_only())
  held = tx.all<CountWithContents>("select * from {counts} order by id")
  for found in matching.by_contents(missing, held) {
    credit(edit tx, books, found.count_id, found.sack_id, :contents)
  }
}

// ## Saving a decision

// Matches a held count to a sack that has none.
pub fn credit(edit tx: Tx, books: Books, count_id: Int, sack_id: Int, reason: Reason) {
  require reason.status == :matched

  cents = row.required(tx.execute_one<SackCents>("""
    update {books.counts()} set sack_id = {sack_id}, status = {reason.status}, reason = {reason}
    where id = {count_id} and status = 'held' returning cents
    """))
  ledger.post(edit tx, books, sack_id, :counted(cents), count_id)
}

// Gives a new reason to a count that has no sack, or is losing it. This moves no money.
pub fn set_reason(edit tx: Tx, books: Books, count_id: Int, reason: Reason) {
  require reason.status != :matched

  tx.must_change("""
    update {books.counts()} set sack_id = null, status = {reason.status}, reason = {reason}
    where id = {count_id}
    """)
}

// Takes a count back from its sack, which reverses its credit and its producers' bills. This undoes
// no other match, so the caller has to see to those if the sack is left missing.
fn take_back(edit tx: Tx, books: Books, count_id: Int, sack_id: Int, reason: Reason) {
  ledger.post(edit tx, books, sack_id, :count_taken_back, count_id)
  set_reason(edit tx, books, count_id, reason)
}

pub fn take_back_and_undo_doubts(
  edit tx: Tx,
  books: Books,
  count_id: Int,
  sack: SackFacts,
  reason: Reason,
) {
  take_back(edit tx, books, count_id, sack.id, reason)
  if sack.load_id is some(load_id) { undo_doubts(edit tx, books, load_id) }
}

// Call this when a load has a newly missing sack, which a guess for another sack could be. Those
// counts are held until the load is narrowed down afresh.
pub fn undo_doubts(edit tx: Tx, books: Books, load_id: Int) {
  guesses = guesses_on(edit tx, books, load_id)
  if guesses.is_empty() { return }

  allow_long_pause(edit tx)
  for at in matching.in_doubt(missing_from(edit tx, books, load_id), guesses) {
    count = guesses[at].count
    sack_id = count.sack_id else panic("a guess has a sack")
    take_back(edit tx, books, count.id, sack_id, :untagged)
  }
}

// ## Reading the facts

fn is_finished(edit tx: Tx, books: Books, load_id: Int) -> Bool {
  row.required(
    tx.one<Bool>("select finished_at is not null from {books.loads()} where id = {load_id}")
  )
}

// Reading these as plain SackFacts leaves the contents in the database.
fn sacks_with_contents(books: Books) -> sql.Rows<SackWithContents> {
  """
    select id, tag, load_id, declared_cents, count_id, contents as declared,
      (select reason from {books.counts()} where sack_count.id = sack.count_id) as matched_by,
      (select 1 from {books.counts()} where sack_count.tag = sack.tag limit 1) is not null as was_tag_read
    from {books.sacks()}
    """
}

// Returns the sack that a count is matched to.
pub fn sack_of(edit tx: Tx, books: Books, count_id: Int) -> SackFacts? {
  tx.one<SackFacts>("select * from {sacks_with_contents(books)} where count_id = {count_id}")
}

fn missing_from(edit tx: Tx, books: Books, load_id: Int) -> List<SackWithContents> {
  tx.all<SackWithContents>("""
    select * from {sacks_with_contents(books)} where load_id = {load_id} and count_id is null
    order by id
    """)
}

// A count's contents are how many containers of each type it has, over all producers.
pub fn counts_with_contents(
  counts: sql.Rows<Counts>,
  lines: sql.Rows<CountLines>,
) -> sql.Rows<CountWithContents> {
  """
    select id, load_id, tag, cents, reason, sack_id,
      (select coalesce(json_agg(item), '[]') from (
        select container_type_id, sum(quantity) as quantity from {lines}
        where count_line.count_id = sack_count.id group by container_type_id) item) as counted
    from {counts}
    """
}

fn held_rows(books: Books, load_id: Int) -> sql.Rows<Counts> {
  books.counts().read_only().where("load_id = {load_id} and status = 'held'")
}

fn held_on(edit tx: Tx, books: Books, load_id: Int) -> List<CountFacts> {
  tx.all<CountFacts>("select * from {held_rows(books, load_id)}")
}

fn guesses_on(edit tx: Tx, books: Books, load_id: Int) -> List<Guess> {
  reasons = Reason.all.filter(reason => reason.is_guess)
  counts = books.counts().read_only().where("load_id = {load_id} and reason = any({reasons})")
  tx.all<Guess>("""
    select guess.*, (select contents from {books.sacks()} where sack.id = guess.sack_id) as declared
    from {counts_with_contents(counts, books.count_lines().read_only())} guess order by id
    """)
}
