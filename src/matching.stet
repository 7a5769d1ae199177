// Which sack a count belongs to. A count goes to a sack by its tag, by an operator's choice, or as
// a guess. A guess is an untagged count that was matched automatically, by its contents or as the
// last missing sack, and later evidence can undo it.
import json { Json }
import sql { Row }
import ./contents { Contents, fits }
import ./deposit { SackCents }

// A held count moves no money until it's matched, and a void one never will.
pub type Status = matched | held | void
pub Status is Json
pub Status is Row

// Why a count has its status.
pub table Reason      | status: Status | is_guess: Bool {
  tag                 | :matched       | false
  only_missing_sack   | :matched       | true
  contents            | :matched       | true
  operator            | :matched       | false
  untagged            | :held          | false
  tag_not_on_load     | :held          | false
  tag_already_counted | :held          | false
  over_declared       | :held          | false  // Its tag's sack was declared as worth far less.
  displaced           | :held          | false  // It was a guess, until its sack's tag was read.
  released            | :held          | false  // An operator took it back from a sack.
  voided              | :void          | false
}

pub Reason is Json
pub Reason is Row

// Claims use this in place of `is_guess`, so that they check that column.
pub spec fn is_for_guess(reason: Reason) -> Bool { reason is :only_missing_sack | :contents }

// A count that's worth more than this is probably a slip, or another sack's, so only an operator
// gives it to the sack. It still leaves the doubts that any held count does.
fn automatic_cap(declared_cents: SackCents) -> Int { 2 * declared_cents + 500 }

spec fn is_modest(cents: Int, declared_cents: Int) -> Bool {
  cents - declared_cents <= declared_cents + 500
}

// What matching knows of a sack. It's missing if it has a load and no count.
pub data SackFacts is Row {
  id: Int,
  tag: Text,
  load_id: Int?,
  declared_cents: SackCents,
  count_id: Int?,
  matched_by: Reason?,
  was_tag_read: Bool,  // by any count, on any load
}

// What matching knows of a count.
pub data CountFacts is Row {
  id: Int,
  load_id: Int,
  tag: Text?,
  cents: SackCents,
  reason: Reason,
  sack_id: Int?,
}

// The same, with contents. These are kept apart only for speed: a load's contents are slow to read,
// and most counts are placed without them.
pub data SackWithContents is Row { facts: SackFacts, declared: Contents }
pub data CountWithContents is Row { facts: CountFacts, counted: Contents }

pub data Match { count_id: Int, sack_id: Int }

// ## By tag

// Where a new count goes.
pub type Placement = credit(sack_id: Int) | hold(Reason)

// What a new count's tag decides: whether its sack loses a guess, and where the count itself goes.
pub data Verdict { displaced: Match?, placement: Placement }

spec fn has_guess(sack: SackFacts) -> Bool {
  sack.count_id is not none and sack.matched_by is some(reason) and is_for_guess(reason)
}

spec fn may_go_to(new: CountFacts, sack: SackFacts) -> Bool {
  new.tag == sack.tag and sack.load_id == new.load_id and is_modest(new.cents, sack.declared_cents)
}

// A tag is better evidence than elimination or contents, which go wrong if the truck had a sack
// that nobody recorded, or a declaration is wrong. `named` is the sack that has the new count's
// tag, whatever load it's on.
pub fn by_tag(new: CountFacts, named: SackFacts?) -> Verdict {
  // A sack whose tag has been read doesn't keep a guess, and no other count is displaced.
  claim (result.displaced is not none)
    == (named is some(sack) and new.tag == sack.tag and has_guess(sack))
  claim if result.displaced is some(guess) {
    named is some(sack) and guess.sack_id == sack.id and guess.count_id == sack.count_id
  }

  // The count goes to the sack that it may go to, unless that keeps the count that it has.
  claim (result.placement is :credit(_))
    == (named is some(sack) and may_go_to(new, sack) and (sack.count_id is none or has_guess(sack)))
  claim match result.placement {
    :credit(sack_id) => named is some(sack) and sack.id == sack_id
    :hold(reason) => reason.status == :held
      and (reason == :untagged) == (new.tag is none)
      and (result.displaced is none or reason is :tag_not_on_load | :over_declared)
  }

  tag = new.tag else return Verdict { displaced: none, placement: :hold(:untagged) }
  unknown = Verdict { displaced: none, placement: :hold(:tag_not_on_load) }
  sack = named else return unknown
  if sack.tag != tag { return unknown }

  displaced = sack.guess()
  placement: Placement = if sack.load_id != new.load_id {
    :hold(:tag_not_on_load)
  } else if sack.count_id is not none and displaced is none {
    :hold(:tag_already_counted)
  } else if new.cents > automatic_cap(sack.declared_cents) {
    :hold(:over_declared)
  } else {
    :credit(sack.id)
  }

  Verdict { displaced, placement }
}

fn SackFacts.guess(self) -> Match? {
  reason = try @matched_by
  if reason.is_guess { Match { count_id: try @count_id, sack_id: @id } } else { none }
}

// ## As the last missing sack

// Returns the match that a load leaves no doubt about, if there's one. Any other held count could
// be the missing sack too, even one whose tag was misread, so it leaves a doubt.
pub fn by_elimination(load: [SackFacts], held: [CountFacts]) -> Match? {
  claim (result is not none)
    == (held.size == 1
      and held[0].reason == :untagged
      and load.count(sack => sack.count_id is none) == 1
      and every sack in load {
        sack.count_id is not none
          or (not sack.was_tag_read and is_modest(held[0].cents, sack.declared_cents))
      })

  // The sack is missing from this load, no other shop's sack is passed over, and no other count is.
  claim if result is some(found) {
    (any sack in load { sack.id == found.sack_id and sack.count_id is none })
      and (every sack in load { sack.id == found.sack_id or sack.count_id is not none })
      and (every count in held { count.id == found.count_id })
  }

  [count] = held else return none
  missing = load.filter(each => each.count_id is none)
  [sack] = missing else return none
  if count.reason != :untagged or sack.was_tag_read { return none }
  if count.cents > automatic_cap(sack.declared_cents) { return none }
  Match { count_id: count.id, sack_id: sack.id }
}

// ## By contents, on a finished load

// Whether the count at one position goes to the sack at another.
spec fn is_sure(
  missing: [SackWithContents],
  held: [CountWithContents],
  at: Int,
  sack_at: Int,
) -> Bool {
  0 <= at < held.size
    and 0 <= sack_at < missing.size
    and held[at].facts.reason == :untagged
    and not missing[sack_at].facts.was_tag_read
    and is_modest(held[at].facts.cents, missing[sack_at].facts.declared_cents)
    and (every i, sack in missing { fits(held[at].counted, sack.declared) == (i == sack_at) })
    and (every i, count in held { fits(count.counted, missing[sack_at].declared) == (i == at) })
}

// Returns the untagged counts whose contents leave no doubt, each with its sack.
pub fn by_contents(missing: [SackWithContents], held: [CountWithContents]) -> List<Match> {
  claim every pair in result {
    any at, count in held {
      any sack_at, sack in missing {
        pair.count_id == count.facts.id
          and pair.sack_id == sack.facts.id
          and is_sure(missing, held, at, sack_at)
      }
    }
  }

  claim every at, count in held {
    every sack_at, sack in missing {
      if is_sure(missing, held, at, sack_at) {
        any pair in result {
          pair.count_id == count.facts.id and pair.sack_id == sack.facts.id
        }
      }
    }
  }

  // No two counts are given to one sack.
  claim if missing.all_distinct(sack => sack.facts.id) {
    every a in result {
      every b in result { a.sack_id != b.sack_id or a.count_id == b.count_id }
    }
  }

  var found = List<Match>()
  for at, count in held {
    if sole_fit(missing, held, at) is some(sack_at) {
      found.push(Match { count_id: count.facts.id, sack_id: missing[sack_at].facts.id })
    }
  }

  found
}

// Returns the position of the sack that the count at `at` goes to.
fn sole_fit(missing: [SackWithContents], held: [CountWithContents], at: Int) -> Int? {
  require 0 <= at < held.size
  claim if result is some(sack_at) { is_sure(missing, held, at, sack_at) }
  claim every sack_at in 0..missing.size {
    if is_sure(missing, held, at, sack_at) { result == sack_at }
  }

  count = held[at]
  if count.facts.reason != :untagged { return none }
  sack_at = try missing.find_where(each => fits(count.counted, each.declared))
  if missing[sack_at + 1..].any(other => fits(count.counted, other.declared)) { return none }

  sack = missing[sack_at]
  if sack.facts.was_tag_read or count.facts.cents > automatic_cap(sack.facts.declared_cents) {
    return none
  }

  for other_at, other in held {
    if other_at != at and fits(other.counted, sack.declared) { return none }
  }

  sack_at
}

// ## Undoing guesses

// A count that's matched as a guess, with its contents and its sack's.
pub data Guess is Row { count: CountFacts, counted: Contents, declared: Contents }

// Elimination ignores contents, so its count could be any sack that's missing.
fn Guess.could_be(self, declared: Contents) -> Bool {
  @count.reason != :contents or fits(@counted, declared)
}

// Returns the positions of the guesses that could be a missing sack, and so have to be undone.
// Their own sacks are then missing too.
pub fn in_doubt(missing: [SackWithContents], guesses: [Guess]) -> List<Int> {
  claim every at in result { 0 <= at < guesses.size }

  // A guess that stays couldn't be any sack that's then missing.
  claim every at, guess in guesses {
    result.has(at)
      or ((every sack in missing {
        guess.count.reason == :contents and not fits(guess.counted, sack.declared)
      })
        and (every lost in result {
          guess.count.reason == :contents and not fits(guess.counted, guesses[lost].declared)
        }))
  }

  // A shop only loses a match by contents if its count fits a sack that was missing before that.
  claim every i, at in result {
    (guesses[at].count.reason != :contents and not missing.is_empty())
      or (any sack in missing { fits(guesses[at].counted, sack.declared) })
      or any earlier in 0..i { fits(guesses[at].counted, guesses[result[earlier]].declared) }
  }

  var undone = List<Int>(), standing = List<Int>()
  for at, guess in guesses {
    invariant every i in 0..at { undone.has(i) or standing.has(i) }
    invariant every i in standing {
      0 <= i < at and missing.all(sack => not guesses[i].could_be(sack.declared))
    }

    if missing.any(sack => guess.could_be(sack.declared)) {
      undone.push(at)
    } else {
      standing.push(at)
    }
  }

  var next = 0
  while next < undone.size {
    invariant every at in 0..guesses.size { undone.has(at) or standing.has(at) }
    invariant every at in standing {
      0 <= at < guesses.size
        and missing.all(sack => not guesses[at].could_be(sack.declared))
        and (every i in 0..next { not guesses[at].could_be(guesses[undone[i]].declared) })
    }

    lost = guesses[undone[next]].declared
    undone.append(standing.filter(at => guesses[at].could_be(lost)))
    standing.retain(at => not guesses[at].could_be(lost))
    next += 1
  }

  undone
}
