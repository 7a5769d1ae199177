// Which sack a count belongs to.
import json { Json }
import sql { Row }
import ./contents { Contents, fits }
import ./deposit { SackCents }

// A held count moves no money until it's matched, and a void one never will.
pub type Status = matched | held | void
pub Status is Json
pub Status is Row

// Why a count has its status.
pub table Reason      | status: Status {
  tag                 | :matched
  only_missing_sack   | :matched
  contents            | :matched
  operator            | :matched
  untagged            | :held
  tag_not_on_load     | :held
  tag_already_counted | :held
  over_declared       | :held  // Its tag's sack was declared as worth far less.
  displaced           | :held  // It was matched automatically, until its sack's tag was read.
  released            | :held  // An operator took it back from a sack.
  voided              | :void
}

pub Reason is Json
pub Reason is Row

// A count that's worth more than this is probably a slip, or another sack's, so only an operator
// gives it to the sack. It still leaves the doubts that any held count does.
fn automatic_limit(declared_cents: SackCents) -> Int { 2 * declared_cents + 500 }

spec fn is_modest(cents: Int, declared_cents: Int) -> Bool {
  cents - declared_cents <= declared_cents + 500
}

// A sack, and the load that carried it. It's missing if no count is matched to it.
pub data Carried is Row {
  id: Int,
  tag: Text,
  load_id: Int?,
  declared_cents: SackCents,
  count_id: Int?,
  matched_by: Reason?,
  was_tag_read: Bool,  // by any count, on any load
}

// A count on that load which has no sack.
pub data Held is Row { id: Int, reason: Reason, cents: SackCents }

pub data NewCount { id: Int, load_id: Int, tag: Text?, cents: SackCents }

pub data Match { count_id: Int, sack_id: Int }

// Where a new count goes.
pub type Placement = credit(sack_id: Int) | hold(Reason)

// What a new count's tag decides: whether its sack loses a guess, and where the count itself goes.
pub data Verdict { displaced: Match?, placement: Placement }

spec fn has_guess(sack: Carried) -> Bool {
  sack.count_id is not none and sack.matched_by is some(:only_missing_sack | :contents)
}

spec fn may_go_to(new: NewCount, sack: Carried) -> Bool {
  new.tag == sack.tag and sack.load_id == new.load_id and is_modest(new.cents, sack.declared_cents)
}

// A tag is better evidence than elimination or contents, which go wrong if the truck had a sack
// that nobody recorded, or a declaration is wrong. `named` is the sack that has the new count's
// tag, whatever load it's on.
pub fn by_tag(new: NewCount, named: Carried?) -> Verdict {
  // A sack whose tag has been read doesn't keep a guess, and no other count is displaced.
  claim (result.displaced is not none)
    == (named is some(sack) and new.tag == sack.tag and has_guess(sack))
  claim if result.displaced is some(guess) {
    named is some(sack) and guess.sack_id == sack.id and guess.count_id == sack.count_id
  }

  // The count goes to the sack that it may go to, unless that keeps the count that it has.
  claim (result.placement is :credit(_))
    == (named is some(sack) and may_go_to(new, sack) and (sack.count_id is none or has_guess(sack)))
  claim match result.placement {
    :credit(sack_id) => named is some(sack) and sack.id == sack_id
    :hold(reason) => reason.status == :held
      and (reason == :untagged) == (new.tag is none)
      and (result.displaced is none or reason is :tag_not_on_load | :over_declared)
  }

  tag = new.tag else return Verdict { displaced: none, placement: :hold(:untagged) }
  unknown = Verdict { displaced: none, placement: :hold(:tag_not_on_load) }
  sack = named else return unknown
  if sack.tag != tag { return unknown }

  displaced = sack.guess()
  placement: Placement = if sack.load_id != new.load_id {
    :hold(:tag_not_on_load)
  } else if sack.count_id is not none and displaced is none {
    :hold(:tag_already_counted)
  } else if new.cents > automatic_limit(sack.declared_cents) {
    :hold(:over_declared)
  } else {
    :credit(sack.id)
  }

  Verdict { displaced, placement }
}

fn Carried.guess(self) -> Match? {
  if @matched_by is not some(:only_missing_sack | :contents) { return none }
  Match { count_id: try @count_id, sack_id: @id }
}

// Returns the match that a load leaves no doubt about, if there's one. Any other held count could
// be the missing sack too, even one whose tag was misread, so it leaves a doubt.
pub fn by_elimination(load: [Carried], held: [Held]) -> Match? {
  claim (result is not none)
    == (held.size == 1
      and held[0].reason == :untagged
      and load.count(sack => sack.count_id is none) == 1
      and every sack in load {
        sack.count_id is not none
          or (not sack.was_tag_read and is_modest(held[0].cents, sack.declared_cents))
      })

  // The sack is missing from this load, no other shop's sack is passed over, and no other count is.
  claim if result is some(found) {
    (any sack in load { sack.id == found.sack_id and sack.count_id is none })
      and (every sack in load { sack.id == found.sack_id or sack.count_id is not none })
      and (every count in held { count.id == found.count_id })
  }

  [count] = held else return none
  missing = load.filter(each => each.count_id is none)
  [sack] = missing else return none
  if count.reason != :untagged or sack.was_tag_read { return none }
  if count.cents > automatic_limit(sack.declared_cents) { return none }
  Match { count_id: count.id, sack_id: sack.id }
}

// ## Finished loads

// A sack on a load that has no count, and a count there that has no sack.
pub data MissingSack { id: Int, declared: Contents, declared_cents: SackCents, was_tag_read: Bool }
pub data HeldCount { id: Int, reason: Reason, counted: Contents, cents: SackCents }

// Whether the count at one position goes to the sack at another.
spec fn is_sure(missing: [MissingSack], held: [HeldCount], at: Int, sack_at: Int) -> Bool {
  0 <= at < held.size
    and 0 <= sack_at < missing.size
    and held[at].reason == :untagged
    and not missing[sack_at].was_tag_read
    and is_modest(held[at].cents, missing[sack_at].declared_cents)
    and (every i, sack in missing { fits(held[at].counted, sack.declared) == (i == sack_at) })
    and (every i, count in held { fits(count.counted, missing[sack_at].declared) == (i == at) })
}

// Returns the untagged counts whose contents leave no doubt, each with its sack.
pub fn by_contents(missing: [MissingSack], held: [HeldCount]) -> List<Match> {
  claim every pair in result {
    any at, count in held {
      any sack_at, sack in missing {
        pair.count_id == count.id
          and pair.sack_id == sack.id
          and is_sure(missing, held, at, sack_at)
      }
    }
  }

  claim every at, count in held {
    every sack_at, sack in missing {
      if is_sure(missing, held, at, sack_at) {
        any pair in result { pair.count_id == count.id and pair.sack_id == sack.id }
      }
    }
  }

  // No two counts are given to one sack.
  claim if missing.all_distinct(sack => sack.id) {
    every a in result {
      every b in result { a.sack_id != b.sack_id or a.count_id == b.count_id }
    }
  }

  var found = List<Match>()
  for at, count in held {
    if sole_fit(missing, held, at) is some(sack_at) {
      found.push(Match { count_id: count.id, sack_id: missing[sack_at].id })
    }
  }

  found
}

// Returns the position of the sack that the count at `at` goes to.
fn sole_fit(missing: [MissingSack], held: [HeldCount], at: Int) -> Int? {
  require 0 <= at < held.size
  claim if result is some(sack_at) { is_sure(missing, held, at, sack_at) }
  claim every sack_at in 0..missing.size {
    if is_sure(missing, held, at, sack_at) { result == sack_at }
  }

  count = held[at]
  if count.reason != :untagged { return none }
  sack_at = try missing.find_where(each => fits(count.counted, each.declared))
  if missing[sack_at + 1..].any(other => fits(count.counted, other.declared)) { return none }

  sack = missing[sack_at]
  if sack.was_tag_read or count.cents > automatic_limit(sack.declared_cents) { return none }
  for other_at, other in held {
    if other_at != at and fits(other.counted, sack.declared) { return none }
  }

  sack_at
}

// An untagged count that was matched automatically, and what was declared for its sack.
pub data Guess {
  count_id: Int,
  sack_id: Int,
  reason: Reason,
  counted: Contents,
  declared: Contents,
}

// Elimination ignores contents, so its count could be any sack that's missing.
fn Guess.could_be(self, declared: Contents) -> Bool {
  @reason != :contents or fits(@counted, declared)
}

// Returns the positions of the guesses that could be a missing sack, and so have to be undone.
// Their own sacks are then missing too.
pub fn in_doubt(missing: [MissingSack], guesses: [Guess]) -> List<Int> {
  claim every at in result { 0 <= at < guesses.size }

  // A guess that stays couldn't be any sack that's then missing.
  claim every at, guess in guesses {
    result.has(at)
      or ((every sack in missing {
        guess.reason == :contents and not fits(guess.counted, sack.declared)
      })
        and (every lost in result {
          guess.reason == :contents and not fits(guess.counted, guesses[lost].declared)
        }))
  }

  // A shop only loses a match by contents if its count fits a sack that was missing before that.
  claim every i, at in result {
    (guesses[at].reason != :contents and not missing.is_empty())
      or (any sack in missing { fits(guesses[at].counted, sack.declared) })
      or any earlier in 0..i { fits(guesses[at].counted, guesses[result[earlier]].declared) }
  }

  var undone = List<Int>(), standing = List<Int>()
  for at, guess in guesses {
    invariant every i in 0..at { undone.has(i) or standing.has(i) }
    invariant every i in standing {
      0 <= i < at and missing.all(sack => not guesses[i].could_be(sack.declared))
    }

    if missing.any(sack => guess.could_be(sack.declared)) {
      undone.push(at)
    } else {
      standing.push(at)
    }
  }

  var next = 0
  while next < undone.size {
    invariant every at in 0..guesses.size { undone.has(at) or standing.has(at) }
    invariant every at in standing {
      0 <= at < guesses.size
        and missing.all(sack => not guesses[at].could_be(sack.declared))
        and (every i in 0..next { not guesses[at].could_be(guesses[undone[i]].declared) })
    }

    lost = guesses[undone[next]].declared
    undone.append(standing.filter(at => guesses[at].could_be(lost)))
    standing.retain(at => not guesses[at].could_be(lost))
    next += 1
  }

  undone
}
