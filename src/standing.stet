// What each event in a sack's life adds to its shop's account. All of a shop's money starts here.
import json { Json }
import sql { Row }
import ./deposit { SackCents }

pub type AdvanceStatus = unpaid | outstanding | deducted
pub AdvanceStatus is Json
pub AdvanceStatus is Row

// Where one sack's money stands. A sack that was only just declared has the defaults.
pub data Standing {
  advance_status: AdvanceStatus = :unpaid,
  advance_cents: SackCents = 0,
  counted_cents: SackCents? = none,  // The value of the count that it's matched to.
}

pub Standing is Row

pub type Event =
  | collected(advance: SackCents)
  | counted(SackCents)
  | count_taken_back  // It was released, voided or displaced, or its match was undone.
  | written_off

pub type Kind = advance | deduction | credit | reversal
pub Kind is Json
pub Kind is Row

// The cents are negative if they're taken from the shop.
pub data Posting { kind: Kind, cents: Int }

fn Standing.allows(self, event: Event) -> Bool {
  match event {
    :collected(_) => @advance_status == :unpaid and @counted_cents is none
    :counted(_) | :written_off => @counted_cents is none
    :count_taken_back => @counted_cents is not none
  }
}

spec fn times(postings: [Posting], kind: Kind) -> Int { postings.count(each => each.kind == kind) }

spec fn total(postings: [Posting], kind: Kind) -> Int {
  postings.sum(each => if each.kind == kind { each.cents } else { 0 })
}

// What must be true of all the postings that a sack has ever had.
spec fn is_fair(history: [Posting], standing: Standing) -> Bool {
  (advances, deductions) = (times(history, :advance), times(history, :deduction))
  (advanced, deducted) = (total(history, :advance), total(history, :deduction))
  total(history, :credit) + total(history, :reversal) == (standing.counted_cents else 0)
    and match standing.advance_status {
      :unpaid => advances == 0 and deductions == 0 and advanced == 0 and deducted == 0
      :outstanding => advances == 1
        and deductions == 0
        and standing.counted_cents is none
        and advanced == standing.advance_cents
        and deducted == 0
      :deducted => advances == 1 and deductions == 1 and advanced + deducted == 0
    }
}

pub proof fn a_new_sack_is_fair() { claim is_fair([], Standing {}) }

pub fn Standing.apply(edit self, event: Event) -> List<Posting> {
  require @allows(event)

  // With `a_new_sack_is_fair`, this covers every order of events.
  claim every history: List<Posting> {
    if is_fair(history, old self) { is_fair(history + result, self) }
  }

  claim match event {
    :collected(advance) => @advance_status == :outstanding and @advance_cents == advance
    :counted(cents) => @counted_cents == cents and @advance_status != :outstanding
    :count_taken_back => @counted_cents is none and @advance_status == old @advance_status
    :written_off => @counted_cents is none and @advance_status != :outstanding
  }

  match event {
    :collected(advance) => {
      @advance_status = :outstanding
      @advance_cents = advance
      [Posting { kind: :advance, cents: advance }]
    }
    :counted(cents) => {
      @counted_cents = cents
      [Posting { kind: :credit, cents }] + @deduct_advance()
    }
    :count_taken_back => {
      cents = @counted_cents.take() else panic("only a counted sack has a count to take back")
      [Posting { kind: :reversal, cents: -cents }]
    }
    :written_off => @deduct_advance()
  }
}

fn Standing.deduct_advance(edit self) -> List<Posting> {
  if @advance_status != :outstanding { return [] }
  @advance_status = :deducted
  [Posting { kind: :deduction, cents: -@advance_cents }]
}
