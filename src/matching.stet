// Which sack a count belongs to.
import json { Json }
import sql { Row }

// A held count moves no money until it's matched.
pub type Status = matched | held
pub Status is Json
pub Status is Row

// Why a count has its status.
pub table Reason      | status: Status {
  tag                 | :matched
  untagged            | :held
  tag_not_on_load     | :held
  tag_already_counted | :held
}

pub Reason is Json
pub Reason is Row

// A sack on the count's load. It's missing if no count is matched to it.
pub data Carried is Row { id: Int, tag: Text, count_id: Int? }

pub type Verdict = credit(sack_id: Int) | hold(Reason)

// Decides what a new count's tag says.
pub fn by_tag(tag: Str?, load: [Carried]) -> Verdict {
  claim if result is :credit(id) {
    any sack in load { sack.id == id and tag == sack.tag and sack.count_id is none }
  }

  claim if result is :hold(reason) {
    reason.status == :held and (reason == :untagged) == (tag is none)
  }

  read = tag else return :hold(:untagged)
  sack = load.first_where(each => each.tag == read) else return :hold(:tag_not_on_load)
  if sack.count_id is none { :credit(sack.id) } else { :hold(:tag_already_counted) }
}
