// The rows that the server saves. A form shows the message that follows each `where`.
import ../share/marking { max_marks }
import ../share/money { Amount, Sum, Usd }
import ./settlement { Settlement }

pub type UserName = Text
  where not it.is_blank() and it.char_count() <= 100, "Enter a name of up to 100 characters."

pub type Title = Text
  where not it.is_blank() and it.char_count() <= 80, "Enter from 1 to 80 characters."

pub type Prose = Text where it.char_count() <= 2_000, "Keep this to 2,000 characters."

// ## Budgets

// What some people were called at one time, by user id. An earlier release kept none.
pub type Names = Map<Text, UserName>

// `proposer_names` are from the opening of the vote.
pub data Budget { title: Title, introduction: Prose, stage: Stage, proposer_names: Names = Map() }

pub type Stage = drafting | proposing | voting(Poll) | closed(Closing)

// The totals of one or two ballots would show how people voted.
pub type Quorum = Int where 3 <= it, "Enter a quorum of at least 3."

// `opening_roll` is how many could vote as it opened, or 0 if the release that opened it didn't
// say.
pub data Poll { closes_at: Moment, quorum: Quorum, opening_roll: Size = 0 }

// `by` is the id of the treasurer who closed it, or none if the deadline did. `names` has theirs,
// the proposers' and those of the remarks' authors.
pub data Closing { at: Moment, by: Text?, ending: Ending, names: Names = Map() }

// Unless the ballots were counted, the draft stands.
pub type Ending = no_amendments | no_quorum(Quorum) | counted(Settlement)

// ## Lines

// The part of a line that was given for one purpose, and so has to stay there.
pub data Restriction { amount: Sum, purpose: Title }

pub data Line { name: Title, note: Prose, amount: Amount, restriction: Restriction? }
  where restriction is not some(restricted) or restricted.amount <= amount

pub fn Line.restricted(self) -> Usd { @restriction?.amount else 0 }

pub fn Line.movable(self) -> Usd { @amount - @restricted() }

// ## Amendments

pub type Reason = Text
  where not it.is_blank() and it.char_count() <= 1_000, "Say why, in up to 1,000 characters."

// The numbers of the amendments that a proposer has marked as alternatives. Not all of them need
// count at present (alternatives.stet).
pub type Marks = List<Int> where it.size <= max_marks

// One that's withdrawn keeps its row, so that its number never comes to mean another.
pub data Amendment {
  proposer_id: Text,
  from_id: Text,
  to_id: Text,
  sum: Sum,
  reason: Reason,
  is_withdrawn: Bool = false,
  marks: Marks = [],
} where from_id != to_id

// What an amendment does, leaving aside who proposed it and why.
pub data Move { from_id: Text, to_id: Text, sum: Sum }

pub fn Amendment.move(self) -> Move { Move { from_id: @from_id, to_id: @to_id, sum: @sum } }

pub type RemarkText = Text
  where not it.is_blank() and it.char_count() <= 1_000, "Write a remark of up to 1,000 characters."

// `about` is the amendment as it stood then.
pub data Remark { text: RemarkText, at: Moment, about: Move }

// ## Ballots

pub data Answer { number: Int, is_yes: Bool }

// It has an answer for each amendment, in order.
pub data Ballot { answers: List<Answer> }
