// What members say about an amendment, in place of a debate. As at a meeting, each speaks once to
// each amendment.
import calls { Seen }
import server/backend { Tx, User }
import ./access
import ./amendments { Numbered }
import ./names
import ./rows { Remark, RemarkText }
import ./state { State }

// `is_outdated` says that the amendment's sum or lines have changed since it was written.
pub data ListedRemark { number: Int, author: Text, text: Text, is_own: Bool, is_outdated: Bool }

// A budget's remarks, oldest first.
export query list(user: User, db: State, budget_id: Text) -> List<ListedRemark> {
  budget = access.budget(db, user, budget_id)
  standing = db.amendments_to(budget_id)
  oldest_first = db.remarks.all().under(budget_id).to_list().sorted_by(((_, remark)) => remark.at)
  oldest_first.filter_map((((_, number, author_id), remark)) => ListedRemark {
    number,
    author: names.in_budget(db, budget, author_id),
    text: remark.text,
    is_own: author_id == user.id,
    is_outdated: remark.about != (try standing.get(number)).move(),
  })
}

// `seen` is the amendment as the author read it, so that their words can't land under another.
export mutation add(
  edit db: State,
  edit tx: Tx,
  budget_id: Text,
  seen: Seen<Numbered>,
  text: RemarkText,
) {
  _ = access.permit(db, tx, budget_id, :remark)
  number = seen.value.number
  amendment = access.standing_amendment(db, budget_id, number)
  seen.check_unchanged(amendments.numbered(number, amendment))
  key = (budget_id, number, tx.user_id)
  if db.remarks.has(key) {
    fail calls.invalid("You've already spoken to this amendment. Take that back first.")
  }

  db.remarks.insert(key, Remark { text, at: tx.now, about: amendment.move() })
}

export mutation take_back(
  edit db: State,
  edit tx: Tx,
  budget_id: Text,
  number: Int,
  seen: Seen<Text>,
) {
  _ = access.permit(db, tx, budget_id, :remark)
  key = (budget_id, number, tx.user_id)
  saved = db.remarks.get(key) else return
  seen.check_unchanged(saved.text)
  db.remarks.remove(key)
}
