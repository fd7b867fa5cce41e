// Telling names apart, and keeping those that a budget shows.
import calls
import unicode
import server/members { Members }
import ../share/disguises
import ./account { name_of }
import ./roles { Role }
import ./rows { Budget, Names }
import ./state { State }

// A key for comparing names. A browser shows a run of spaces as one, and some characters not at
// all.
pub fn as_seen(name: Str) -> Text {
  visible = unicode.split_where(name, unicode.is_default_ignorable).join("")
  unicode.name_key(unicode.words(visible).join(" "))
}

// `saved` is the name that the person or the line has now, which they can always keep.
pub fn check_undisguised(name: Str, saved: Text?) {
  claim succeeds == (saved == name or disguises.in_name(name) is none)

  if saved != name and disguises.in_name(name) is some(disguise) {
    fail calls.invalid(
      "That name has {disguise.wording}, so it could pass for another.",
      field: "name",
    )
  }
}

// Someone who is waiting doesn't count, or any stranger could reserve a name by joining.
pub fn is_another_members(db: State, people: Members, user_id: Str, name: Str) -> Bool {
  wanted = as_seen(name)
  people.list().items.any(other => {
    other.id != user_id
      and other.role >= Role.member.rank()
      and as_seen(name_of(db, other.id)) == wanted
  })
}

// What these people are called now.
pub fn of(db: State, user_ids: [Text]) -> Names {
  claim every id in user_ids { result.get(id) == db.names.row(id) }
  claim every id, _ in result { user_ids.has(id) }

  var found: Names = Map()
  for id in user_ids {
    if db.names.get(id) is some(name) { found[id] = name }
  }

  found
}

// What a budget calls the author of a remark, or the treasurer who closed it.
pub fn in_budget(db: State, budget: Budget, user_id: Str) -> Text {
  if budget.stage is :closed(closing) and closing.names.get(user_id) is some(kept) { return kept }
  name_of(db, user_id)
}

pub fn of_proposer(db: State, budget: Budget, user_id: Str) -> Text {
  if budget.proposer_names.get(user_id) is some(kept) { return kept }
  in_budget(db, budget, user_id)
}
