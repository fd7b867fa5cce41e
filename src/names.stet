// Telling names apart.
import unicode
import server/members { Members }
import ./account { name_of }
import ./roles { Role }
import ./state { State }

// A key for comparing names. A browser shows a run of spaces as one, and some characters not at
// all.
pub fn as_seen(name: Str) -> Text {
  visible = unicode.split_where(name, unicode.is_default_ignorable).join("")
  unicode.name_key(unicode.words(visible).join(" "))
}

// Someone who is waiting doesn't count, or any stranger could reserve a name by joining.
pub fn is_another_members(db: State, people: Members, user_id: Str, name: Str) -> Bool {
  wanted = as_seen(name)
  people.list().items.any(other => {
    other.id != user_id
      and other.role >= Role.member.rank()
      and as_seen(name_of(db, other.id)) == wanted
  })
}
