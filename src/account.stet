// Joining, signing in, and a user's own account.
import calls { Edit }
import server/backend { Password, Session, Tx, User }
import ./access
import ./account_mail
import ./names
import ./roles { Role }
import ./rows
import ./state { database, State }

pub type UserName = rows.UserName

pub fn name_of(db: State, user_id: Str) -> Text { db.names.get(user_id) else "" }

export query my_name(user: User, db: State) -> Text { name_of(db, user.id) }

export mutation rename(user: User, edit db: State, edit tx: Tx, name: Edit<UserName>) -> UserName {
  // A treasurer admits people by name, so it can't change while they wait.
  access.check_member(user.role)
  old_name = db.names.get(user.id) else fail calls.not_found()
  new_name = name.over(old_name)
  names.check_undisguised(new_name, old_name)
  if new_name != old_name and names.is_another_members(db, tx.members, user.id, new_name) {
    fail calls.invalid("Another member has that name.")
  }

  db.names.put(user.id, new_name)
  new_name
}

export query is_staff(user: User) -> Bool { user.role >= Role.treasurer.rank() }
export query is_admin(user: User) -> Bool { user.role >= Role.admin.rank() }

// The page calls this twice: the first call mails a code, and the second brings it. Without that, a
// stranger could take a member's address, and be admitted by a treasurer who goes by it. The name
// is saved in the transaction that adds the account.
export mutation join(
  edit session: Session,
  name: UserName,
  email: Text,
  password: Password,
  code: Text?,
) by anyone {
  safe to repeat

  names.check_undisguised(name, none)
  account_mail.check_can_send()
  backend.sign_up_with_code(edit session, email, password, code, database, (draft, user) => {
    draft.state.names.insert(user.id, name)
  })
}

export mutation sign_in(edit session: Session, email: Text, password: Password) by anyone {
  safe to repeat

  backend.sign_in(edit session, email, password, database)
}

export mutation change_password(
  edit session: Session,
  user: User,
  old_password: Password,
  new_password: Password,
) {
  backend.change_password(edit session, user, old_password, new_password, database, (_, _) => {})
}
