// Who may see and do what. Queries and mutations get their rows from these functions, and don't
// test the user themselves.
import calls
import server/backend { User }
import ./roles { Role }
import ./state { Budget, State }

pub fn check_member(user: User) {
  claim succeeds == (user.role >= Role.member.rank())

  if user.role < Role.member.rank() {
    fail calls.forbidden("The treasurer hasn't admitted you yet.").with_code("waiting")
  }
}

// The budgets that `user` may see, newest first, each with its id.
pub fn budgets(db: State, user: User) -> List<(Text, Budget)> {
  check_member(user)
  db.budgets.all().reversed().to_list()
}
