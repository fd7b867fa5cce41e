// Who may see and do what. Queries and mutations get their rows from these functions, and don't
// test the user themselves.
import server/backend { User }
import ./state { Budget, State }

// The budgets that `user` may see, newest first, each with its id.
pub fn budgets(db: State, _user: User) -> List<(Text, Budget)> {
  db.budgets.all().reversed().to_list()
}
