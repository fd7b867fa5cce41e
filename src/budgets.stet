// Starting a budget, and listing them.
import server/backend { Staff, Tx, User }
import ./access
import ./state { Budget, State, Title }

pub data Summary { key id: Text, title: Text }

export query list(user: User, db: State) -> List<Summary> {
  access.budgets(db, user).map(((id, budget)) => Summary { id, title: budget.title })
}

// Returns the new budget's id.
export mutation start(_: Staff, edit db: State, edit tx: Tx, title: Title) -> Text {
  id = tx.new_id()
  db.budgets.insert(id, Budget { title })
  id
}
