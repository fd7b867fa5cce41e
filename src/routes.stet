// The server's routes.
import server/backend
import server/http
import server/jobs
import ./account
import ./account_mail
import ./amendments
import ./ballots
import ./budgets
import ./closing
import ./letters
import ./lines
import ./people
import ./remarks
import ./reminders
import ./reset
import ./results
import ./roll
import ./state { database }
import ./voting

pub fn config() -> http.Config {
  http.Config {
    logged_params: ["id"],  // The log shows each mutation's id, so it mustn't be a secret.
  }
}

// A file's add_routes serves its queries and mutations.
pub fn add(edit router: backend.Router) {
  account.add_routes(edit router)
  amendments.add_routes(edit router)
  ballots.add_routes(edit router)
  budgets.add_routes(edit router)
  closing.add_routes(edit router)
  lines.add_routes(edit router)
  people.add_routes(edit router)
  remarks.add_routes(edit router)
  reminders.add_routes(edit router)
  reset.add_routes(edit router)
  results.add_routes(edit router)
  roll.add_routes(edit router)
  voting.add_routes(edit router)
  backend.add_sign_out(edit router, database)
  router.background(() => account_mail.send_codes(database))
  router.background(() => account_mail.send_links(database))
  router.background(() => letters.send_all())
  router.background(() => {
    jobs.when_due(database, db => db.budgets.times(it => it.deadlines), closing.at_deadline)
  })
}

// Says who sent each request.
pub fn identify(request: backend.Credentials) -> backend.Identity {
  backend.identify(request, database.members())
}
