// The server's routes.
import server/backend
import server/http
import ./account
import ./account_mail
import ./answers
import ./entries
import ./closing
import ./drafts
import ./leaderboard
import ./lists
import ./people
import ./reset
import ./results
import ./rounds
import ./rulings
import ./sample
import ./schedule
import ./state { database }
import ./unmatched

// To keep one user from filling the server, add `calls_per_tenant` (`stet doc OVERLOAD`).
pub fn config() -> http.Config {
  http.Config {
    logged_params: ["id"],  // The log shows each mutation's id, so it mustn't be a secret.
    // The longest round's typed answers take 3.3 MB, and an edit sends them as they were too.
    max_body: 8_000_000,
  }
}

// A file's add_routes serves its queries and mutations.
pub fn add(edit router: backend.Router) {
  account.add_routes(edit router)
  answers.add_routes(edit router)
  entries.add_routes(edit router)
  closing.add_routes(edit router)
  drafts.add_routes(edit router)
  leaderboard.add_routes(edit router)
  lists.add_routes(edit router)
  people.add_routes(edit router)
  reset.add_routes(edit router)
  results.add_routes(edit router)
  rounds.add_routes(edit router)
  rulings.add_routes(edit router)
  sample.add_routes(edit router)
  schedule.add_routes(edit router)
  unmatched.add_routes(edit router)
  backend.add_sign_out(edit router, database)
  router.background(() => closing.close_rounds_on_time())
  router.background(() => account_mail.send_codes(database))
  router.background(() => account_mail.send_links(database))
}

// Says who sent each request.
pub fn identify(request: backend.Credentials) -> backend.Identity {
  backend.identify(request, database.members())
}
