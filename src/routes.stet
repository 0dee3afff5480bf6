// The server's routes.
import server/backend
import server/http
import ./account
import ./account_mail
import ./agenda
import ./classes
import ./judging
import ./moderation
import ./people
import ./reset
import ./results
import ./roster
import ./state { database }
import ./writing
import ./writing_tasks

// To keep one user from filling the server, add `calls_per_tenant` (`stet doc OVERLOAD`).
pub fn config() -> http.Config {
  http.Config {
    logged_params: ["id"],  // The log shows each mutation's id, so it mustn't be a secret.

    // A save's reply is kept for a day, in case it was lost. This fits 2,000 ordinary words.
    max_kept_response: 32_000,
  }
}

// A file's add_routes serves its queries and mutations.
pub fn add(edit router: backend.Router) {
  account.add_routes(edit router)
  agenda.add_routes(edit router)
  classes.add_routes(edit router)
  judging.add_routes(edit router)
  moderation.add_routes(edit router)
  people.add_routes(edit router)
  reset.add_routes(edit router)
  results.add_routes(edit router)
  roster.add_routes(edit router)
  writing.add_routes(edit router)
  writing_tasks.add_routes(edit router)
  backend.add_sign_out(edit router, database)
  router.background(() => account_mail.send_codes(database))
  router.background(() => account_mail.send_links(database))
}

// Says who sent each request.
pub fn identify(request: backend.Credentials) -> backend.Identity {
  backend.identify(request, database.members())
}
