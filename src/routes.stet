// The server's routes.
import server/backend
import server/http
import ./account
import ./account_mail
import ./blocks
import ./desk
import ./desk_log
import ./filing
import ./masthead
import ./outlook
import ./paper
import ./people
import ./pins
import ./reset
import ./samples
import ./state { database }
import ./stories
import ./topics
import ./withdrawals

// To keep one user from filling the server, add `calls_per_tenant` (`stet doc OVERLOAD`).
pub fn config() -> http.Config {
  http.Config {
    logged_params: ["id"],  // The log shows each mutation's id, so it mustn't be a secret.
  }
}

// A file's add_routes serves its queries and mutations.
pub fn add(edit router: backend.Router) {
  account.add_routes(edit router)
  blocks.add_routes(edit router)
  desk.add_routes(edit router)
  desk_log.add_routes(edit router)
  filing.add_routes(edit router)
  masthead.add_routes(edit router)
  outlook.add_routes(edit router)
  paper.add_routes(edit router)
  people.add_routes(edit router)
  pins.add_routes(edit router)
  reset.add_routes(edit router)
  samples.add_routes(edit router)
  stories.add_routes(edit router)
  topics.add_routes(edit router)
  withdrawals.add_routes(edit router)
  backend.add_sign_out(edit router, database)
  router.background(() => account_mail.send_links(database))
}

// Says who sent each request.
pub fn identify(request: backend.Credentials) -> backend.Identity {
  backend.identify(request, database.members())
}
