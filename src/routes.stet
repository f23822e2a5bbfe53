// The server's routes.
import server/backend
import server/http
import ./account
import ./account_mail
import ./decisions
import ./lists
import ./meetings
import ./notices
import ./overlaps
import ./people
import ./plans
import ./reset
import ./state { database }

// To keep one user from filling the server, add `calls_per_tenant` (`stet doc OVERLOAD`).
pub fn config() -> http.Config {
  http.Config {
    logged_params: ["id"],  // The log shows each mutation's id, so it mustn't be a secret.
  }
}

// A file's add_routes serves its queries and mutations.
pub fn add(edit router: backend.Router) {
  account.add_routes(edit router)
  decisions.add_routes(edit router)
  meetings.add_routes(edit router)
  overlaps.add_routes(edit router)
  people.add_routes(edit router)
  plans.add_routes(edit router)
  reset.add_routes(edit router)

  // A move compares every pair of plans, and shouldn't be refused for how many there are.
  router.with(http.Options { cpu: 30s }, group => lists.add_routes(edit group))
  backend.add_sign_out(edit router, database)
  router.background(() => account_mail.send_links(database))
  router.background(() => notices.deliver_all())
}

// Says who sent each request.
pub fn identify(request: backend.Credentials) -> backend.Identity {
  backend.identify(request, database.members())
}
