// The server's routes.
import server/backend
import server/http
import ./account
import ./account_mail
import ./attendance
import ./guests
import ./history
import ./invitations
import ./membership
import ./newcomers
import ./nights
import ./outcomes
import ./overview
import ./reset
import ./state { database }
import ./targets
import ./team
import ./telling

// To keep one user from filling the server, add `calls_per_tenant` (`stet doc OVERLOAD`).
pub fn config() -> http.Config {
  http.Config {
    logged_params: ["id"],  // The log shows each mutation's id, so it mustn't be a secret.
  }
}

// A file's add_routes serves its queries and mutations.
pub fn add(edit router: backend.Router) {
  account.add_routes(edit router)
  attendance.add_routes(edit router)
  guests.add_routes(edit router)
  history.add_routes(edit router)
  invitations.add_routes(edit router)
  membership.add_routes(edit router)
  newcomers.add_routes(edit router)
  nights.add_routes(edit router)
  outcomes.add_routes(edit router)
  overview.add_routes(edit router)
  reset.add_routes(edit router)
  targets.add_routes(edit router)
  team.add_routes(edit router)
  telling.add_routes(edit router)
  backend.add_sign_out(edit router, database)
  router.background(() => account_mail.send_codes(database))
  router.background(() => account_mail.send_links(database))
}

// Says who sent each request.
pub fn identify(request: backend.Credentials) -> backend.Identity {
  backend.identify(request, database.members())
}
