// The server's routes.
import server/backend
import server/http
import ./account
import ./account_mail
import ./agenda
import ./book
import ./call_mail
import ./company
import ./customers
import ./deals
import ./handover
import ./handover_mail
import ./matching
import ./people
import ./references
import ./reset
import ./state { database }
import ./thanks
import ./time_off

// To keep one user from filling the server, add `calls_per_tenant` (`stet doc OVERLOAD`).
pub fn config() -> http.Config {
  http.Config {
    logged_params: ["id"],  // The log shows each mutation's id, so it mustn't be a secret.
  }
}

// A file's add_routes serves its queries and mutations.
pub fn add(edit router: backend.Router) {
  account.add_routes(edit router)
  agenda.add_routes(edit router)
  book.add_routes(edit router)
  company.add_routes(edit router)
  customers.add_routes(edit router)
  deals.add_routes(edit router)
  handover.add_routes(edit router)
  matching.add_routes(edit router)
  people.add_routes(edit router)
  references.add_routes(edit router)
  reset.add_routes(edit router)
  thanks.add_routes(edit router)
  time_off.add_routes(edit router)
  backend.add_sign_out(edit router, database)
  router.background(() => account_mail.send_links(database))
  router.background(() => call_mail.send_notices())
  router.background(() => handover_mail.send_notices())
}

// Says who sent each request.
pub fn identify(request: backend.Credentials) -> backend.Identity {
  backend.identify(request, database.members())
}
