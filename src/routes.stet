// The server's routes.
import server/backend
import server/http
import ./acceptance
import ./account
import ./account_mail
import ./day_list
import ./days
import ./figures
import ./history
import ./mobs
import ./pay
import ./people
import ./reset
import ./setup
import ./state { database }

// To keep one user from filling the server, add `calls_per_tenant` (`stet doc OVERLOAD`).
pub fn config() -> http.Config {
  http.Config {
    logged_params: ["id", "day_id"],  // The log shows these, so they mustn't be secrets.
  }
}

// A file's add_routes serves its queries and mutations.
pub fn add(edit router: backend.Router) {
  acceptance.add_routes(edit router)
  account.add_routes(edit router)
  day_list.add_routes(edit router)
  days.add_routes(edit router)
  figures.add_routes(edit router)
  history.add_routes(edit router)
  mobs.add_routes(edit router)
  pay.add_routes(edit router)
  people.add_routes(edit router)
  reset.add_routes(edit router)
  setup.add_routes(edit router)
  backend.add_sign_out(edit router, database)
  router.background(() => account_mail.send_codes(database))
  router.background(() => account_mail.send_links(database))
}

// Says who sent each request.
pub fn identify(request: backend.Credentials) -> backend.Identity {
  backend.identify(request, database.members())
}
