// The server's routes.
import server/backend
import server/http
import ./account
import ./account_mail
import ./alert_mail
import ./alert_status
import ./alerting
import ./boats
import ./calling
import ./closing
import ./directory
import ./duty
import ./logbook
import ./people
import ./recoveries
import ./reset
import ./server_time
import ./sheets
import ./skippers
import ./state { database }

// To keep one user from filling the server, add `calls_per_tenant` (`stet doc OVERLOAD`).
pub fn config() -> http.Config {
  http.Config {
    logged_params: ["id"],  // The log shows each mutation's id, so it mustn't be a secret.
  }
}

// A file's add_routes serves its queries and mutations.
pub fn add(edit router: backend.Router) {
  account.add_routes(edit router)
  alert_status.add_routes(edit router)
  boats.add_routes(edit router)
  calling.add_routes(edit router)
  closing.add_routes(edit router)
  directory.add_routes(edit router)
  duty.add_routes(edit router)
  logbook.add_routes(edit router)
  people.add_routes(edit router)
  recoveries.add_routes(edit router)
  reset.add_routes(edit router)
  server_time.add_routes(edit router)
  sheets.add_routes(edit router)
  skippers.add_routes(edit router)
  backend.add_sign_out(edit router, database)
  router.background(() => account_mail.send_links(database))
  router.background(() => alerting.watch())
  router.background(() => alert_mail.send_queued())
}

// Says who sent each request.
pub fn identify(request: backend.Credentials) -> backend.Identity {
  backend.identify(request, database.members())
}
