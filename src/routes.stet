// The server's routes.
import server/backend
import server/http
import ./account
import ./account_mail
import ./areas
import ./backups
import ./due
import ./ended
import ./findings
import ./history
import ./notices
import ./people
import ./queue
import ./requests
import ./reservations
import ./reset
import ./results
import ./state { database }
import ./tries

pub fn config() -> http.Config {
  http.Config {
    logged_params: ["id"],  // The log shows each mutation's id, so it mustn't be a secret.
  }
}

// A file's add_routes serves its queries and mutations.
pub fn add(edit router: backend.Router) {
  account.add_routes(edit router)
  areas.add_routes(edit router)
  backups.add_routes(edit router)
  due.add_routes(edit router)
  ended.add_routes(edit router)
  findings.add_routes(edit router)
  history.add_routes(edit router)
  people.add_routes(edit router)
  queue.add_routes(edit router)
  requests.add_routes(edit router)
  reservations.add_routes(edit router)
  reset.add_routes(edit router)
  results.add_routes(edit router)
  tries.add_routes(edit router)
  backend.add_sign_out(edit router, database)
  router.background(() => account_mail.send_codes(database))
  router.background(() => account_mail.send_links(database))
  router.background(() => notices.send_all())
}

// Says who sent each request.
pub fn identify(request: backend.Credentials) -> backend.Identity {
  backend.identify(request, database.members())
}
