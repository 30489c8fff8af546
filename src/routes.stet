// The server's routes.
import server/backend
import server/http
import ./account
import ./account_mail
import ./contacts
import ./desk
import ./disabled
import ./figures
import ./groups
import ./history
import ./membership
import ./move_list
import ./moving
import ./notices
import ./people
import ./receipts
import ./removals
import ./requests
import ./reset
import ./servers
import ./state { database }

// To keep one user from filling the server, add `calls_per_tenant` (`stet doc OVERLOAD`).
pub fn config() -> http.Config {
  http.Config {
    logged_params: ["id"],  // The log shows each mutation's id, so it mustn't be a secret.
  }
}

// A file's add_routes serves its queries and mutations.
pub fn add(edit router: backend.Router) {
  account.add_routes(edit router)
  contacts.add_routes(edit router)
  desk.add_routes(edit router)
  disabled.add_routes(edit router)
  figures.add_routes(edit router)
  groups.add_routes(edit router)
  history.add_routes(edit router)
  membership.add_routes(edit router)
  move_list.add_routes(edit router)
  moving.add_routes(edit router)
  people.add_routes(edit router)
  receipts.add_routes(edit router)
  removals.add_routes(edit router)
  requests.add_routes(edit router)
  reset.add_routes(edit router)
  servers.add_routes(edit router)
  backend.add_sign_out(edit router, database)
  router.background(() => account_mail.send_codes(database))
  router.background(() => account_mail.send_links(database))
  router.background(() => notices.send_all())
}

// Says who sent each request.
pub fn identify(request: backend.Credentials) -> backend.Identity {
  backend.identify(request, database.members())
}
