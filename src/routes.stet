// The server's routes.
import server/backend
import server/http
import ./account
import ./account_mail
import ./lot_lines
import ./lots
import ./people
import ./planning
import ./prices
import ./reset
import ./review
import ./state { database }
import ./tree_lists
import ./trees
import ./volumes

// To keep one user from filling the server, add `calls_per_tenant` (`stet doc OVERLOAD`).
pub fn config() -> http.Config {
  http.Config {
    logged_params: ["id"],  // The log shows each mutation's id, so it mustn't be a secret.
  }
}

// A file's add_routes serves its queries and mutations.
pub fn add(edit router: backend.Router) {
  account.add_routes(edit router)
  lot_lines.add_routes(edit router)
  lots.add_routes(edit router)
  people.add_routes(edit router)
  planning.add_routes(edit router)
  prices.add_routes(edit router)
  reset.add_routes(edit router)
  review.add_routes(edit router)
  tree_lists.add_routes(edit router)
  trees.add_routes(edit router)
  volumes.add_routes(edit router)
  backend.add_sign_out(edit router, database)
  router.background(() => account_mail.send_links(database))
}

// Says who sent each request.
pub fn identify(request: backend.Credentials) -> backend.Identity {
  backend.identify(request, database.members())
}
