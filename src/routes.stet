// The server's routes.
import server/backend
import server/http
import ./account
import ./account_mail
import ./bearings
import ./known_groups
import ./mornings
import ./named_groups
import ./people
import ./posts
import ./reset
import ./results
import ./set_aside
import ./state { database }
import ./survey_results
import ./surveys

// To keep one user from filling the server, add `calls_per_tenant` (`stet doc OVERLOAD`).
pub fn config() -> http.Config {
  http.Config {
    logged_params: ["id"],  // The log shows each mutation's id, so it mustn't be a secret.
  }
}

// A file's add_routes serves its queries and mutations.
pub fn add(edit router: backend.Router) {
  account.add_routes(edit router)
  bearings.add_routes(edit router)
  known_groups.add_routes(edit router)
  mornings.add_routes(edit router)
  named_groups.add_routes(edit router)
  people.add_routes(edit router)
  posts.add_routes(edit router)
  reset.add_routes(edit router)
  results.add_routes(edit router)
  set_aside.add_routes(edit router)
  survey_results.add_routes(edit router)
  surveys.add_routes(edit router)
  backend.add_sign_out(edit router, database)
  router.background(() => account_mail.send_codes(database))
  router.background(() => account_mail.send_links(database))
}

// Says who sent each request.
pub fn identify(request: backend.Credentials) -> backend.Identity {
  backend.identify(request, database.members())
}
