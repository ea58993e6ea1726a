// The server's routes.
import server/backend
import server/http
import ./account
import ./account_mail
import ./company
import ./lines
import ./people
import ./plays
import ./readiness
import ./rehearsal
import ./reset
import ./run_through
import ./scenes
import ./speeches
import ./state { database }

// To keep one user from filling the server, add `calls_per_tenant` (`stet doc OVERLOAD`).
pub fn config() -> http.Config {
  http.Config {
    logged_params: ["id"],  // The log shows each mutation's id, so it mustn't be a secret.
  }
}

// The longest scene fits in any alphabet, so a paste that's too long is told the play's limit.
const max_scene_bytes = 9_000_000

// A file's add_routes serves its queries and mutations.
pub fn add(edit router: backend.Router) {
  account.add_routes(edit router)
  company.add_routes(edit router)
  lines.add_routes(edit router)
  people.add_routes(edit router)
  plays.add_routes(edit router)
  readiness.add_routes(edit router)
  rehearsal.add_routes(edit router)
  reset.add_routes(edit router)
  run_through.add_routes(edit router)
  scenes.add_routes(edit router)
  router.with(http.Options { max_body: max_scene_bytes }, group => speeches.add_routes(edit group))
  backend.add_sign_out(edit router, database)
  router.background(() => account_mail.send_codes(database))
  router.background(() => account_mail.send_links(database))
}

// Says who sent each request.
pub fn identify(request: backend.Credentials) -> backend.Identity {
  backend.identify(request, database.members())
}
