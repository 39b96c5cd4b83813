// The server's routes.
import server/backend
import server/http
import ./account
import ./account_mail
import ./approving
import ./asking
import ./closing
import ./collection
import ./desk
import ./importing
import ./moving
import ./notable
import ./notices
import ./people
import ./planning
import ./ranking
import ./register
import ./requests
import ./reset
import ./sample_collection
import ./species
import ./specimens
import ./state { database }
import ./studies
import ./study_asking
import ./study_closing

// To keep one user from filling the server, add `calls_per_tenant` (`stet doc OVERLOAD`).
pub fn config() -> http.Config {
  http.Config {
    logged_params: ["id"],  // The log shows each mutation's id, so it mustn't be a secret.
  }
}

// A file's add_routes serves its queries and mutations.
pub fn add(edit router: backend.Router) {
  account.add_routes(edit router)
  approving.add_routes(edit router)
  asking.add_routes(edit router)
  closing.add_routes(edit router)
  collection.add_routes(edit router)
  desk.add_routes(edit router)
  importing.add_routes(edit router)
  moving.add_routes(edit router)
  notable.add_routes(edit router)
  people.add_routes(edit router)
  planning.add_routes(edit router)
  ranking.add_routes(edit router)
  register.add_routes(edit router)
  requests.add_routes(edit router)
  reset.add_routes(edit router)
  sample_collection.add_routes(edit router)
  species.add_routes(edit router)
  specimens.add_routes(edit router)
  studies.add_routes(edit router)
  study_asking.add_routes(edit router)
  study_closing.add_routes(edit router)
  backend.add_sign_out(edit router, database)
  router.background(() => account_mail.send_codes(database))
  router.background(() => account_mail.send_links(database))
  router.background(() => notices.send_all())
}

// Says who sent each request.
pub fn identify(request: backend.Credentials) -> backend.Identity {
  backend.identify(request, database.members())
}
