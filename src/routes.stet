// The server's routes.
import server/backend
import server/http
import server/verbs { Verbs }
import ./account
import ./account_mail
import ./attendance
import ./closing
import ./entries
import ./families
import ./gifts
import ./help
import ./overview
import ./payments
import ./people
import ./requirements
import ./reset
import ./review
import ./shifts
import ./sign_ups
import ./state { database }
import ./statements
import ./terms

// To keep one user from filling the server, add `calls_per_tenant` (`stet doc OVERLOAD`).
pub fn config() -> http.Config {
  http.Config {
    logged_params: ["id"],  // The log shows each mutation's id, so it mustn't be a secret.
  }
}

// A file's add_routes serves its queries and mutations.
pub fn add(edit router: backend.Router) {
  account.add_routes(edit router)
  attendance.add_routes(edit router)
  closing.add_routes(edit router)
  entries.add_routes(edit router)
  families.add_routes(edit router)
  gifts.add_routes(edit router)
  help.add_routes(edit router)
  overview.add_routes(edit router)
  payments.add_routes(edit router)
  people.add_routes(edit router)
  requirements.add_routes(edit router)
  reset.add_routes(edit router)
  review.add_routes(edit router)
  shifts.add_routes(edit router)
  sign_ups.add_routes(edit router)
  statements.add_routes(edit router)
  terms.add_routes(edit router)
  router.read("GET /fees/:term_id", payments.fee_sheet)
  backend.add_sign_out(edit router, database)
  router.background(() => account_mail.send_links(database))
}

// Says who sent each request.
pub fn identify(request: backend.Credentials) -> backend.Identity {
  backend.identify(request, database.members())
}
