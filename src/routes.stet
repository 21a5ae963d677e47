// The server's routes.
import server/backend
import server/http
import ./account
import ./account_mail
import ./checks
import ./grids
import ./inbox
import ./people
import ./questions
import ./replies
import ./reply_mail
import ./reset
import ./reviews
import ./sent_alone
import ./signatures
import ./state { database }
import ./tickets
import ./topics
import ./triage

pub fn config() -> http.Config {
  http.Config {
    logged_params: ["id"],  // The log shows each mutation's id, so it mustn't be a secret.
  }
}

// A file's add_routes serves its queries and mutations.
pub fn add(edit router: backend.Router) {
  account.add_routes(edit router)
  checks.add_routes(edit router)
  grids.add_routes(edit router)
  inbox.add_routes(edit router)
  people.add_routes(edit router)
  questions.add_routes(edit router)
  replies.add_routes(edit router)
  reset.add_routes(edit router)
  reviews.add_routes(edit router)
  sent_alone.add_routes(edit router)
  signatures.add_routes(edit router)
  tickets.add_routes(edit router)
  topics.add_routes(edit router)
  triage.add_routes(edit router)
  backend.add_sign_out(edit router, database)
  router.background(() => account_mail.send_codes(database))
  router.background(() => account_mail.send_links(database))
  router.background(() => reply_mail.send_notices())
}

// Says who sent each request.
pub fn identify(request: backend.Credentials) -> backend.Identity {
  backend.identify(request, database.members())
}
