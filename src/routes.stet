// The server's routes.
import server/backend
import server/http
import ./account
import ./account_mail
import ./answers
import ./asides
import ./boundaries
import ./download
import ./field_sheets
import ./fieldwork
import ./grouping
import ./meanings
import ./people
import ./reset
import ./sample
import ./state { database }
import ./villages
import ./word_list

pub fn config() -> http.Config {
  http.Config {
    logged_params: ["id"],  // The log shows each mutation's id, so it mustn't be a secret.
  }
}

// A file's add_routes serves its queries and mutations.
pub fn add(edit router: backend.Router) {
  account.add_routes(edit router)
  answers.add_routes(edit router)
  asides.add_routes(edit router)
  boundaries.add_routes(edit router)
  fieldwork.add_routes(edit router)
  grouping.add_routes(edit router)
  meanings.add_routes(edit router)
  people.add_routes(edit router)
  reset.add_routes(edit router)
  sample.add_routes(edit router)
  villages.add_routes(edit router)
  word_list.add_routes(edit router)

  // Recording a sheet sends its file and its preview. At worst, those take 21 MB as JSON.
  router.with(http.Options { max_body: 24_000_000 }, group => field_sheets.add_routes(edit group))
  download.add_downloads(edit router)
  backend.add_sign_out(edit router, database)
  router.background(() => account_mail.send_codes(database))
  router.background(() => account_mail.send_links(database))
}

// Says who sent each request.
pub fn identify(request: backend.Credentials) -> backend.Identity {
  backend.identify(request, database.members())
}
