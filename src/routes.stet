// The server's routes.
import server/backend
import server/http
import ./account
import ./account_mail
import ./agenda
import ./away
import ./board
import ./catalog
import ./confirming
import ./copying
import ./job_file
import ./jobs
import ./notes
import ./opening
import ./people
import ./reset
import ./rooms
import ./session_file
import ./state { database }
import ./waits

pub fn config() -> http.Config {
  http.Config {
    logged_params: ["id"],  // The log shows each mutation's id, so it mustn't be a secret.
  }
}

// A file's add_routes serves its queries and mutations.
pub fn add(edit router: backend.Router) {
  account.add_routes(edit router)
  agenda.add_routes(edit router)
  away.add_routes(edit router)
  board.add_routes(edit router)
  catalog.add_routes(edit router)
  confirming.add_routes(edit router)
  copying.add_routes(edit router)
  job_file.add_routes(edit router)
  jobs.add_routes(edit router)
  notes.add_routes(edit router)
  opening.add_routes(edit router)
  people.add_routes(edit router)
  reset.add_routes(edit router)
  rooms.add_routes(edit router)
  session_file.add_routes(edit router)
  waits.add_routes(edit router)
  backend.add_sign_out(edit router, database)
  router.background(() => account_mail.send_links(database))
}

// Says who sent each request.
pub fn identify(request: backend.Credentials) -> backend.Identity {
  backend.identify(request, database.members())
}
