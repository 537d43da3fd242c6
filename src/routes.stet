// The server's routes.
import server/backend
import server/http
import ./account
import ./account_mail
import ./archive
import ./board
import ./daily_mail
import ./drafts
import ./groups
import ./people
import ./publishing
import ./reminders
import ./report_sheet
import ./reports
import ./reset
import ./state { database }

pub fn config() -> http.Config {
  http.Config {
    logged_params: ["id"],  // The log shows each mutation's id, so it mustn't be a secret.
  }
}

// A file's add_routes serves its queries and mutations.
pub fn add(edit router: backend.Router) {
  account.add_routes(edit router)
  archive.add_routes(edit router)
  board.add_routes(edit router)
  drafts.add_routes(edit router)
  groups.add_routes(edit router)
  people.add_routes(edit router)
  publishing.add_routes(edit router)
  reminders.add_routes(edit router)
  reports.add_routes(edit router)
  reset.add_routes(edit router)
  report_sheet.add_download(edit router)
  backend.add_sign_out(edit router, database)
  router.background(() => account_mail.send_links(database))
  router.background(() => reminders.send_queued())
  router.background(() => daily_mail.queue_daily())
  router.background(() => daily_mail.send_queued())
}

// Says who sent each request.
pub fn identify(request: backend.Credentials) -> backend.Identity {
  backend.identify(request, database.members())
}
