// A report as a spreadsheet, for an audit or a manager.
import calls
import csv
import error
import server/backend { Request, Router, User }
import server/sheets
import server/verbs { Verbs }
import ./reports { Recipient }
import ./state { database }

pub fn add_download(edit router: Router) {
  router.read("GET /reports/:id/people.csv", (user: User, request: Request, id: Str) => {
    report = database.read(
      request,
      db => reports.report(user, db, id) catch calls.CallError(refusal) {
        fail if refusal.kind is :forbidden { error.forbidden() } else { error.not_found() }
      },
    )

    sheets.download("acknowledgments.csv", sheet(report.people))
  })
}

fn sheet(people: [Recipient]) -> csv.Writer {
  var rows = csv.Writer.for_people(',', [:words, :words, :words])
  rows.write_row(["Name", "Department", "Location", "Status", "Last version acknowledged", "When"])
  for person in people {
    status = if person.standing == :acknowledged { "Acknowledged" } else { "Outstanding" }
    version = person.version.map(number => "{number}") else ""
    when = person.acknowledged_at.map(at => "{at}") else ""
    rows.write_row([person.name, person.department, person.location, status, version, when])
  }

  rows
}
