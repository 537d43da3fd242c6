// A report as a spreadsheet, for an audit or a manager.
import calls
import csv
import error
import server/backend { Request, Router, User }
import server/sheets
import server/verbs { Verbs }
import ./reports { Report }
import ./state { database }

pub fn add_download(edit router: Router) {
  router.read("GET /reports/:id/people.csv", (user: User, request: Request, id: Str) => {
    report = database.read(
      request,
      db => reports.report(user, db, id) catch calls.CallError(refusal) {
        fail if refusal.kind is :forbidden { error.forbidden() } else { error.not_found() }
      },
    )

    sheets.download("acknowledgments.csv", sheet(report))
  })
}

fn sheet(report: Report) -> csv.Writer {
  var rows =
    csv.Writer.for_people(',', [:words, :words, :words, :general, :general, :general, :words])
  rows.write_row([
    "Name", "Department", "Location", "Status", "Last version acknowledged", "When",
    "Announcement", "Current version", "Archived", "Due",
  ])

  summary = report.summary
  archived = time_cell(summary.archived_at)
  for person in report.people {
    status = if person.standing == :acknowledged { "Acknowledged" } else { "Outstanding" }
    version = person.version.map(number => "{number}") else ""
    when = time_cell(person.acknowledged_at)
    due = person.due.map(day => "{day}") else ""
    rows.write_row([
      person.name, person.department, person.location, status, version, when,
      summary.title, "{summary.version}", archived, due,
    ])
  }

  rows
}

fn time_cell(moment: Moment?) -> Text { moment.map(at => "{at}") else "" }
