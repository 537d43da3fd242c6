// A report as a spreadsheet, for an audit or a manager.
import calls
import csv
import error
import server/backend { Request, Router, User }
import server/members { Members }
import server/sheets
import server/verbs { Verbs }
import ./access
import ./reports { Recipient, Summary }
import ./roles { Role }
import ./state { database }

pub fn add_download(edit router: Router) {
  router.read("GET /reports/:id/people.csv", (user: User, request: Request, id: Str) => {
    report = database.read(
      request,
      db => reports.report(user, db, id) catch calls.CallError(refusal) {
        fail if refusal.kind is :forbidden { error.forbidden() } else { error.not_found() }
      },
    )

    entries = with_addresses(user, report.people, database.members())
    sheets.download("acknowledgments.csv", sheet(report.summary, entries))
  })
}

// The address isn't part of a Recipient, since those are sent to every publisher's screen.
data Entry { person: Recipient, email: Text? }

// The accounts are read after the report. So anyone who has none has just had their invitation
// withdrawn, and is no longer in the audience.
fn with_addresses(user: User, people: [Recipient], accounts: Members) -> List<Entry> {
  // It keeps all of the report's people who have an account, as they are and in their order.
  claim result.map(it => it.person) == people.filter(it => accounts.get(it.id) is not none)

  // An administrator gets each person's own address, whatever they're called.
  claim if user.role >= Role.admin.rank() {
    every entry in result {
      accounts.get(entry.person.id) is some(member) and entry.email == member.name
    }
  }

  // Nobody else gets any.
  claim if user.role < Role.admin.rank() {
    every entry in result { entry.email is none }
  }

  people.filter_map(person => {
    member = try accounts.get(person.id)
    Entry { person, email: access.email_of(user, member) }
  })
}

fn sheet(summary: Summary, entries: [Entry]) -> csv.Writer {
  var rows = csv.Writer.for_people(',', [
    :words, :words, :words, :general, :general, :general,
    :words, :general, :general, :general, :words,
  ])

  rows.write_row([
    "Name", "Department", "Location", "Status", "Last version acknowledged", "When",
    "Announcement", "Current version", "Archived", "Due", "Email",
  ])

  archived = time_cell(summary.archived_at)
  for Entry { person, email } in entries {
    status = if person.standing == :acknowledged { "Acknowledged" } else { "Outstanding" }
    version = person.version.map(number => "{number}") else ""
    when = time_cell(person.acknowledged_at)
    due = person.due.map(day => "{day}") else ""
    rows.write_row([
      person.name, person.department, person.location, status, version, when,
      summary.title, "{summary.version}", archived, due, email else "",
    ])
  }

  rows
}

fn time_cell(moment: Moment?) -> Text { moment.map(at => "{at}") else "" }
