// Emails the people who still owe an announcement.
import calls
import json { Json }
import server/backend { After, Tx, User }
import server/jobs
import server/mail
import ../share/direction
import ./access
import ./mail_settings { Mailer }
import ./outgoing_mail
import ./state { database, State }
import ./versions

const least_gap = 24h

data Reminder { announcement_id: Text, employee_id: Text }

Reminder is Json { is_saved = true }

data Reminders {}

Reminders is jobs.Queue {
  name = "reminders"
  Value = Reminder
}

// Returns how many people will be reminded.
export mutation send(user: User, id: Text) -> After<Round, Int> {
  access.check_publisher(user.role)
  mail_settings.check_can_send()
  After(Round { id })
}

data Round { id: Text }

Round is backend.Change {
  fn save(self, user: User, edit db: State, edit tx: Tx) -> Int {
    access.check_publisher(tx.role)
    var announcement = access.announcement(db, user, @id)

    // A substantial revision ends the wait, so that a correction can go out at once.
    if announcement.reminded_at is some(last)
        and tx.now < last + least_gap
        and not versions.has_substantial_since(announcement.versions, last) {
      fail calls.invalid("A reminder has already gone out in the last 24 hours.")
    }

    var owing = db.employees.all().keys().filter(employee_id => db.owes(@id, employee_id))
    owing.retain(employee_id => tx.members.get(employee_id)?.invited == false)
    if owing.is_empty() {
      fail calls.invalid("Nobody who has accepted their invitation still owes this.")
    }

    // What's left of the last round would otherwise arrive along with this one.
    Reminders {}.remove_for(edit tx, @id)
    for employee_id in owing {
      Reminders {}.add(edit tx, @id, Reminder { announcement_id: @id, employee_id })
    }

    announcement.reminded_at = tx.now
    db.announcements.put(@id, announcement)
    owing.size
  }
}

// Sends reminders until the server stops. `account_mail.send_links` logs what's wrong with the
// settings.
pub fn send_queued() {
  (mailer, site_url) = mail_settings.load() catch _ { return }
  Reminders {}.run_calls(database, :one_peer, job => deliver(mailer, site_url, job.value))
}

// A try can be hours late, so each one looks again at whether the person still owes it.
fn deliver(mailer: Mailer, site_url: Href, reminder: Reminder) {
  Reminder { announcement_id, employee_id } = reminder
  title = access.owed_title(database.state(), announcement_id, employee_id) else return
  member = database.members().get(employee_id) else return
  link: Href = "{site_url}/announcements/{announcement_id}"
  text = "Please read and acknowledge \"{direction.isolated(title)}\".\n\n{link}\n"
  message =
    outgoing_mail.message(mailer, member.name, "An announcement needs your acknowledgment", text)
  with mail.Transport = mailer.relay { jobs.require_sent(mail.try_send("", message)) }
}
