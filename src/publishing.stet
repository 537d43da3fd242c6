// What publishers do to announcements.
import calls
import time
import server/backend { Tx }
import server/private_rows { Private }
import ./access
import ./content { Content, Wording }
import ./groups
import ./state { Announcement, State }
import ./versions { Version }

// Returns the new announcement's id.
export mutation publish(edit db: State, edit tx: Tx, written: Content) -> Text {
  access.check_publisher(tx.role)
  Content { title, body, audience, due } = written
  if not db.has_groups_of(audience) { fail groups.missing() }
  check_not_past(due, tx.now)

  id = tx.new_id()
  first = Version { kind: :substantial, author_id: tx.user_id, at: tx.now }
  db.announcements.insert(id, Announcement { audience, due, versions: [first] })
  db.wordings.insert((id, 1), Private(id, Wording { title, body }))
  id
}

// The publisher's zone isn't known, so this goes by the last place on Earth where a day ends.
fn check_not_past(due: time.Date?, now: Moment) {
  if due is some(day) and day < time.date(now - 12h) {
    fail calls.invalid("That day has passed. Choose a later one, or none.", field: "due")
  }
}
