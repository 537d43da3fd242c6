// What publishers do to announcements.
import calls { Edit }
import time
import server/backend { Tx, User }
import server/private_rows { Private }
import ./access
import ./content { ChangeNote, Content, Wording }
import ./groups
import ./newcomers
import ./state { Announcement, FormerAudiences, State }
import ./versions { Kind, Version }

// Returns the new announcement's id.
pub fn put_on_board(edit db: State, edit tx: Tx, written: Content) -> Text {
  claim if succeeds { is_on_board(db, result, written) }

  access.check_publisher(tx.role)
  Content { title, body, audience, due, newcomer_days } = written
  groups.check_audience(db, audience)
  check_not_past(due, tx.now)

  id = tx.new_id()
  first = Version { kind: :substantial, author_id: tx.user_id, at: tx.now }
  db.announcements.insert(id, Announcement { audience, due, newcomer_days, versions: [first] })
  db.wordings.insert((id, 1), Private(id, Wording { title, body }))
  id
}

// Whether this announcement's newest wording, audience, due date and days are these.
pub spec fn is_on_board(db: State, id: Text, written: Content) -> Bool {
  Content { title, body, audience, due, newcomer_days } = written
  db.announcements.row(id) is some(saved)
    and saved.archived_at is none
    and saved.audience == audience
    and saved.due == due
    and saved.newcomer_days == newcomer_days
    and db.wordings.row((id, saved.versions.size)) is some(stored)
    and stored.read(private_rows.read_as(id)) is some(wording)
    and wording.title == title
    and wording.body == body
}

export query current(user: User, db: State, id: Text) -> Content {
  access.check_publisher(user.role)
  Announcement { audience, due, newcomer_days, versions, .. } = access.announcement(db, user, id)
  Wording { title, body, .. } = access.wording(db, user, id, versions.size)
  Content { title, body, audience, due, newcomer_days }
}

// New wording or a note makes a new version. A substantial revision always has a note, so one with
// no other change is how to ask again after a revision that was wrongly marked minor.
export mutation revise(
  user: User,
  edit db: State,
  edit tx: Tx,
  id: Text,
  change: Edit<Content>,
  kind: Kind?,
  note: ChangeNote,
) -> Content {
  // Those who were up to date still are, unless this revision is substantial.
  claim every employee_id: Text {
    if succeeds and (old db).standing(id, employee_id) == :acknowledged {
      (db.standing(id, employee_id) == :acknowledged) == (kind != :substantial)
    }
  }

  // A substantial revision is owed by everyone who is asked, and no other changes anyone's
  // standing.
  claim every employee_id: Text {
    if succeeds and (old db).is_whole() {
      if kind == :substantial {
        db.owes(id, employee_id) == db.is_asked(id, employee_id)
      } else {
        db.standing(id, employee_id) == (old db).standing(id, employee_id)
      }
    }
  }

  // What's saved is what was sent, and no other announcement changes.
  claim if succeeds { is_on_board(db, id, result) }
  claim if succeeds {
    (change.over(current(user, old db, id)) catch _ { none }) == some(result)
  }

  claim if succeeds and not note.is_blank() {
    db.announcements.row(id) is some(saved)
      and db.wordings.row((id, saved.versions.size))
        == Private(id, Wording { title: result.title, body: result.body, note })
  }

  claim db.announcements.differs_only_at(old db.announcements, id)

  access.check_publisher(tx.role)
  var announcement = access.announcement(db, user, id)
  if announcement.archived_at is not none {
    fail calls.invalid("This announcement has been archived. Restore it before you revise it.")
  }

  was = current(user, db, id)
  now = change.over(was)
  is_new_version = now.title != was.title or now.body != was.body or not note.is_blank()
  check_marking(kind, note, is_new_version)
  groups.check_audience(db, now.audience)
  if now.due != was.due or kind == :substantial { check_not_past(now.due, tx.now) }

  if is_new_version or now.audience != was.audience {
    newest = (id, announcement.versions.size)
    former = db.former_audiences.get(newest)?.audiences else []
    db.former_audiences.put(newest, FormerAudiences { audiences: former + [was.audience] })
  }

  if now.audience != was.audience {
    newcomers.note_readdressing(edit db, tx.now, id, was.audience, now.audience)
  }

  announcement.audience = now.audience
  announcement.due = now.due
  announcement.newcomer_days = now.newcomer_days
  if is_new_version and kind is some(marked) {
    announcement.versions.push(Version { kind: marked, author_id: tx.user_id, at: tx.now })
    wording = Wording { title: now.title, body: now.body, note }
    db.wordings.insert((id, announcement.versions.size), Private(id, wording))
  }

  db.announcements.put(id, announcement)
  now
}

fn check_marking(kind: Kind?, note: Str, is_new_version: Bool) {
  if is_new_version and kind is none {
    fail calls.invalid("Mark this revision as minor or substantial.", field: "kind")
  }

  if kind == :substantial and note.is_blank() {
    fail calls.invalid("Tell people why they're being asked again.", field: "note")
  }
}

// The publisher's zone isn't known, so this goes by the last place on Earth where a day ends.
fn check_not_past(due: time.Date?, now: Moment) {
  if due is some(day) and day < time.date(now - 12h) {
    fail calls.invalid("That day has passed. Choose a later one, or none.", field: "due")
  }
}
