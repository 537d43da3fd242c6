// Who may see and do what. Queries and mutations ask these functions, and don't test the user
// themselves. An export that takes `Staff` is only for administrators.
import calls
import server/backend { Tx, User }
import server/members { Member }
import server/private_rows { Private }
import ./content { Wording }
import ./roles { Role }
import ./state { Announcement, SavedDraft, State }
import ./tally { Addressee }
import ./versions { Acknowledgment }

pub fn is_publisher(rank: Int) -> Bool { rank >= Role.publisher.rank() }
pub fn is_admin(rank: Int) -> Bool { rank >= Role.admin.rank() }

pub fn check_publisher(rank: Int) {
  if not is_publisher(rank) { fail calls.forbidden("That's only for publishers.") }
}

// Someone outside an audience gets the same answer as for an id that doesn't exist.
fn not_addressed() -> calls.CallError {
  calls.not_found("That announcement is no longer on the board, or isn't addressed to you.")
}

// Returns the number of the newest version that the user may read, or 0 if there's none. Someone
// who is no longer asked keeps what they acknowledged.
pub fn newest_readable(db: State, user: User, id: Str) -> Int {
  saved = db.announcements.get(id) else return 0
  if is_publisher(user.role) or db.is_asked(id, user.id) { return saved.versions.size }
  db.last_acknowledgment(id, user.id)?.version else 0
}

pub fn may_read(db: State, user: User, id: Str, number: Int) -> Bool {
  1 <= number <= newest_readable(db, user, id)
    and (is_publisher(user.role)
      or db.was_addressed(id, number, user.id)
      or db.has_acknowledged(id, number, user.id))
}

// Acknowledging a version opens it for good, so nobody may name one that's hidden from them.
pub fn may_acknowledge(db: State, tx: Tx, id: Str, number: Int) -> Bool {
  is_publisher(tx.role) or db.was_addressed(id, number, tx.user_id)
}

pub fn announcement(db: State, user: User, id: Str) -> Announcement {
  if newest_readable(db, user, id) < 1 { fail not_addressed() }
  db.announcements.get(id) else fail not_addressed()
}

pub fn wording(db: State, user: User, id: Str, number: Int) -> Wording {
  claim if succeeds {
    user.role >= Role.publisher.rank()
      or db.is_asked(id, user.id)
      or (db.last_acknowledgment(id, user.id) is some(given) and number <= given.version)
  }

  // An employee never gets a version that wasn't addressed to where they work, unless they
  // acknowledged it themselves.
  claim if succeeds and user.role < Role.publisher.rank() {
    db.was_addressed(id, number, user.id) or db.has_acknowledged(id, number, user.id)
  }

  // What's opened is the version that was checked.
  claim if succeeds { db.wordings.row((id, number)) == Private(id, result) }

  if not may_read(db, user, id, number) { fail not_addressed() }
  stored = db.wordings.get((id, number)) else fail not_addressed()
  stored.read(private_rows.read_as(id)) else fail not_addressed()
}

// Returns the title for a reminder, or none if this person doesn't owe the announcement.
pub fn owed_title(db: State, id: Str, employee_id: Str) -> Text? {
  claim if result is not none { db.owes(id, employee_id) }
  claim if db.is_whole() and db.owes(id, employee_id) { result is not none }

  // It's the newest version's, since an earlier one may be hidden from them.
  claim if result is some(title) {
    db.announcements.row(id) is some(saved) and db.is_titled(id, saved.versions.size, title)
  }

  if not db.owes(id, employee_id) { return none }
  saved = try db.announcements.get(id)
  stored = try db.wordings.get((id, saved.versions.size))
  stored.read(private_rows.read_as(id))?.title
}

pub fn own_acknowledgments(db: State, user: User, id: Str) -> List<Acknowledgment> {
  db.acknowledgments.get((id, user.id)) else []
}

// Only publishers see where other people stand.
pub fn addressees(db: State, user: User, id: Str) -> List<Addressee> {
  claim if succeeds {
    user.role >= Role.publisher.rank()
      and db.announcements.row(id) is some(saved)
      and result == tally.in_audience(db, id, saved.audience)
  }

  check_publisher(user.role)
  tally.addressees(db, id, announcement(db, user, id))
}

// Only administrators see an email address, even in something that other publishers may have.
pub fn email_of(user: User, member: Member) -> Text? {
  if is_admin(user.role) { member.name } else { none }
}

pub fn own_draft(db: State, user: User, id: Str) -> SavedDraft {
  claim if succeeds { db.drafts.row((user.id, id)) == Private(user.id, result) }

  check_publisher(user.role)
  gone = calls.not_found("That draft has been published or deleted.")
  stored = db.drafts.get((user.id, id)) else fail gone
  stored.read(private_rows.read_as(user.id)) else fail gone
}
