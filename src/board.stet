// The notice board, as one employee sees it.
import calls
import time
import server/backend { Tx, User }
import server/private_rows { Private }
import ./access
import ./account
import ./content { Wording }
import ./due_dates
import ./groups { AudienceNames }
import ./roles { Role }
import ./state { State }
import ./versions { Acknowledgment, Kind, Standing, Version }

pub data Revision {
  key number: Int,
  kind: Kind,
  title: Text,
  body: Text,
  note: Text,
  author: Text,
  at: Moment,
}

// What an announcement asks of someone in its audience. `due` is their own date.
pub data Duty { standing: Standing, due: time.Date?, audience: AudienceNames }

pub data Notice {
  key id: Text,
  title: Text,
  excerpt: Text,
  updated_at: Moment,
  duty: Duty?,
  acknowledged_at: Moment?,
}

// `past` has what the user once acknowledged, and is no longer asked to.
pub data Board { owed: List<Notice> = [], acknowledged: List<Notice> = [], past: List<Notice> = [] }

// One of the user's own acknowledgments.
pub data Receipt { version: Int, at: Moment }

// `current` is the newest version that the user may read, and `earlier` has the rest, oldest first.
// Their numbers skip any that are hidden from the user, and `last_substantial` may name one of
// those.
pub data Reading {
  id: Text,
  current: Revision,
  earlier: List<Revision>,
  last_substantial: Int,
  duty: Duty?,
  receipts: List<Receipt>,
}

const excerpt_bytes = 400

// What's owed comes in the order that it's due, and everything else newest first.
export query mine(user: User, db: State) -> Board {
  claim if db.is_whole() { succeeds }

  // Each list has all the announcements that belong in it, and no others.
  claim every id: Text {
    if succeeds {
      lists(result.owed, id) == db.owes(id, user.id)
        and lists(result.acknowledged, id) == is_settled(db, id, user.id)
        and lists(result.past, id) == is_past(db, id, user.id)
    }
  }

  // Nothing is owed twice, and the count beside the board's link agrees.
  claim if succeeds { result.owed.size == number_owed(db, user.id) }

  claim if succeeds {
    (every notice in result.owed { notice.is_true(db, user) })
      and (every notice in result.acknowledged { notice.is_true(db, user) })
      and every notice in result.past { notice.is_true(db, user) }
  }

  var board = Board {}
  ids = db.announcements.all().keys().reversed()
  prove every id: Text { ids.has(id) == db.announcements.has(id) }
  for at, id in ids {
    invariant board.owed.size == ids[..at].count(it => db.owes(it, user.id))
    invariant every other: Text {
      is_seen = ids[..at].has(other)
      lists(board.owed, other) == (is_seen and db.owes(other, user.id))
        and lists(board.acknowledged, other) == (is_seen and is_settled(db, other, user.id))
        and lists(board.past, other) == (is_seen and is_past(db, other, user.id))
    }

    notice = notice_of(db, user, id) else continue
    match notice.duty?.standing {
      none => board.past.push(notice)
      some(:acknowledged) => board.acknowledged.push(notice)
      else => board.owed.push(notice)
    }
  }

  prove ids.count(it => db.owes(it, user.id)) == number_owed(db, user.id)
  board.owed.sort_with((a, b) => due_dates.is_sooner(a.duty?.due, b.duty?.due))
  board
}

spec fn lists(notices: [Notice], id: Text) -> Bool { notices.any(notice => notice.id == id) }

// A card has the title and the date of the version that opening it would show, and the user's
// own due date.
spec fn Notice.is_true(self, db: State, user: User) -> Bool {
  number = access.newest_readable(db, user, @id)
  db.is_titled(@id, number, @title)
    and db.announcements.row(@id)?.versions.get(number - 1)?.at == @updated_at
    and if @duty is some(duty) { duty.due == db.own_due(@id, user.id) }
}

spec fn is_settled(db: State, id: Text, employee_id: Text) -> Bool {
  db.is_asked(id, employee_id) and db.standing(id, employee_id) == :acknowledged
}

spec fn is_past(db: State, id: Text, employee_id: Text) -> Bool {
  db.announcements.has(id)
    and not db.is_asked(id, employee_id)
    and db.last_acknowledgment(id, employee_id) is not none
}

spec fn number_owed(db: State, employee_id: Text) -> Int {
  db.announcements.entries().count(entry => db.owes(entry.0, employee_id))
}

export query owed_count(user: User, db: State) -> Int {
  claim succeeds and result == number_owed(db, user.id)

  db.announcements.all().keys().count(id => db.owes(id, user.id))
}

fn notice_of(db: State, user: User, id: Str) -> Notice? {
  claim if db.is_whole() { succeeds }
  claim if succeeds and result is some(notice) { notice.id == id and notice.is_true(db, user) }

  claim if succeeds {
    (result is none)
      == (not db.is_asked(id, user.id) and db.last_acknowledgment(id, user.id) is none)
  }

  claim if succeeds {
    result?.duty?.standing
      == if db.is_asked(id, user.id) { some(db.standing(id, user.id)) } else { none }
  }

  duty = duty_of(db, user, id)
  acknowledged_at = access.own_acknowledgments(db, user, id).last()?.at
  if duty is none and acknowledged_at is none { return none }
  published = access.announcement(db, user, id).versions
  current = revision(db, user, id, published, access.newest_readable(db, user, id))
  excerpt = current.body.first_bytes(excerpt_bytes)
  Notice { id, title: current.title, excerpt, updated_at: current.at, duty, acknowledged_at }
}

fn duty_of(db: State, user: User, id: Str) -> Duty? {
  if not db.is_asked(id, user.id) { return none }
  announcement = access.announcement(db, user, id)
  Duty {
    standing: db.standing(id, user.id),
    due: db.own_due(id, user.id),
    audience: groups.names_in(db, announcement.audience),
  }
}

export query reading(user: User, db: State, id: Text) -> Reading {
  claim if db.is_whole() and (db.is_asked(id, user.id) or is_past(db, id, user.id)) { succeeds }

  // Each has the words and the date of the version that it names, and anyone who is asked gets the
  // newest.
  claim if succeeds {
    result.current.is_true(db, id) and every revision in result.earlier { revision.is_true(db, id) }
  }

  claim if succeeds and db.is_asked(id, user.id) {
    db.announcements.row(id)?.versions.size == result.current.number
  }

  // An employee who is no longer asked gets their last acknowledgment's version, and none later.
  claim if succeeds and user.role < Role.publisher.rank() and not db.is_asked(id, user.id) {
    db.last_acknowledgment(id, user.id)?.version == result.current.number
  }

  // Up to there, a publisher gets every version, and an employee just those that they acknowledged
  // or that were addressed to where they work.
  claim every number: Int {
    if succeeds {
      (number == result.current.number or result.earlier.any(it => it.number == number))
        == (1 <= number <= result.current.number and is_meant_for(db, user, id, number))
    }
  }

  claim if user.role >= Role.publisher.rank() and db.is_whole() and db.announcements.has(id) {
    succeeds and db.announcements.row(id)?.versions.size == result.current.number
  }

  claim if succeeds {
    (result.duty is some(duty) and duty.standing != :acknowledged) == db.owes(id, user.id)
  }

  claim if succeeds and result.duty is some(duty) { duty.due == db.own_due(id, user.id) }

  published = access.announcement(db, user, id).versions
  newest = access.newest_readable(db, user, id)
  var earlier = List<Revision>()
  for number in 1..newest {
    invariant every revision in earlier { revision.is_true(db, id) }

    // So far it has just the versions that are meant for them.
    invariant every other: Int {
      earlier.any(it => it.number == other)
        == (1 <= other < number and is_meant_for(db, user, id, other))
    }

    if access.may_read(db, user, id, number) {
      earlier.push(revision(db, user, id, published, number))
    }
  }

  given = access.own_acknowledgments(db, user, id)
  Reading {
    id,
    current: revision(db, user, id, published, newest),
    earlier,
    last_substantial: versions.last_substantial(published[..newest]),
    duty: duty_of(db, user, id),
    receipts: given.map(it => Receipt { version: it.version, at: it.at }),
  }
}

spec fn is_meant_for(db: State, user: User, id: Text, number: Int) -> Bool {
  user.role >= Role.publisher.rank()
    or db.was_addressed(id, number, user.id)
    or db.has_acknowledged(id, number, user.id)
}

spec fn Revision.is_true(self, db: State, id: Text) -> Bool {
  Revision { number, kind, title, body, note, author, at } = self
  db.wordings.row((id, number)) == Private(id, Wording { title, body, note })
    and db.announcements.row(id)?.versions.get(number - 1) is some(version)
    and version.kind == kind
    and version.at == at
    and account.name_of(db, version.author_id) == author
}

fn revision(db: State, user: User, id: Str, published: [Version], number: Int) -> Revision {
  wording = access.wording(db, user, id, number)
  version = published[number - 1]
  Revision {
    number,
    kind: version.kind,
    title: wording.title,
    body: wording.body,
    note: wording.note,
    author: account.name_of(db, version.author_id),
    at: version.at,
  }
}

// `version` is the one on the user's screen. It isn't a `Seen`, since that would be refused after
// any revision, and this has to be accepted after a minor one.
export mutation acknowledge(user: User, edit db: State, edit tx: Tx, id: Text, version: Int) {
  claim if succeeds { db.is_asked(id, tx.user_id) and not db.owes(id, tx.user_id) }

  // What's saved is the version that was sent, and the time. A second press saves nothing.
  claim if succeeds and (old db).owes(id, tx.user_id) {
    db.last_acknowledgment(id, tx.user_id) == Acknowledgment { version, at: tx.now }
  } else {
    identical(db, old db)
  }

  // It settles no other announcement, and changes nothing else.
  claim db.acknowledgments.differs_only_at(old db.acknowledgments, (id, tx.user_id))
  claim identical(db, State { ..old db, acknowledgments: db.acknowledgments })

  // Someone who is asked is never refused a version that was addressed to where they work, and a
  // publisher none at all, if only minor revisions have followed it.
  claim if user.id == tx.user_id
      and (old db).is_asked(id, user.id)
      and (tx.role >= Role.publisher.rank() or (old db).was_addressed(id, version, user.id))
      and (old db).announcements.row(id) is some(saved)
      and versions.satisfies(saved.versions, version) {
    succeeds
  }

  // A screen that was left open through a substantial revision is always refused.
  claim if succeeds and db.announcements.row(id) is some(saved) {
    every later in version..saved.versions.size { saved.versions[later].kind != :substantial }
  }

  announcement = access.announcement(db, user, id)
  if not db.is_asked(id, tx.user_id) {
    fail calls.forbidden("You aren't being asked to acknowledge this announcement.")
  }

  if not (1 <= version <= announcement.versions.size) {
    fail calls.invalid("There's no such version.")
  }

  if not versions.satisfies(announcement.versions, version) {
    fail calls.invalid(
      "This was substantially revised after you opened it. Read the new version first."
    )
  }

  if not db.owes(id, tx.user_id) { return }
  if not access.may_acknowledge(db, tx, id, version) {
    fail calls.invalid("That version isn't addressed to you. Read the newest one first.")
  }

  var given = db.acknowledgments.get((id, tx.user_id)) else []
  given.push(Acknowledgment { version, at: tx.now })
  db.acknowledgments.put((id, tx.user_id), given)
}
