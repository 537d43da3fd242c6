// Taking an announcement off the board, and putting it back. Its acknowledgments stay either way.
import calls { Seen }
import server/backend { Tx, User }
import ./access
import ./state { Announcement, State }

// What a publisher's decision to archive or restore depends on.
pub data Filing { key id: Text, version: Int, archived_at: Moment? }

pub data Archived { key id: Text, title: Text, archived_at: Moment }

pub fn Filing.new(id: Str, saved: Announcement) -> Filing {
  Filing { id, version: saved.versions.size, archived_at: saved.archived_at }
}

// The last to be archived comes first.
export query list(user: User, db: State) -> List<Archived> {
  claim if succeeds {
    every entry in result {
      db.announcements.row(entry.id) is some(saved)
        and saved.archived_at == entry.archived_at
        and db.is_titled(entry.id, saved.versions.size, entry.title)
    }
  }

  access.check_publisher(user.role)
  var found = List<Archived>()
  for (id, saved) in db.announcements.all().to_list() {
    archived_at = saved.archived_at else continue
    title = access.wording(db, user, id, saved.versions.size).title
    found.push(Archived { id, title, archived_at })
  }

  found.sorted_by(it => it.archived_at).reversed()
}

export mutation set_archived(
  user: User,
  edit db: State,
  edit tx: Tx,
  seen: Seen<Filing>,
  is_archived: Bool,
) {
  // Nobody owes what's archived, and it comes back with everyone standing as they did.
  claim every employee_id: Text {
    filed = seen.value.id
    db.standing(filed, employee_id) == (old db).standing(filed, employee_id)
      and if succeeds and is_archived { not db.owes(filed, employee_id) }
  }

  claim if succeeds and (old db).announcements.row(seen.value.id) is some(was) {
    archived_at = if is_archived { some(tx.now) } else { none }
    restored_at = if is_archived or was.archived_at is none {
      was.restored_at
    } else {
      some(tx.now)
    }

    db.announcements.row(seen.value.id) == Announcement { ..was, archived_at, restored_at }
  }

  claim db.announcements.differs_only_at(old db.announcements, seen.value.id)
  claim identical(db, State { ..old db, announcements: db.announcements })

  access.check_publisher(tx.role)
  id = seen.value.id
  var announcement = access.announcement(db, user, id)
  seen.check_unchanged(Filing(id, announcement))
  if announcement.archived_at is not none and not is_archived { announcement.restored_at = tx.now }
  announcement.archived_at = if is_archived { tx.now } else { none }
  db.announcements.put(id, announcement)
}
