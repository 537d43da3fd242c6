// The notice board, as one employee sees it.
import time
import server/backend { User }
import ./access
import ./account
import ./groups { AudienceNames }
import ./state { State }
import ./versions { Kind }

pub data Revision {
  key number: Int,
  kind: Kind,
  title: Text,
  body: Text,
  note: Text,
  author: Text,
  at: Moment,
}

// `current` is the newest version that the user may read, and `earlier` has the rest, oldest first.
pub data Reading {
  id: Text,
  current: Revision,
  earlier: List<Revision>,
  audience: AudienceNames,
  due: time.Date?,
  is_asked: Bool,
}

export query reading(user: User, db: State, id: Text) -> Reading {
  announcement = access.announcement(db, user, id)
  var revisions = List<Revision>()
  for index, version in announcement.versions {
    wording = access.wording(db, user, id, index + 1)
    revisions.push(Revision {
      number: index + 1,
      kind: version.kind,
      title: wording.title,
      body: wording.body,
      note: wording.note,
      author: account.name_of(db, version.author_id),
      at: version.at,
    })
  }

  current = revisions.pop() else panic("an announcement has a first version")
  Reading {
    id,
    current,
    earlier: revisions,
    audience: groups.names_in(db, announcement.audience),
    due: announcement.due,
    is_asked: db.is_asked(id, user.id),
  }
}
