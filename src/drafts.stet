// Every announcement starts as a draft, which only its author sees. Publishing can't be undone, so
// it's a decision about a draft that they've previewed.
import calls { Edit, Seen }
import server/backend { Tx, User }
import server/private_rows { Private }
import ./access
import ./content { Content }
import ./groups { AudienceNames }
import ./publishing
import ./reports
import ./state { SavedDraft, State }

pub data Unpublished { key id: Text, content: Content }

pub data Preview { draft: Unpublished, audience: AudienceNames, reach: Int, saved_at: Moment }

// The newest draft comes first.
export query mine(user: User, db: State) -> List<Preview> {
  access.check_publisher(user.role)
  db.drafts.all().under(user.id).reversed().keys().map(key => preview(user, db, key.1))
}

export query preview(user: User, db: State, id: Text) -> Preview {
  saved = access.own_draft(db, user, id)
  Preview {
    draft: Unpublished { id, content: saved.content },
    audience: groups.names_in(db, saved.content.audience),
    reach: reports.reach(user, db, saved.content.audience),
    saved_at: saved.at,
  }
}

export mutation add(edit db: State, edit tx: Tx, written: Content) -> Text {
  access.check_publisher(tx.role)
  id = tx.new_id()
  keep(edit db, tx, id, written)
  id
}

export mutation update(
  user: User,
  edit db: State,
  edit tx: Tx,
  id: Text,
  change: Edit<Content>,
) -> Content {
  written = change.over(access.own_draft(db, user, id).content)
  keep(edit db, tx, id, written)
  written
}

fn keep(edit db: State, tx: Tx, id: Str, written: Content) {
  groups.check_audience(db, written.audience)
  saved = SavedDraft { content: written, at: tx.now }
  db.drafts.put((tx.user_id, id), Private(tx.user_id, saved))
}

export mutation delete(user: User, edit db: State, edit tx: Tx, seen: Seen<Unpublished>) {
  _ = take_out(edit db, tx, user, seen)
}

// Returns the new announcement's id.
export mutation publish(user: User, edit db: State, edit tx: Tx, seen: Seen<Unpublished>) -> Text {
  // What goes on the board is what was previewed, and everyone whom it reaches owes it.
  claim if succeeds { publishing.is_on_board(db, result, seen.value.content) }
  claim if succeeds and (old db).is_whole() {
    every employee_id: Text {
      db.owes(result, employee_id) == db.is_asked(result, employee_id)
    }
  }

  written = take_out(edit db, tx, user, seen)
  publishing.put_on_board(edit db, edit tx, written)
}

// Removes the draft and returns what it said, if that's still what the user saw.
fn take_out(edit db: State, tx: Tx, user: User, seen: Seen<Unpublished>) -> Content {
  id = seen.value.id
  saved = access.own_draft(db, user, id)
  seen.check_unchanged(Unpublished { id, content: saved.content })
  db.drafts.remove((tx.user_id, id))
  saved.content
}
