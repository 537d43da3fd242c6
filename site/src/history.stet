// What has changed between an announcement's versions.
import locale
import extra/diff_view
import extra/prose_diff { Piece, Row }
import ../../share/direction
import ../../src/board { Receipt, Revision }

// Draws nothing if none of these versions has that number, as when a transfer has hidden it.
pub view ChangesSince(number: Int, revisions: [Revision]) {
  was = revisions.first_where(it => it.number == number) else return
  now = revisions.last() else return

  <aside class="card stack changes">
    <h2>"What has changed since version {number}, which you read"</h2>
    <ul>
      for later in revisions if later.number > number and not later.note.is_blank() {
        <li><bdi>{later.note}</bdi></li>
      }
    </ul>
    <Difference was={was} now={now}/>
  </aside>
}

pub view History(revisions: [Revision], receipts: [Receipt]) {
  <section class="history">
    <h2>"History"</h2>
    for at, revision in reverse revisions {
      <Entry
        revision={revision}
        previous={revisions.get(at - 1)}
        is_acknowledged={receipts.any(receipt => receipt.version == revision.number)}
      />
    }
  </section>
}

view Entry(revision: Revision, previous: Revision?, is_acknowledged: Bool) {
  <details name="history">
    <summary>
      <span class="row">
        <strong>"Version {revision.number}"</strong>
        if revision.number == 1 {
          <span class="badge">"Published"</span>
        } else if revision.kind == :minor {
          <span class="badge">"Minor"</span>
        } else {
          <span class="badge primary">"Substantial"</span>
        }
        if is_acknowledged { <span class="badge success">"You acknowledged this"</span> }
        <small class="muted">"{revision.author} · {locale.moment_date(revision.at)}"</small>
      </span>
    </summary>
    <div class="stack">
      if not revision.note.is_blank() { <p dir="auto"><em>{revision.note}</em></p> }
      if previous is some(was) {
        <Difference was={was} now={revision}/>
      } else {
        <p class="lines">{revision.body}</p>
      }
    </div>
  </details>
}

view Difference(was: Revision, now: Revision) {
  live rows =
    prose_diff.compare(paragraphs(was), paragraphs(now)).flat_map(row => by_direction(row))

  <diff_view.ProseRows rows={@rows}/>
}

// A row runs in one direction, so a line that has changed its own is shown as removed and added.
fn by_direction(row: Row) -> List<Row> {
  before =
    row.pieces.filter(it => it.change is not :added | :break_added).map(it => it.text).join("")
  after =
    row.pieces.filter(it => it.change is not :removed | :break_removed).map(it => it.text).join("")
  is_turned = direction.starts_right_to_left(before) != direction.starts_right_to_left(after)
  if not is_turned or before.is_empty() or after.is_empty() { return [row] }
  [
    Row {
      ..row,
      change: :removed,
      pieces: [Piece { change: :removed, text: before }],
      new_index: none,
    },
    Row { ..row, change: :added, pieces: [Piece { change: :added, text: after }], old_index: none },
  ]
}

fn paragraphs(revision: Revision) -> List<prose_diff.Paragraph> {
  lines = revision.body.lines().filter(line => not line.is_blank())
  prose_diff.from_text("{revision.title}\n{lines.join("\n")}")
}
