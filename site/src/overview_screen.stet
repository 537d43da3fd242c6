// A publisher's list of announcements, with how far each has got.
import fields
import icons { Icon }
import locale
import time
import extra/data_table { DataTable }
import widgets/relative_time { RelativeTime }
import widgets/tabs
import ../../src/archive { Archived }
import ../../src/drafts { Preview }
import ../../src/reports { Summary }
import ./labels { AnnouncementDueBadge, audience_label, overdue_count }
import ./layout { Shell }
import ./progress { audience_size, percent, Progress }

data Row {
  id: Text,
  title: Text,
  audience: Text,
  due: time.Date?,
  people: Int,
  outstanding: Int,
  overdue: Int,
  share: Int?,
}

Row is fields.Fields

fn Row.new(summary: Summary) -> Row {
  Summary { id, title, due, total, .. } = summary
  audience = audience_label(summary.audience)
  Row {
    id,
    title,
    audience,
    due,
    people: audience_size(total),
    outstanding: total.outstanding,
    overdue: overdue_count(total),
    share: percent(total),
  }
}

type Shelf = published | drafts | archived

view OverviewScreen(edit shelf: Shelf = :published) at "/publishing" in Shell {
  live published = await Server.reports.overview()
  live previews = await Server.drafts.mine()
  live archived = await Server.archive.list()
  live unfinished = @published.filter(it => it.total.outstanding > 0)

  <title>"Publishing"</title>
  <header>
    <hgroup><h1>"Publishing"</h1><p>"Open an announcement to see who still owes it."</p></hgroup>
    <a class="button primary" href="/publishing/new"><Icon name={icons.plus}/>"New announcement"</a>
  </header>
  <dl class="stats">
    <div><dt>"On the board"</dt><dd>"{@published.size}"</dd></div>
    <div>
      <dt>"Acknowledgments owed"</dt><dd>"{@unfinished.sum(it => it.total.outstanding)}"</dd>
    </div>
    <div>
      <dt>"Overdue announcements"</dt>
      <dd>"{@unfinished.count(it => overdue_count(it.total) > 0)}"</dd>
    </div>
  </dl>
  <tabs.Tabs
    id="shelves"
    aria-label="Announcements"
    items={Shelf.all}
    selected={@shelf}
    on.select={@shelf = value}
  >
    view label(tab) {
      match tab {
        :published => "Published ({@published.size})"
        :drafts => "Drafts ({@previews.size})"
        :archived => "Archived ({@archived.size})"
      }
    }
  </tabs.Tabs>
  <tabs.Panel id="shelves">
    match @shelf {
      :published => <PublishedTable published={@published}/>
      :drafts => <DraftList previews={@previews}/>
      :archived => <ArchiveList archived={@archived}/>
    }
  </tabs.Panel>
}

view DraftList(previews: [Preview]) {
  if previews.is_empty() { <p class="empty">"You have no drafts."</p> }
  <ul class="list">
    for preview in previews key preview.draft.id {
      <li>
        <div class="titled">
          <a href="/publishing/{preview.draft.id}/preview">
            <bdi>{preview.draft.content.title}</bdi>
          </a>
          <small>
            "{audience_label(preview.audience)} · Saved "
            <RelativeTime at={preview.saved_at} is_past={true}/>
          </small>
        </div>
      </li>
    }
  </ul>
}

view ArchiveList(archived: [Archived]) {
  if archived.is_empty() { <p class="empty">"Nothing has been archived."</p> }
  <ul class="list">
    for entry in archived {
      <li>
        <div class="titled">
          <a href="/publishing/{entry.id}/report"><bdi>{entry.title}</bdi></a>
          <small>"Archived on {locale.moment_date(entry.archived_at)}"</small>
        </div>
      </li>
    }
  </ul>
}

view PublishedTable(published: [Summary]) {
  live columns = [
    data_table.column("title", "Announcement", cell_class: "wrap", also_shows: ["audience"]),
    data_table.column("due", "Due"),
    data_table.column("people", "Audience"),
    data_table.column("outstanding", "Outstanding"),
    data_table.column("overdue", "Overdue"),
    data_table.column("share", "Progress"),
  ]
  live rows = published.map(summary => Row(summary))
  live table = data_table.table(@rows, row => row.id, @columns)

  <DataTable table={@table} label="Announcements" empty="Nothing is on the board yet.">
    view cell(row, field) {
      match field {
        "title" => <div class="titled">
          <a class="row-link" href="/publishing/{row.id}/report"><bdi>{row.title}</bdi></a>
          <small>{row.audience}</small>
        </div>
        "due" if row.share == 100 => <span class="badge success">"Complete"</span>
        "due" => if row.outstanding > 0 {
          <AnnouncementDueBadge due={row.due} overdue_people={row.overdue}/>
        }
        "share" => <Progress share={row.share}/>
        else => "{@table.cell_text(row, field)}"
      }
    }
  </DataTable>
}
