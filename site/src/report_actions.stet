// The buttons at the top of a report.
import calls
import icons { Icon }
import locale
import widgets/dialog
import widgets/menus { Menu, MenuItem, MenuLink }
import widgets/toasts
import ../../src/archive { Filing }
import ../../src/reminders
import ../../src/reports { Summary }

pub view ReportActions(summary: Summary) {
  live id = summary.id
  live is_archived = summary.archived_at is not none
  live filing = Filing { id: @id, version: summary.version, archived_at: summary.archived_at }
  live decision = calls.deciding_on(@filing)

  action set_archived(wanted: Bool) {
    skip if running

    await Server.archive.set_archived(@decision.seen, wanted)
  }

  <div class="row">
    if @is_archived {
      <button class="primary" on.click={set_archived(false)}>"Restore"</button>
    } else {
      <a class="button primary" href="/publishing/{@id}/revise">"Revise"</a>
      if summary.total.outstanding > 0 { <RemindButton summary={summary}/> }
    }
    <a class="button" href="/announcements/{@id}">"Read"</a>
    <Menu aria-label="More" class="ghost icon">
      view label() { <Icon name={icons.ellipsis}/> }
      <MenuLink href="/reports/{@id}/people.csv" download>"Download as CSV"</MenuLink>
      if not @is_archived {
        <MenuItem on.click={set_archived(true)}>"Archive"</MenuItem>
      }
    </Menu>
  </div>
}

view RemindButton(summary: Summary) {
  fn remind() {
    detail = match summary.reminded_at {
      some(at) => "The last reminder went out on {locale.date_time(at)}."
      none => "They haven't been reminded yet."
    }

    if await dialog.confirm(
      "Email those who still owe this?",
      detail: detail,
      accept: "Send reminders",
    ) {
      count = await Server.reminders.send(summary.id)
      toasts.show(
        "A reminder is on its way to {count.with_noun("person", "people")}.",
        kind: :success,
      )
    }
  }

  <button on.click={await remind()}><Icon name={icons.bell}/>"Remind"</button>
}
