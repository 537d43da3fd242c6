// The buttons at the top of a report.
import calls
import icons { Icon }
import widgets/menus { Menu, MenuItem }
import ../../src/archive { Filing }
import ../../src/reports { Summary }

pub view ReportActions(summary: Summary) {
  live id = summary.id
  live is_archived = summary.archived_at is not none
  live filing = Filing { id: @id, version: summary.version, archived_at: summary.archived_at }
  live decision = calls.deciding_on(@filing)

  action set_archived(wanted: Bool) {
    skip if running

    await Server.archive.set_archived(@decision.seen, wanted)
  }

  <div class="row">
    if @is_archived {
      <button class="primary" on.click={set_archived(false)}>"Restore"</button>
    } else {
      <a class="button primary" href="/publishing/{@id}/revise">"Revise"</a>
    }
    <a class="button" href="/announcements/{@id}">"Read"</a>
    <Menu aria-label="More" class="ghost icon">
      view label() { <Icon name={icons.ellipsis}/> }
      if not @is_archived {
        <MenuItem on.click={set_archived(true)}>"Archive"</MenuItem>
      }
    </Menu>
  </div>
}
