// What one person owes and has acknowledged.
import locale
import ../../src/reports { RecordLine }
import ./labels { DueBadge }

pub view PersonRecord(lines: [RecordLine]) {
  <section class="record">
    <h2>"Their announcements"</h2>
    if lines.is_empty() { <p class="empty">"Nothing is addressed to them."</p> }
    <ul class="list">
      for line in lines {
        <li>
          <div class="titled">
            <a href="/publishing/{line.id}/report"><bdi>{line.title}</bdi></a>
            if line.version is some(version) and line.acknowledged_at is some(at) {
              <small>
                "Acknowledged version {version} on {locale.moment_date(at)}"
                if line.is_owed { " (superseded)" }
              </small>
            }
          </div>
          <DueBadge due={line.due}/>
          if line.is_owed {
            <span class="status warning">"Outstanding"</span>
          } else if line.is_asked {
            <span class="status success">"Acknowledged"</span>
          } else {
            <span class="status">"No longer asked"</span>
          }
        </li>
      }
    </ul>
  </section>
}
