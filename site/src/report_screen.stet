// Who has acknowledged one announcement, and who hasn't.
import locale
import ../../share/direction
import ../../src/reports
import ./labels { AnnouncementDueBadge, audience_label, overdue_count }
import ./layout { Shell }
import ./progress { audience_size, percent, Progress }
import ./report_actions { ReportActions }
import ./report_tables { DepartmentTable, PeopleTable }

view ReportScreen(id: Text) at "/publishing/{id}/report" in Shell {
  live report = await Server.reports.report(id)
  live summary = @report.summary
  live total = @summary.total

  <title>{direction.isolated(@summary.title)}</title>
  <header>
    <hgroup>
      <h1><bdi>{@summary.title}</bdi></h1>
      <p>
        "{audience_label(@summary.audience)} · Version {@summary.version}, {locale.moment_date(@summary.updated_at)} "
        if @total.outstanding > 0 and @summary.archived_at is none {
          <AnnouncementDueBadge due={@summary.due} overdue_people={overdue_count(@total)}/>
        }
      </p>
    </hgroup>
    <ReportActions summary={@summary}/>
  </header>
  if @summary.archived_at is some(at) {
    <p class="alert">
      "This was archived on {locale.moment_date(at)}, so nobody owes it. Here's how it would stand if it were restored."
    </p>
  }
  <dl class="stats">
    <div><dt>"Audience"</dt><dd>"{audience_size(@total)}"</dd></div>
    <div><dt>"Acknowledged"</dt><dd>"{@total.acknowledged}"</dd></div>
    <div><dt>"Outstanding"</dt><dd>"{@total.outstanding}"</dd></div>
    <div><dt>"Overdue"</dt><dd>"{overdue_count(@total)}"</dd></div>
    <div><dt>"Progress"</dt><dd><Progress share={percent(@total)}/></dd></div>
  </dl>
  if @report.people.is_empty() {
    <p class="empty">
      "Nobody is in this audience now. Anyone who transfers into it will be listed here."
    </p>
  } else {
    <section class="stack departments">
      <h2>"By department"</h2>
      <DepartmentTable departments={@report.departments}/>
    </section>
    <section class="stack recipients">
      <h2>"By person"</h2>
      <PeopleTable people={@report.people}/>
    </section>
  }
}
