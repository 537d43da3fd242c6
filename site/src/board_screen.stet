// The first screen, with what this employee owes and what they've acknowledged.
import icons { Icon }
import locale
import ../../src/account { Me }
import ../../src/board { Notice }
import ./labels { audience_label, DueBadge, has_passed }
import ./layout { Shell }

view BoardScreen() at "/" in Shell {
  live me = await Server.account.me()
  live mine = await Server.board.mine()

  <title>"Notice board"</title>
  <hgroup>
    <h1>"Notice board"</h1>
    if not @mine.owed.is_empty() { <p>{summary(@mine.owed)}</p> }
  </hgroup>
  if @me.has_to_set_up { <FirstSteps/> }
  if not @me.is_placed {
    <Unplaced me={@me}/>
  } else if @mine.owed.is_empty() {
    <div class="empty">
      <span class="emblem done"><Icon name={icons.check}/></span>
      <h2>"You're up to date"</h2>
      <p>"Anything that needs your acknowledgment will appear here."</p>
    </div>
  } else {
    <ul class="notices" aria-label="To acknowledge">
      for notice in @mine.owed { <NoticeCard notice={notice}/> }
    </ul>
  }
  <Filed class="acknowledged" heading="Acknowledged" notices={@mine.acknowledged}/>
  <Filed class="past" heading="No longer asked of you" notices={@mine.past}/>
}

view FirstSteps() {
  <div class="card stack">
    <h2>"Set up your company"</h2>
    <ol>
      <li><a href="/organization">"Add your departments and locations"</a></li>
      <li><a href="/people">"Invite your colleagues"</a></li>
      <li><a href="/publishing/new">"Write the first announcement"</a></li>
    </ol>
  </div>
}

view Unplaced(me: Me) {
  <div class="empty">
    <span class="emblem"><Icon name={icons.map_pin}/></span>
    <h2>"You aren't in any audience"</h2>
    <p>"No announcement reaches you until you have a department and a location."</p>
    if me.is_admin {
      <a class="button" href="/people/{me.id}">"Open your record"</a>
    } else {
      <p>"Ask an administrator to record them."</p>
    }
  </div>
}

fn summary(owed: [Notice]) -> Text {
  waiting = "{owed.size.with_noun("announcement needs", "announcements need")} your acknowledgment"
  overdue = owed.count(notice => has_passed(notice.duty?.due))
  if overdue == 0 {
    "{waiting}."
  } else {
    "{waiting}, and {overdue.with_noun("is", "are")} overdue."
  }
}

view NoticeCard(notice: Notice) {
  duty = notice.duty else return

  <li class="card notice" class.overdue={has_passed(duty.due)}>
    <h2 dir="auto"><a href="/announcements/{notice.id}">{notice.title}</a></h2>
    <small class="muted">
      "{audience_label(duty.audience)} · {locale.moment_date(notice.updated_at)}"
    </small>
    <p class="excerpt lines">
      {notice.excerpt.lines().filter(line => not line.is_blank()).join("\n")}
    </p>
    <div class="row">
      if duty.standing == :outdated { <span class="badge primary">"Revised"</span> }
      <DueBadge due={duty.due}/>
      <span class="end read" aria-hidden="true">"Read" <Icon name={icons.arrow_right}/></span>
    </div>
  </li>
}

view Filed(heading: Str, notices: [Notice], ...section) {
  if notices.is_empty() { return }
  <section ...>
    <h2>{heading}</h2>
    <ul class="list">
      for notice in notices {
        <li>
          <Icon name={icons.circle_check} class="success"/>
          <div class="titled">
            <a href="/announcements/{notice.id}"><bdi>{notice.title}</bdi></a>
            if notice.acknowledged_at is some(at) {
              <small>"You acknowledged it on {locale.moment_date(at)}"</small>
            }
          </div>
        </li>
      }
    </ul>
  </section>
}
