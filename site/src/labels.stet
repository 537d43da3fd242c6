// How several screens describe an announcement's audience and its due date.
import locale
import time
import ../../share/overdue
import ../../src/groups { AudienceNames }
import ../../src/tally { Tally }

var today = local_day()

// A tab may be left open overnight.
task follow_the_calendar {
  loop {
    await sleep(1m)
    @today = local_day()
  }
}

fn local_day() -> time.Date {
  now = Clock.now()
  locale.local_date(now) else time.date(now)
}

pub fn has_passed(due: time.Date?) -> Bool { overdue.is_overdue(due, @today) }

pub fn overdue_count(total: Tally) -> Int { overdue.count_people(total.due_on, @today) }

pub view DueBadge(due: time.Date?) {
  day = due else return

  if has_passed(day) {
    <span class="badge danger">"Overdue, was due {locale.date(day)}"</span>
  } else if day == @today {
    <span class="badge warning">"Due today"</span>
  } else {
    <span class="badge">"Due {locale.date(day)}"</span>
  }
}

// An announcement's date may have passed while those who still owe it are newcomers with time left.
pub view AnnouncementDueBadge(due: time.Date?, overdue_people: Int) {
  if due is some(day) and has_passed(day) and overdue_people == 0 {
    <span class="badge">"Was due {locale.date(day)}"</span>
  } else {
    <DueBadge due={due}/>
  }
}

pub fn audience_label(names: AudienceNames) -> Text {
  who = if names.departments.is_empty() { "Everyone" } else { listed(names.departments, "and") }
  if names.locations.is_empty() { who } else { "{who} in {listed(names.locations, "or")}" }
}

fn listed(names: [Text], conjunction: Str) -> Text {
  if names.size < 2 { return names.join("") }
  "{names[..names.size - 1].join(", ")} {conjunction} {names[names.size - 1]}"
}
