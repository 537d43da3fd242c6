// Each noon, mails people all that they owe, if any of it is new to them or needs chasing.
import time
import zone
import server/jobs
import server/mail
import server/saved_state { Tx }
import ./access
import ./due_dates
import ./mail_settings { Mailer }
import ./outgoing_mail
import ./state { DailyMail, database, Occasion, State }
import ./versions
import ../share/direction
import ../share/overdue

const hour = 12
const days_between_chases = 7

// ## Who gets one

fn occasion_of(db: State, id: Str, employee_id: Str) -> Occasion {
  saved = db.announcements.get(id) else panic("what's owed is on the board")
  Occasion {
    last_substantial: versions.last_substantial(saved.versions),
    restored_at: saved.restored_at,
    entered_at: db.entered_at.get((employee_id, id)),
  }
}

fn needs_chasing(due: time.Date?, last_mailed: time.Date, today: time.Date) -> Bool {
  day = due else return false
  days_late = today.day_number() - day.day_number()
  days_quiet = today.day_number() - last_mailed.day_number()
  days_late == -1 or days_late == 1 or (days_late > 0 and days_quiet >= days_between_chases)
}

fn needs_mail(db: State, employee_id: Str, today: time.Date) -> Bool {
  claim result == any id: Text {
    db.owes(id, employee_id) and calls_for_mail(db, id, employee_id, today.day_number())
  }

  last = db.daily_mails.get(employee_id)
  db.announcements.all().keys().any(id => {
    if not db.owes(id, employee_id) { return false }
    mailed = last else return true
    mailed.listed.get(id) != occasion_of(db, id, employee_id)
      or needs_chasing(db.own_due(id, employee_id), mailed.day, today)
  })
}

spec fn calls_for_mail(db: State, id: Text, employee_id: Text, today: Int) -> Bool {
  last = db.daily_mails.row(employee_id) else return true
  listed = last.listed.get(id) else return true
  saved = db.announcements.row(id) else return false
  own_day = db.own_due(id, employee_id)?.day_number()
  listed.last_substantial != versions.last_substantial(saved.versions)
    or listed.restored_at != saved.restored_at
    or listed.entered_at != db.entered_at.row((employee_id, id))
    or (own_day is some(own)
      and (own == today + 1
        or own == today - 1
        or (own < today and last.day.day_number() <= today - 7)))
}

// Each job holds an employee's id, and is for the day on which it was added.
data DailyMails {}

DailyMails is jobs.Queue { name = "daily mails" }

// Decides who gets each day's mail, until the server stops.
pub fn queue_daily() {
  _ = mail_settings.load() catch _ { return }
  jobs.daily(database, "daily mail", zone.Zone.new_utc(), queue_todays, hour: hour)
}

fn queue_todays(edit db: State, edit tx: Tx) {
  claim identical(db, old db)

  // A noon that was missed is made up at the next start, which may be on a later morning.
  if time.time_of_day(tx.now).hour < hour { return }

  today = time.date(tx.now)
  for employee_id in db.employees.all().keys() {
    if tx.members.get(employee_id)?.invited == false and needs_mail(db, employee_id, today) {
      // Two jobs for one person and day could be tried at once, and then both would be sent.
      owner = "{today} {employee_id}"
      if DailyMails {}.count_for(tx, owner) == 0 { DailyMails {}.add(edit tx, owner, employee_id) }
    }
  }
}

// ## What it says

data Item { id: Text, title: Text, due: time.Date?, occasion: Occasion }

// Returns what the mail for this day would list now, in the board's order, or nothing if it's no
// longer to be sent.
fn items_to_send(db: State, employee_id: Str, day: time.Date, now: Moment) -> List<Item> {
  // It names only what they owe, under its newest title and with their own date.
  claim every item in result { item.is_true(db, employee_id) }

  // It lists all of that, unless its day is over or they've had that day's mail.
  spec is_wanted = time.date(now) == day
    and if db.daily_mails.row(employee_id) is some(last) { last.day < day }
  claim if not is_wanted { result.is_empty() }
  claim every id: Text {
    if is_wanted and db.is_whole() and db.owes(id, employee_id) { result.any(it => it.id == id) }
  }

  if time.date(now) != day { return [] }
  if db.daily_mails.get(employee_id) is some(last) and last.day >= day { return [] }

  var items = List<Item>()
  ids = db.announcements.all().keys().reversed()
  prove every id: Text { ids.has(id) == db.announcements.has(id) }
  for at, id in ids {
    invariant every other: Text {
      if db.is_whole() and ids[..at].has(other) and db.owes(other, employee_id) {
        items.any(it => it.id == other)
      }
    }

    title = access.owed_title(db, id, employee_id) else continue
    due = db.own_due(id, employee_id)
    items.push(Item { id, title, due, occasion: occasion_of(db, id, employee_id) })
  }

  items.sort_with((a, b) => due_dates.is_sooner(a.due, b.due))
  items
}

spec fn Item.is_true(self, db: State, employee_id: Text) -> Bool {
  db.owes(@id, employee_id)
    and db.announcements.row(@id) is some(saved)
    and db.is_titled(@id, saved.versions.size, @title)
    and @due == db.own_due(@id, employee_id)
}

fn subject(items: [Item]) -> Text {
  "{items.size.with_noun("announcement needs", "announcements need")} your acknowledgment"
}

fn paragraph(item: Item, today: time.Date, site_url: Href) -> Text {
  when = match item.due {
    none => "No due date"
    some(day) if overdue.is_overdue(day, today) => "Overdue, was due {day}"
    some(day) => "Due {day}"
  }

  link: Href = "{site_url}/announcements/{item.id}"
  "{direction.isolated(item.title)}\n{when}\n{link}\n"
}

// ## Sending it

// Sends the mails until the server stops. `account_mail.send_links` logs what's wrong with the
// settings.
pub fn send_queued() {
  (mailer, site_url) = mail_settings.load() catch _ { return }

  // With the usual waits, a relay that came back just before midnight would be missed.
  options = jobs.Options { waits: jobs.doubling(1s, 1m) }
  DailyMails {}.run(
    database,
    :one_peer,
    job => deliver(mailer, site_url, job.value, time.date(job.added_at)),
    remember,
    options: options,
  )
}

// Returns none if the mail was dropped.
fn deliver(mailer: Mailer, site_url: Href, employee_id: Str, day: time.Date) -> DailyMail? {
  items = items_to_send(database.state(), employee_id, day, Clock.now())
  if items.is_empty() { return none }
  member = try database.members().get(employee_id)
  text = items.map(item => paragraph(item, day, site_url)).join("\n")
  message = outgoing_mail.message(mailer, member.name, subject(items), text)

  // A relay can be slow, so this looks again just before it has the whole mail.
  jobs.require_sent(mail.try_send_smtp_if(mailer.relay, "", message, confirm: () => {
    items_to_send(database.state(), employee_id, day, Clock.now()) == items
  }))

  // If the relay only answered after midnight, this has to count as the new day's mail.
  DailyMail { day: time.date(Clock.now()), listed: Map.of(items, it => (it.id, it.occasion)) }
}

fn remember(edit db: State, edit _tx: Tx, employee_id: Text, sent: DailyMail?) {
  // No mail changes who owes what.
  claim identical(db, State { ..old db, daily_mails: db.daily_mails })
  claim db.daily_mails.differs_only_at(old db.daily_mails, employee_id)

  if sent is some(mailed) { db.daily_mails.put(employee_id, mailed) }
}
