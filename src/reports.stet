// What publishers see of who has acknowledged each announcement.
import time
import extra/text_order
import server/backend { User }
import ./access
import ./audience { Audience }
import ./groups { AudienceNames }
import ./roles { Role }
import ./state { Employee, State }
import ./tally { Addressee, Tally }
import ./versions { Standing }

pub data Summary {
  key id: Text,
  title: Text,
  version: Int,
  updated_at: Moment,
  audience: AudienceNames,
  due: time.Date?,
  archived_at: Moment?,
  reminded_at: Moment?,
  total: Tally,
}

pub data DepartmentTotal { key name: Text, total: Tally }

// The version and the time are those of their last acknowledgment, even if that's outdated. `due`
// is their own date, while they're outstanding.
pub data Recipient {
  key id: Text,
  name: Text,
  department: Text,
  location: Text,
  standing: Standing,
  due: time.Date?,
  version: Int?,
  acknowledged_at: Moment?,
}

pub data Report { summary: Summary, departments: List<DepartmentTotal>, people: List<Recipient> }

// A line of one person's record. `version` is the last that they acknowledged, and `due` is their
// own date if they owe it.
pub data RecordLine {
  key id: Text,
  title: Text,
  is_asked: Bool,
  is_owed: Bool,
  due: time.Date?,
  version: Int?,
  acknowledged_at: Moment?,
}

// Returns what's on the board, newest first.
export query overview(user: User, db: State) -> List<Summary> {
  // It lists all that hasn't been archived, once each, and with its true totals.
  claim if succeeds {
    on_board = db.announcements.entries().filter(entry => entry.1.archived_at is none)
    result.map(it => it.id) == on_board.map(entry => entry.0).reversed()
  }

  claim if succeeds {
    every summary in result { summary.is_true(db) }
  }

  claim if succeeds { user.role >= Role.publisher.rank() }
  claim if user.role >= Role.publisher.rank() and db.is_whole() { succeeds }

  access.check_publisher(user.role)
  on_board = db.announcements.all().to_list().filter(entry => entry.1.archived_at is none)
  ids = on_board.map(entry => entry.0).reversed()
  var summaries = List<Summary>()
  for at, id in ids {
    invariant summaries.map(it => it.id) == ids[..at]

    // Each summary is true as it's added.
    invariant every summary in summaries { summary.is_true(db) }

    summaries.push(summarize(db, user, id, access.addressees(db, user, id)))
  }

  summaries
}

export query report(user: User, db: State, id: Text) -> Report {
  // Those who have acknowledged and those who are outstanding add up to the audience as it is now.
  claim if succeeds and db.announcements.row(id) is some(saved) {
    audience_size = db.employees.entries().count(entry => entry.1.is_in(saved.audience))
    total = result.summary.total
    total.acknowledged + total.outstanding == audience_size and result.people.size == audience_size
  }

  // It names just the people who are in the audience, and tells the truth about each.
  claim if succeeds and db.announcements.row(id) is some(saved) {
    in_audience = db.employees.entries().filter(entry => entry.1.is_in(saved.audience))
    result.people.map(it => it.id) == in_audience.map(entry => entry.0)
  }

  claim if succeeds {
    every person in result.people { person.is_true(db, id) }
  }

  claim if succeeds { result.summary.id == id and result.summary.is_true(db) }

  // The departments add up to the overall figures.
  claim if succeeds {
    result.departments.sum(it => it.total.acknowledged) == result.summary.total.acknowledged
      and result.departments.sum(it => it.total.outstanding) == result.summary.total.outstanding
  }

  claim if succeeds and db.announcements.row(id) is some(saved) {
    are_true_totals(result.departments, db, tally.in_audience(db, id, saved.audience))
  }

  claim if succeeds { user.role >= Role.publisher.rank() }
  claim if user.role >= Role.publisher.rank() and db.is_whole() and db.announcements.has(id) {
    succeeds
  }

  addressees = access.addressees(db, user, id)
  Report {
    summary: summarize(db, user, id, addressees),
    departments: department_totals(db, addressees),
    people: addressees.map(person => recipient(db, id, person)),
  }
}

// Returns what this person owes, and then all that they've acknowledged, even if they've left.
export query record_of(user: User, db: State, employee_id: Text) -> List<RecordLine> {
  claim every id: Text {
    if succeeds {
      result.any(line => line.id == id and line.is_owed) == db.owes(id, employee_id)
    }
  }

  claim if succeeds {
    every line in result { line.is_true(db, employee_id) }
  }

  claim if succeeds { user.role >= Role.publisher.rank() }

  access.check_publisher(user.role)
  var lines = List<RecordLine>()
  for (id, announcement) in db.announcements.all().reversed().to_list() {
    (is_asked, last) = (db.is_asked(id, employee_id), db.last_acknowledgment(id, employee_id))
    if not is_asked and last is none { continue }
    is_owed = db.owes(id, employee_id)
    lines.push(RecordLine {
      id,
      title: access.wording(db, user, id, announcement.versions.size).title,
      is_asked,
      is_owed,
      due: if is_owed { db.own_due(id, employee_id) } else { none },
      version: last?.version,
      acknowledged_at: last?.at,
    })
  }

  lines.sorted_by(line => not line.is_owed)
}

// Returns how many people an announcement to this audience would reach today.
export query reach(user: User, db: State, addressed: Audience) -> Int {
  access.check_publisher(user.role)
  db.employees.all().values().count(employee => employee.is_in(addressed))
}

fn summarize(db: State, user: User, id: Str, addressees: [Addressee]) -> Summary {
  claim if user.role >= Role.publisher.rank() and db.is_whole() and db.announcements.has(id) {
    succeeds
  }

  claim if succeeds {
    result.id == id and result.describes_newest(db) and result.total.counts(addressees)
  }

  announcement = access.announcement(db, user, id)
  version = announcement.versions.size
  Summary {
    id,
    title: access.wording(db, user, id, version).title,
    version,
    updated_at: announcement.versions[version - 1].at,
    audience: groups.names_in(db, announcement.audience),
    due: announcement.due,
    archived_at: announcement.archived_at,
    reminded_at: announcement.reminded_at,
    total: tally.overall(addressees),
  }
}

fn department_totals(db: State, addressees: [Addressee]) -> List<DepartmentTotal> {
  claim result.sum(it => it.total.acknowledged)
    == addressees.count(it => it.standing == :acknowledged)
  claim result.sum(it => it.total.outstanding)
    == addressees.count(it => it.standing != :acknowledged)
  claim are_true_totals(result, db, addressees)

  counted = tally.by_department(addressees)
  var totals = counted.map((id, total) => DepartmentTotal { name: groups.name_of(db, id), total })
  prove totals.sum(it => it.total.acknowledged) == counted.values().sum(it => it.acknowledged)

  // Naming the departments leaves this sum as it is, as it does the one above.
  prove totals.sum(it => it.total.outstanding) == counted.values().sum(it => it.outstanding)
  prove are_true_totals(totals, db, addressees)
  totals.sort_by(department => text_order.sort_key(department.name))
  totals
}

fn recipient(db: State, id: Str, person: Addressee) -> Recipient {
  employee = db.employees.get(person.id) else panic("an addressee is an employee")
  last = db.last_acknowledgment(id, person.id)
  Recipient {
    id: person.id,
    name: employee.name,
    department: groups.name_of(db, person.department),
    location: groups.name_of(db, employee.placement?.location else ""),
    standing: person.standing,
    due: person.due,
    version: last?.version,
    acknowledged_at: last?.at,
  }
}

// ## What the claims above mean by true

spec fn Summary.is_true(self, db: State) -> Bool {
  db.announcements.row(@id) is some(saved)
    and @describes_newest(db)
    and @total.counts(tally.in_audience(db, @id, saved.audience))
}

spec fn Summary.describes_newest(self, db: State) -> Bool {
  db.announcements.row(@id) is some(saved)
    and @version == saved.versions.size
    and @updated_at == saved.versions.last()?.at
    and db.is_titled(@id, saved.versions.size, @title)
    and @audience == groups.names_in(db, saved.audience)
    and @due == saved.due
    and @archived_at == saved.archived_at
    and @reminded_at == saved.reminded_at
}

spec fn RecordLine.is_true(self, db: State, employee_id: Text) -> Bool {
  last = db.last_acknowledgment(@id, employee_id)
  db.announcements.row(@id) is some(saved)
    and db.is_titled(@id, saved.versions.size, @title)
    and @is_asked == db.is_asked(@id, employee_id)
    and @due == (if db.owes(@id, employee_id) { db.own_due(@id, employee_id) } else { none })
    and @version == last?.version
    and @acknowledged_at == last?.at
}

spec fn Recipient.is_true(self, db: State, id: Text) -> Bool {
  last = db.last_acknowledgment(id, @id)
  db.employees.row(@id) is some(Employee { name, placement: some(placed), .. })
    and @name == name
    and @department == groups.name_of(db, placed.department)
    and @location == groups.name_of(db, placed.location)
    and @standing == db.standing(id, @id)
    and @due == (if @standing != :acknowledged { db.own_due(id, @id) } else { none })
    and @version == last?.version
    and @acknowledged_at == last?.at
}

// Each row counts the people in the department that it names, and everyone's department has a row.
spec fn are_true_totals(rows: [DepartmentTotal], db: State, people: [Addressee]) -> Bool {
  (every row in rows {
    any department: Text { row.is_for(db, department, people) }
  })
    and every person in people {
      any row in rows { row.is_for(db, person.department, people) }
    }
}

spec fn DepartmentTotal.is_for(self, db: State, department: Text, people: [Addressee]) -> Bool {
  @name == groups.name_of(db, department) and @total.counts_in(department, people)
}
