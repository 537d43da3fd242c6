// Works out an announcement's current audience, and counts who has acknowledged it.
import time
import ./audience { Audience }
import ./due_dates
import ./state { Announcement, Employee, State }
import ./versions { Standing }
import ../share/overdue

// One person in an audience. `due` is their own date, while they're outstanding.
pub data Addressee { id: Text, department: Text, standing: Standing, due: time.Date? }

// `due_on` counts the outstanding by their own dates.
pub data Tally { acknowledged: Int = 0, outstanding: Int = 0, due_on: Map<time.Date, Int> = Map() }

// Whether this is the true count of these people.
pub spec fn Tally.counts(self, people: [Addressee]) -> Bool {
  @acknowledged == people.count(it => it.standing == :acknowledged)
    and @outstanding == people.count(it => it.standing != :acknowledged)
    and every today: time.Date {
      overdue.due_before(@due_on, today) == people.count(it => it.is_overdue(today))
    }
}

pub spec fn Tally.counts_in(self, department: Text, people: [Addressee]) -> Bool {
  @acknowledged == people.count(it => it.department == department and it.standing == :acknowledged)
    and @outstanding
      == people.count(it => it.department == department and it.standing != :acknowledged)
    and every today: time.Date {
      overdue.due_before(@due_on, today)
        == people.count(it => it.department == department and it.is_overdue(today))
    }
}

// Only someone who is outstanding can be overdue.
spec fn Addressee.is_overdue(self, today: time.Date) -> Bool {
  @standing != :acknowledged and overdue.is_overdue(@due, today)
}

// Everyone who is in this audience now, by the saved rows.
pub spec fn in_audience(db: State, id: Text, addressed: Audience) -> [Addressee] {
  db.employees.entries()
    .filter(entry => entry.1.is_in(addressed))
    .map(entry => as_addressee(db, id, entry.0, entry.1))
}

spec fn as_addressee(db: State, id: Text, employee_id: Text, employee: Employee) -> Addressee {
  department = employee.placement?.department else ""
  standing = db.standing(id, employee_id)
  due = if standing != :acknowledged { db.own_due(id, employee_id) } else { none }
  Addressee { id: employee_id, department, standing, due }
}

// The overview does this for every announcement, so `saved` isn't fetched again for each person.
pub fn addressees(db: State, id: Str, saved: Announcement) -> List<Addressee> {
  proved require db.announcements.row(id) == saved
  claim result == in_audience(db, id, saved.audience)

  var found = List<Addressee>()
  for at, (employee_id, employee) in db.employees.all().to_list() {
    invariant found
      == db.employees.entries()[..at]
        .filter(entry => entry.1.is_in(saved.audience))
        .map(entry => as_addressee(db, id, entry.0, entry.1))

    if employee.is_in(saved.audience) and employee.placement is some(placement) {
      standing = versions.standing(saved.versions, db.last_acknowledgment(id, employee_id))
      due = if standing == :acknowledged or saved.due is none {
        none
      } else {
        due_dates.own(saved.due, saved.newcomer_days, db.entered_at.get((employee_id, id)))
      }

      found.push(Addressee { id: employee_id, department: placement.department, standing, due })
    }
  }

  found
}

pub fn overall(people: [Addressee]) -> Tally {
  claim result.counts(people)
  claim result.acknowledged + result.outstanding == people.size

  var total = Tally {}
  for person in people { total.add(person) }
  total
}

pub fn by_department(people: [Addressee]) -> Map<Text, Tally> {
  claim every department: Text {
    (result.get(department) else Tally {}).counts_in(department, people)
  }

  claim every person in people { result.has(person.department) }

  // The departments add up to the overall figures.
  claim result.values().sum(it => it.acknowledged)
    == people.count(it => it.standing == :acknowledged)
  claim result.values().sum(it => it.outstanding)
    == people.count(it => it.standing != :acknowledged)

  var totals = Map<Text, Tally>()
  for at, person in people {
    invariant every department: Text {
      (totals.get(department) else Tally {}).counts_in(department, people[..at])
    }

    totals.get_or_insert(person.department, Tally {}).add(person)
  }

  totals
}

fn Tally.add(edit self, person: Addressee) {
  claim every today: time.Date {
    overdue.due_before(@due_on, today)
      == overdue.due_before(old @due_on, today) + Int(person.is_overdue(today))
  }

  if person.standing == :acknowledged {
    @acknowledged += 1
  } else {
    @outstanding += 1
    if person.due is some(day) { @due_on.get_or_insert(day, 0) += 1 }
  }
}
