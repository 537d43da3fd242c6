// Notes when people enter an audience, which takes a change to their record or to the audience.
import ./audience { Audience }
import ./state { Employee, State }

// Archived announcements count too, since restoring one isn't an entry.
pub fn note_move(edit db: State, at: Moment, employee_id: Str, was: Employee, now: Employee) {
  claim identical(db, State { ..old db, entered_at: db.entered_at })
  claim every key: (Text, Text) {
    is_entry = key.0 == employee_id
      and db.announcements.row(key.1) is some(saved)
      and now.is_in(saved.audience)
      and not was.is_in(saved.audience)
    db.entered_at.row(key) == if is_entry { some(at) } else { (old db).entered_at.row(key) }
  }

  rows = db.announcements.all().to_list()
  for done, (id, saved) in rows {
    invariant every key: (Text, Text) {
      is_entry = key.0 == employee_id
        and rows[..done].any(
          row => row.0 == key.1 and now.is_in(row.1.audience) and not was.is_in(row.1.audience)
        )
      db.entered_at.row(key) == if is_entry { some(at) } else { (old db).entered_at.row(key) }
    }

    if now.is_in(saved.audience) and not was.is_in(saved.audience) {
      db.entered_at.put((employee_id, id), at)
    }
  }
}

pub fn note_readdressing(edit db: State, at: Moment, id: Str, was: Audience, now: Audience) {
  claim identical(db, State { ..old db, entered_at: db.entered_at })
  claim every key: (Text, Text) {
    is_entry = key.1 == id
      and db.employees.row(key.0) is some(employee)
      and employee.is_in(now)
      and not employee.is_in(was)
    db.entered_at.row(key) == if is_entry { some(at) } else { (old db).entered_at.row(key) }
  }

  rows = db.employees.all().to_list()
  for done, (employee_id, employee) in rows {
    invariant every key: (Text, Text) {
      is_entry = key.1 == id
        and rows[..done].any(row => row.0 == key.0 and row.1.is_in(now) and not row.1.is_in(was))
      db.entered_at.row(key) == if is_entry { some(at) } else { (old db).entered_at.row(key) }
    }

    if employee.is_in(now) and not employee.is_in(was) { db.entered_at.put((employee_id, id), at) }
  }
}
