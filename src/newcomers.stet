// Notes when people enter an audience, which takes a change to their record or to the audience.
import ./audience { Audience }
import ./state { Employee, State }

// Archived announcements count too, since restoring one isn't an entry.
pub fn note_move(edit db: State, at: Moment, employee_id: Str, was: Employee, now: Employee) {
  for (id, saved) in db.announcements.all().to_list() {
    if now.is_in(saved.audience) and not was.is_in(saved.audience) {
      db.entered_at.put((employee_id, id), at)
    }
  }
}

pub fn note_readdressing(edit db: State, at: Moment, id: Str, was: Audience, now: Audience) {
  for (employee_id, employee) in db.employees.all().to_list() {
    if employee.is_in(now) and not employee.is_in(was) { db.entered_at.put((employee_id, id), at) }
  }
}
