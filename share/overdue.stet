// Who is overdue goes by the reader's calendar, so the server sends dates and the page counts.
import time

pub fn is_overdue(due: time.Date?, today: time.Date) -> Bool {
  claim result == (due is some(day) and today.day_number() >= day.day_number() + 1)

  due is some(day) and day < today
}

// `due_on` says how many outstanding people have each date as their own.
pub fn count_people(due_on: Map<time.Date, Int>, today: time.Date) -> Int {
  claim result == due_before(due_on, today)

  due_on.map((day, people) => if is_overdue(day, today) { people } else { 0 }).sum()
}

pub spec fn due_before(due_on: Map<time.Date, Int>, today: time.Date) -> Int {
  due_on.map((day, people) => if day < today { people } else { 0 }).sum()
}
