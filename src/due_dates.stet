// When an announcement is due for one person.
import time
import ./content { NewcomerDays }
import ../share/overdue

// `entered_at` is none for someone who has been in the audience since it was published.
pub fn own(due: time.Date?, days: NewcomerDays, entered_at: Moment?) -> time.Date? {
  claim if due is some(common) and entered_at is some(at) {
    result?.day_number() == max(common.day_number(), time.date(at).day_number() + days)
  } else {
    result == due
  }

  day = try due
  entry = entered_at else return day
  last_own_day = time.date(entry).plus_days(days) else panic("nobody enters at the end of 9999")
  if day < last_own_day { last_own_day } else { day }
}

pub proof fn a_newcomer_gets_all_of_their_time(
  due: time.Date?,
  days: NewcomerDays,
  entered_at: Moment,
  today: time.Date,
) {
  require time.date(entered_at).plus_days(days) is not none
  require overdue.is_overdue(own(due, days, entered_at), today)
  claim due is some(day) and today > day
  claim today.day_number() - time.date(entered_at).day_number() > days
}

// The order of a board, on which whatever has no date comes last.
pub fn is_sooner(first: time.Date?, second: time.Date?) -> Bool {
  day = first else return false
  other_day = second else return true
  day < other_day
}
