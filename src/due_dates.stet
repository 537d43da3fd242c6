// When an announcement is due for one person.
import time
import ./content { NewcomerDays }

// `entered_at` is none for someone who has been in the audience since it was published.
pub fn own(due: time.Date?, days: NewcomerDays, entered_at: Moment?) -> time.Date? {
  day = try due
  entry = entered_at else return day
  last_own_day = time.date(entry).plus_days(days) else panic("nobody enters at the end of 9999")
  if day < last_own_day { last_own_day } else { day }
}

// The order of a board, on which whatever has no date comes last.
pub fn is_sooner(first: time.Date?, second: time.Date?) -> Bool {
  day = first else return false
  other_day = second else return true
  day < other_day
}
