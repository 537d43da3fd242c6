// What a publisher writes. A form shows the message that follows each `where`.
import time
import ./audience { Audience }

pub type Title = Text
  where not it.is_blank() and it.char_count() <= 120, "Enter a title of up to 120 characters."

pub type Body = Text
  where not it.is_blank() and it.char_count() <= 20_000, "Enter a text of up to 20,000 characters."

pub type ChangeNote = Text where it.char_count() <= 300, "Keep this to 300 characters."

pub type NewcomerDays = Int where 1 <= it <= 90, "Enter a whole number from 1 to 90."

pub data Content {
  title: Title,
  body: Body,
  audience: Audience = Audience {},
  due: time.Date? = none,
  newcomer_days: NewcomerDays = 14,
}

// The words of one version. Its note says what changed, and may be empty.
pub data Wording { title: Title, body: Body, note: ChangeNote = "" }
