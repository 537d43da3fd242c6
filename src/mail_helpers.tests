// Reads the mail that a scene's server has sent since a checkpoint.
import time
import server/scenarios { Checkpoint, OutgoingCall, becomes_true, last_as_reply }

// Waits for a mail to this mailbox, and returns the code in the newest one's link.
pub fn mailed_code(mailbox: Str, since: Checkpoint) -> Text {
  to_them: Text = "MAIL {mailbox}"
  expect becomes_true(20s, () => not since.outgoing_calls(to_them).is_empty())
  line = copy last_as_reply(since.outgoing_calls(to_them)).body.lines()[0]
  Text(line.cut('#').1 else line)
}

// No other mail's subject begins with a count.
fn is_daily(sent: OutgoingCall) -> Bool { sent.header("subject")[0].is_digit() }

pub fn daily_mails_to(name: Str, since: Checkpoint) -> List<OutgoingCall> {
  since.outgoing_calls("MAIL {name}@example.com").filter(is_daily)
}

// Any mail that isn't the daily one counts, so take the checkpoint after their invitation has gone.
pub fn reminders_to(name: Str, since: Checkpoint) -> List<OutgoingCall> {
  since.outgoing_calls("MAIL {name}@example.com").filter(it => not is_daily(it))
}

// Returns each daily mail's time, such as "03-01 12:00".
pub fn times_mailed(name: Str, since: Checkpoint) -> List<Text> {
  began = time.parse("2027-03-01T09:00:00Z") else panic("not a time")
  daily_mails_to(name, since)
    .map(it => "{began + Duration.from_ms(it.at)}"[5..16].replace("T", " "))
}

// Returns what each daily mail lists, as in "Forklift: Due 2027-03-05; Conduct: No due date".
pub fn listings(name: Str, since: Checkpoint) -> List<Text> {
  daily_mails_to(name, since).map(sent => {
    text = copy last_as_reply([sent]).body
    text.lines().chunks(4).map(lines => "{lines[0]}: {lines[1]}").join("; ")
  })
}
