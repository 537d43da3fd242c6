// Checks an address as it's invited, and builds the message for a reminder or a daily mail.
import calls
import error
import smtp
import server/account { is_email }
import server/jobs
import ./mail_settings { Mailer }

// `is_email` alone would take a domain that can't exist, such as -b.example.
pub fn check_address(address: Str) {
  domain = address.cut('@').1 else ""
  if not is_email(address) or smtp.Address.parse_international("postmaster@{domain}") is none {
    fail calls.invalid("Enter an email address, such as ann@example.com.", field: "email")
  }
}

// For a job's handler, which gives up if the address isn't one.
pub fn message(mailer: Mailer, to: Str, subject: Str, text: Str) -> smtp.Mail {
  address = smtp.Address.parse_international(to) else fail jobs.give_up(error.other("bad address"))
  smtp.Mail {
    sender: smtp.Mailbox { name: "Must Read", address: mailer.sender },
    to: [smtp.Mailbox { name: "", address }],
    subject,
    text,
  }
}
