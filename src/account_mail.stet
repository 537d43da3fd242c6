// The mail that invites someone, or lets them choose a new password.
import calls
import error
import logging
import smtp
import server/account { is_email }
import server/jobs
import server/mail
import server/members
import server/password_reset
import ./mail_settings { Mailer }

// Keeps someone from waiting for a mail that can't come.
pub fn check_can_send() {
  _ = read_settings() catch _ { fail calls.forbidden("This site can't send email yet.") }
}

// `is_email` alone would take a domain that can't exist, such as -b.example.
pub fn check_address(address: Str) {
  domain = address.cut('@').1 else ""
  if not is_email(address) or smtp.Address.parse_international("postmaster@{domain}") is none {
    fail calls.invalid("Enter an email address, such as ann@example.com.", field: "email")
  }
}

pub fn read_settings() -> (Mailer, Href) { (mail_settings.mailer(), mail_settings.site_url()) }

// For a job's handler, which gives up if the address isn't one.
pub fn message(mailer: Mailer, to: Str, subject: Str, text: Str) -> smtp.Mail {
  address = smtp.Address.parse_international(to) else fail jobs.give_up(error.other("bad address"))
  smtp.Mail {
    sender: smtp.Mailbox { name: "Must Read", address: mailer.sender },
    to: [smtp.Mailbox { name: "", address }],
    subject,
    text,
  }
}

// Sends the links to choose a password until the server stops.
pub fn send_links<D: members.Database>(database: D) {
  (mailer, site_url) = read_settings() catch e {
    logging.warn("nobody can be invited or reset a password, since mail can't be sent: {e}")
    return
  }

  with mail.Transport = mailer.relay {
    password_reset.mail_codes(
      mailer.sender.as_str(),
      database,
      code => link_text(site_url, code, "an hour"),
      subject: "Reset your password",
      invitation_text: code => link_text(site_url, code, "a week of being invited"),
      invitation_subject: "You're invited to Must Read",
    )
  }
}

// A browser doesn't send what follows the # to any server, so the code stays out of access logs.
fn link_text(site_url: Href, code: Str, limit: Str) -> Text {
  link: Href = "{site_url}/reset#{code}"
  "{link}\n\nTo choose a password, open that link within {limit}. {closing}"
}

const closing = "If you didn't expect this email, ignore it.\n"
