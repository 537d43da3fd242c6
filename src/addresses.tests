// Email addresses, as they're typed into the forms.
import test_tabs { css, open_tab }
import server/scenarios { Checkpoint, anonymous, checkpoint, wait }
import ./company { Company, invitation, policy }
import ./mail_helpers { mailed_code }
import ./main { play }
import ./page_helpers { invite_by_form, sign_in_by_form }
import ./people { Invitation }
import ./reset
import ./reminders

with scenarios

fn colleagues_addresses(firm: Company) -> List<Text> {
  firm.admin.send(Server.people.list()).filter(it => not it.is_me).map(it => it.email)
}

// Expects just one mail, which the relay was given for this mailbox, and follows its link.
fn choose_password(mailbox: Str, since: Checkpoint, password: Str) {
  code = mailed_code(mailbox, since)
  expect since.outgoing_calls("MAIL").size == 1
  anonymous().send(Server.reset.set_password(code, password))
}

fn expect_to_sign_in(typed: Str, password: Str) {
  tab = open_tab("/")
  sign_in_by_form(tab, typed, password: password)
  expect tab.texts(css(".notice h2")) == ["Forklift"]
  tab.click("Sign out")
  tab.close()
}

// Someone is invited, signs in, forgets their password and signs in again, each time by typing the
// same thing. `mailbox` is what a relay calls their address.
fn expect_forms_to_keep(typed: Str, address: Str, mailbox: Str) {
  firm = Company()
  id = firm.publish(policy("Forklift", departments: [firm.warehouse]))
  invited_at = checkpoint()
  office = firm.admin.open_tab("/people")
  invite_by_form(office, "Newcomer", typed, "Leeds")
  expect office.is_visible(address) and colleagues_addresses(firm) == [Text(address)]
  office.close()
  expect firm.admin.get("/reports/{id}/people.csv").body.contains(",\"{address}\"")
  choose_password(mailbox, invited_at, "a-password")
  expect_to_sign_in(typed, "a-password")

  wait(11m)
  (tab, asked_at) = (open_tab("/forgot-password"), checkpoint())
  tab.type("Email", typed)
  tab.click("Send a link")
  choose_password(mailbox, asked_at, "another-password")
  expect_to_sign_in(typed, "another-password")
}

test "an address that isn't plain ASCII is kept, mailed, and signs in" with test_tabs {
  set_time_limit(5m)
  play(() => {
    (address, mailbox) = each(
      ("uwe@straße.example", "uwe@xn--strae-oqa.example"),
      ("ute@bücher.example", "ute@xn--bcher-kva.example"),
      ("zoë@example.com", "zoë@example.com"),
    )

    expect_forms_to_keep(address, address, mailbox)
  })
}

test "the spaces around an address are ignored" with test_tabs {
  set_time_limit(2m)
  play(() => expect_forms_to_keep(" cy@example.com ", "cy@example.com", "cy@example.com"))
}

test "what isn't an address can't be invited" with test_tabs {
  set_time_limit(5m)
  play(() => {
    firm = Company()
    for typed in ["nope", " ", "a b@example.com", "a@b.example, c@d.example", "a@-b.example"] {
      office = firm.admin.open_tab("/people")
      invite_by_form(office, "Newcomer", typed, "Leeds")
      expect office.count(css("dialog .field-error")) == 1 and colleagues_addresses(firm).is_empty()
      office.close()
    }
  })
}

test "someone who was saved with a converted address keeps it, and signs in with it"
    with test_tabs {
  play(() => {
    (firm, address, since) = (Company(), "ute@xn--bcher-kva.example", checkpoint())
    _ = firm.publish(policy("Forklift"))
    ute = Invitation { ..invitation("Ute", firm.warehouse, firm.leeds), email: address }
    _ = firm.admin.send(Server.people.invite(ute))
    choose_password(address, since, "a-password")
    expect_to_sign_in(address, "a-password")
    expect colleagues_addresses(firm) == [address]
  })
}

test "reminders and the daily mail go to the same mailbox as the invitation" {
  play(() => {
    (firm, invited_at, mailbox) = (Company(), checkpoint(), "uwe@xn--strae-oqa.example")
    uwe = Invitation {
      ..invitation("Uwe", firm.warehouse, firm.leeds),
      email: "uwe@straße.example",
    }

    _ = firm.admin.send(Server.people.invite(uwe))
    choose_password(mailbox, invited_at, "a-password")

    since = checkpoint()
    _ = firm.admin.send(Server.reminders.send(firm.publish(policy("Forklift"))))
    wait(4h)
    expect since.outgoing_calls("MAIL {mailbox}").size == 2
    expect since.outgoing_calls("MAIL").size == 2
  })
}

table LocalPart | typed: Str {
  plain         | "ann"
  capitals      | "Ann.O'Neil+hr"
  accented      | "zoë"
  chinese       | "用户"
}

// Older rules for domains turn ß and ς into other letters, and so into someone else's domain.
table Domain  | typed: Str       | in_ascii: Str {
  plain       | "example.com"    | "example.com"
  accented    | "bücher.example" | "xn--bcher-kva.example"
  sharp_s     | "straße.example" | "xn--strae-oqa.example"
  final_sigma | "βόλος.example"  | "xn--nxasmm1c.example"
  hebrew      | "שלום.example"   | "xn--9dbne9b.example"
}

table Padding | typed: Str {
  nothing     | ""
  spaces      | "  "
  no_break    | "\u{a0}"
}

test "every form takes any address as it's typed, and its mail goes to that mailbox alone" (
  local: LocalPart,
  domain: Domain,
  padding: Padding,
) with test_tabs {
  set_time_limit(5m)
  play(() => {
    address = "{local.typed}@{domain.typed}"

    // A relay that can take a name like zoë's is given the whole address as it is.
    mailbox = if local is :plain | :capitals { "{local.typed}@{domain.in_ascii}" } else { address }
    expect_forms_to_keep("{padding.typed}{address}{padding.typed}", address, mailbox)
  })
}
