// A server that has no mail settings.
import server/scenarios { anonymous, checkpoint, start }
import ./company { Company, Depot, invitation, live_through, policy }
import ./main { play, working_mail_settings }
import ./people
import ./reminders
import ./reset

with scenarios

// Unless other machines can reach it, a scene's server then prints its mail, as `stet run` does.
fn restart_without_mail(is_reachable: Bool) {
  var settings: List<Text> = ["SMTP=", "MAIL_FROM=", "SITE_URL="]
  if is_reachable {
    settings += ["HOST=0.0.0.0", "HOSTS=app.example", "STET_BEHIND_PROXY=none"]
  }

  start(settings)
}

test "with no mail settings, whatever would send mail is refused, and saves nothing" {
  play(() => {
    firm = Company()
    _ = firm.hire("ann", firm.warehouse, firm.leeds)
    reminding = Server.reminders.send(firm.publish(policy("Forklift")))
    inviting = Server.people.invite(invitation("cy", firm.sales, firm.leeds))
    everyone = firm.admin.send(Server.people.list())
    restart_without_mail(is_reachable: true)

    refusal = "This site can't send email yet."
    expect firm.admin.send(inviting) fails e and e.message == refusal
    expect firm.admin.send(reminding) fails e and e.message == refusal
    expect anonymous().send(Server.reset.send_link("ann@example.com")) fails e
      and e.message == refusal
    expect firm.admin.send(Server.people.list()) == everyone

    start(working_mail_settings())
    expect firm.admin.send(reminding) == 1
  })
}

test "with no mail settings, everything else works" {
  play(() => {
    (Depot { firm, bo, id, .. }, since) = (Depot(), checkpoint())
    restart_without_mail(is_reachable: each(false, true))
    live_through(1, 2)
    expect firm.due_for(bo.id, id) == "2027-03-05"
    bo.acknowledge(id, 1)
    expect since.outgoing_calls("MAIL").is_empty() and not since.was_logged("daily mail")
  })
}
