// Who gets the daily mail, on which days, and what it says.
import server/scenarios { anonymous, checkpoint, last_as_reply }
import ./company { Depot, invitation, live_through, policy, wait_until }
import ./content { Content }
import ./mail_helpers { daily_mails_to, listings, mailed_code, times_mailed }
import ./main { play }
import ./people
import ./reset

with scenarios

test "someone who does nothing is mailed at first, on each side of their date, and then weekly" {
  set_time_limit(2m)
  play(() => {
    (Depot { bo, id, .. }, since) = (Depot(), checkpoint())
    live_through(1, 25)
    wait_until("03-26 09:00")
    bo.acknowledge(id, 1)
    live_through(26, 31)
    expect times_mailed("bo", since) == ["01", "04", "06", "13", "20"].map(day => "03-{day} 12:00")
    expect listings("bo", since)
      == List<Text>.filled(2, "Forklift: Due 2027-03-05")
        + List<Text>.filled(3, "Forklift: Overdue, was due 2027-03-05")
    expect since.outgoing_calls("MAIL").size == 5
  })
}

test "one mail lists all that's owed, and only a substantial revision is news" {
  play(() => {
    (Depot { firm, id, .. }, since) = (Depot(), checkpoint())
    conduct = firm.publish(policy("Conduct"))
    _ = firm.admin.send(Server.people.invite(invitation("cy", firm.sales, firm.leeds)))
    code = mailed_code("cy@example.com", since)
    live_through(1, 1)
    expect daily_mails_to("bo", since).map(it => it.header("subject"))
      == ["2 announcements need your acknowledgment"]
    expect last_as_reply(daily_mails_to("bo", since)).body.lines().join("\n") == """
      Forklift
      Due 2027-03-05
      https://app.example/announcements/{id}

      Conduct
      No due date
      https://app.example/announcements/{conduct}
      """
    expect daily_mails_to("ann", since).map(it => it.header("subject"))
      == ["1 announcement needs your acknowledgment"]

    wait_until("03-02 09:00")
    firm.rewrite(conduct, policy("Conduct, 2027"), kind: :minor)
    live_through(2, 3)
    wait_until("03-03 13:00")
    firm.revise(conduct, :substantial, "Be kind.")
    live_through(4, 4)
    for name in ["ann", "bo"] {
      expect times_mailed(name, since) == ["03-01 12:00", "03-04 12:00"]
    }

    expect listings("ann", since) == ["Conduct: No due date", "Conduct, 2027: No due date"]
    expect listings("bo", since)[1] == "Forklift: Due 2027-03-05; Conduct, 2027: No due date"

    live_through(5, 7)
    wait_until("03-08 09:00")
    anonymous().send(Server.reset.set_password(code, "a-password"))
    live_through(8, 8)
    expect times_mailed("cy", since) == ["03-08 12:00"]
  })
}

test "restoring and entering again are news, and moving within an audience isn't" {
  play(() => {
    Depot { firm, bo, id, .. } = Depot()
    firm.rewrite(id, Content { ..firm.current(id), due: none })
    live_through(1, 1)
    (since, change) = (checkpoint(), each(0..4))
    match change {
      0 => for is_archived in [true, false] { firm.set_archived(id, is_archived) }
      1 => for department in [firm.sales, firm.warehouse] {
        firm.transfer(bo, department, firm.leeds)
      }
      2 => firm.transfer(bo, firm.warehouse, firm.york)
      else => firm.set_archived(id, false)
    }

    live_through(2, 3)
    expect times_mailed("bo", since).join(" ") == if change < 2 { "03-02 12:00" } else { "" }
  })
}
