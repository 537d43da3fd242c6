import calls { Seen }
import tasks
import test_tabs { BrowserTab, css }
import server/scenarios { anonymous, checkpoint, wait }
import ./account { signed_in }
import ./company { Company, hired, invitation }
import ./mail_helpers { mailed_code }
import ./main { play }
import ./page_helpers { invite_by_form }
import ./reports
import ./reset

with scenarios

test "an administrator invites a publisher, demotes them, and records their departure"
    with test_tabs {
  play(() => {
    (office, since) = (Company().admin.open_tab("/people"), checkpoint())
    invite_by_form(office, "ann", "ann@example.com", "York", role: "Publisher")
    expect office.texts(css("tbody tr:last-child td"))[1..]
      == ["Warehouse", "York", "Publisher", "Invited"]
    anonymous().send(Server.reset.set_password(mailed_code("ann@example.com", since), "a-password"))

    ann = signed_in("ann")
    expect ann.send(Server.account.me()).is_publisher
    office.click("ann")
    office.type("Role", "Employee")
    office.click("Save role")
    expect ann.send(Server.groups.list()) fails e and e.kind is :forbidden
    office.click("Record their departure")
    office.click("Yes, they've left")
    expect office.is_visible("ann@example.com · Employee · Left")
    expect ann.send(Server.account.me()) fails e and e.kind is :signed_out
    office.click("Record their return")
    expect office.is_visible("ann@example.com · Employee · Active")
  })
}

test "each role is offered just its own screens" with test_tabs {
  play(() => {
    (role, count) = each((Role.employee, 1), (Role.publisher, 2), (Role.admin, 4))
    screens: List<Text> = ["Notice board", "Publishing", "People", "Organization"]
    expect hired("ann", role).open_tab("/").texts(css("nav a")) == screens[..count]
  })
}

test "the first administrator names and places themselves, and each move is listed" with test_tabs {
  play(() => {
    office = Company().admin.open_tab("/people")
    office.click(css("a.row-link"))
    office.type("Name", "Ada")
    office.click("Save name")
    office.type("Department", "Sales")
    for location in ["Leeds", "York", "York"] {
      office.type("Location", location)
      office.click("Record transfer")
    }

    expect office.texts(css(".moves strong")) == ["Sales, York", "Sales, Leeds"]
    expect office.texts(css(".moves small"))[0] == "Recorded on Mar 1, 2027 by Ada"
  })
}

test "someone's moves outlast their departure, their return and another's withdrawal"
    with test_tabs {
  play(() => {
    firm = Company()
    ann = firm.hire("ann", firm.sales, firm.leeds)
    wait(24h)
    firm.transfer(ann, firm.sales, firm.york)
    wait(24h)
    office = firm.admin.open_tab("/people/{ann.id}")
    expect_two_moves(office)
    for has_left in [true, false] {
      firm.admin.send(Server.people.set_has_left(ann.id, has_left))
      expect_two_moves(office)
    }

    cy = firm.admin.send(Server.people.invite(invitation("cy", firm.sales, firm.leeds)))
    expect_two_moves(office)
    firm.admin.send(Server.people.withdraw(cy))
    expect_two_moves(office)
  })
}

fn expect_two_moves(office: BrowserTab) {
  office.reload()
  expect office.texts(css(".moves strong")) == ["Sales, York", "Sales, Leeds"]
  expect office.texts(css(".moves small"))
    == ["Recorded on Mar 2, 2027 by Admin", "Recorded on Mar 1, 2027 by Admin"]
}

test "an invitation can be sent again, or withdrawn" with test_tabs {
  play(() => {
    firm = Company()
    _ = firm.admin.send(Server.people.invite(invitation("ann", firm.sales, firm.york)))
    wait(1h)
    (office, since) = (firm.admin.open_tab("/people/{firm.id_of("ann")}"), checkpoint())
    office.click("Invite again")
    _ = mailed_code("ann@example.com", since)
    office.click("Withdraw invitation")
    expect office.texts(css("a.row-link")) == ["Admin"]
    expect firm.admin.send(Server.reports.reach(audience.Audience {})) == 0
  })
}

test "inviting someone again doesn't change their placement or their role" {
  play(() => {
    firm = Company()
    _ = firm.admin.send(Server.people.invite(invitation("ann", firm.sales, firm.york, :publisher)))
    second = Server.people.invite(invitation("ann", firm.sales, firm.leeds))
    expect firm.admin.send(second) fails e and e.message.contains("already been invited")
    firm.admin.send(Server.people.invite_again(firm.id_of("ann")))
    ann = firm.admin.send(Server.people.profile(firm.id_of("ann"))).person
    expect ann.location == "York" and ann.role == :publisher
  })
}

test "a transfer from a screen that's out of date doesn't undo a newer one" {
  play(() => {
    firm = Company()
    ann = firm.hire("ann", firm.sales, firm.leeds)
    was = Placement { department: firm.sales, location: firm.leeds }
    firm.transfer(ann, firm.warehouse, firm.leeds)
    late = Edit.of(some(was), some(Placement { ..was, location: firm.york }))
    expect firm.admin.send(Server.people.transfer(ann.id, late)) fails e
      and e.code == "changed_elsewhere"
  })
}

test "people work in departments and at locations that exist" {
  play(() => {
    firm = Company()
    ann = firm.hire("ann", firm.sales, firm.leeds)
    leeds = Seen.of(groups.Group { id: firm.leeds, kind: :location, name: "Leeds" })
    york = Seen.of(groups.Group { id: firm.york, kind: :location, name: "York" })
    expect firm.admin.send(Server.groups.remove(leeds)) fails e
      and e.message.contains("Transfer them")
    firm.admin.send(Server.groups.remove(york))
    expect firm.transfer(ann, firm.sales, firm.york) fails e and e.kind is :invalid
    expect firm.transfer(ann, firm.leeds, firm.sales) fails e and e.kind is :invalid
  })
}

test "of a transfer and the removal of its location at the same time, just one is saved" {
  play(() => {
    firm = Company()
    id = firm.admin.send(Server.people.invite(invitation("ann", firm.sales, firm.leeds)))
    was = Placement { department: firm.sales, location: firm.leeds }
    move = Edit.of(some(was), some(Placement { ..was, location: firm.york }))
    york = Seen.of(groups.Group { id: firm.york, kind: :location, name: "York" })
    racing = [
      firm.admin.new_call(Server.people.transfer(id, move)),
      firm.admin.new_call(Server.groups.remove(york)),
    ]

    statuses = simulate(only: [], () => tasks.map_index(2, i => racing[i].send().status()))
    location = firm.admin.send(Server.people.profile(id)).person.location
    expect statuses.sorted() == [200, 400]
    expect location == if statuses[0] == 200 { "York" } else { "Leeds" }
  })
}

test "a publisher can't invite or transfer anyone, give a role or record a departure" {
  play(() => {
    firm = Company()
    (pat, bo) = (hired("pat", :publisher).client, hired("bo"))
    was = Placement { department: firm.sales, location: firm.leeds }
    inviting = Server.people.invite(invitation("cy", firm.sales, firm.leeds))
    moving = Server.people.transfer(
      bo.id,
      Edit.of(some(was), some(Placement { ..was, location: firm.york })),
    )
    promoting = Server.people.set_role(bo.id, Edit.of(Role.employee, Role.publisher))
    expect pat.send(inviting) fails e and e.kind is :forbidden
    expect pat.send(moving) fails e and e.kind is :forbidden
    expect pat.send(promoting) fails e and e.kind is :forbidden
    expect pat.send(Server.people.set_has_left(bo.id, true)) fails e and e.kind is :forbidden
  })
}

test "an administrator can disable another, even the first, but not themselves" {
  play(() => {
    (firm, ann) = (Company(), hired("ann", :admin))
    ann.client.send(Server.people.set_has_left(firm.id_of("admin"), true))
    expect firm.admin.send(Server.people.list()) fails e and e.kind is :signed_out
    expect ann.client.send(Server.people.set_has_left(ann.id, true)) fails e
      and e.kind is :forbidden
  })
}

test "a new ADMIN_EMAIL adds another administrator" {
  play(() => {
    _ = signed_in("admin")
    scenarios.kill()
    scenarios.start(["ADMIN_EMAIL=second@example.com"])
    expect signed_in("second").send(Server.people.list()).count(it => it.role == :admin) == 2
  })
}
