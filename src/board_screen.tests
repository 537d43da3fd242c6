// What an employee's board shows.
import calls { Edit }
import test_tabs { css }
import server/scenarios { kill, start, wait }
import ./account { signed_in }
import ./audience { Placement }
import ./company { Company, day, hired, policy }
import ./content { Content }
import ./groups
import ./main { play }
import ./page_helpers { pick_by_enter, sign_in_by_form }
import ./people
import ./reports
import ./roles { Role }
import ./tally { Tally }

with scenarios

test "the board lists what's owed by its due date, and notices when that passes" with test_tabs {
  set_time_limit(120s)
  play(() => {
    (firm, ann) = (Company(), hired("ann"))
    tab = ann.open_tab("/")
    expect tab.is_visible("You're up to date") and tab.texts(css("nav a")) == ["Notice board"]
    _ = firm.publish(Content {
      ..policy("Soon", departments: [firm.sales]),
      due: day("2027-03-01"),
    })

    _ = firm.publish(Content { ..policy("Later"), due: day("2027-04-01") })
    _ = firm.publish(policy("Whenever", locations: [firm.leeds, firm.york]))
    _ = firm.publish(policy("Not hers", locations: [firm.york]))
    ann.acknowledge(firm.publish(policy("Done")), 1)
    wait(15s)
    expect tab.texts(css(".notice h2")) == ["Soon", "Later", "Whenever"]
    expect tab.texts(css(".notice .badge")) == ["Due today", "Due Apr 1, 2027"]
    expect tab.is_visible("Everyone in Leeds or York · Mar 1, 2027")
    expect tab.texts(css(".acknowledged a")) == ["Done"] and tab.texts(css("nav .badge")) == ["3"]
    expect tab.is_visible("3 announcements need your acknowledgment.")

    wait(24h)
    expect tab.is_visible("Overdue, was due Mar 1, 2027")
    expect tab.is_visible("3 announcements need your acknowledgment, and 1 is overdue.")
  })
}

test "an announcement is overdue by the reader's own calendar" with test_tabs {
  play(() => {
    ann = hired("ann")
    _ = Company().publish(Content { ..policy("Parking"), due: day("2027-02-28") })
    tab = ann.open_tab("/")
    expect tab.texts(css(".notice .badge")) == ["Overdue, was due Feb 28, 2027"]

    abroad = test_tabs.open_blank_tab()
    abroad.set_time_zone("Pacific/Honolulu")  // It's 23:00 on February 28 there.
    abroad.visit("/")
    sign_in_by_form(abroad, "ann@example.com")
    expect abroad.texts(css(".notice .badge")) == ["Due today"]
  })
}

test "a card names its audience in the order that it was picked, and drops empty lines"
    with test_tabs {
  set_time_limit(2m)
  play(() => {
    firm = Company()
    ann = firm.hire("ann", firm.warehouse, firm.leeds)
    _ = firm.admin.send(Server.groups.add(:department, "Legal"))
    editor = hired("pat", :publisher).open_tab("/publishing/new")
    editor.type("Title", "Forklift")
    editor.type("Text", "Slow down.\n\n\nSound the horn.")
    for name in ["Sales", "Legal", "Warehouse"] { pick_by_enter(editor, "Departments", name) }
    for name in ["Leeds", "York"] { pick_by_enter(editor, "Locations", name) }
    editor.click("Save and preview")
    editor.click("Publish to 2 people")

    tab = ann.open_tab("/")
    expect tab.texts(css(".notice small"))
      == ["Sales, Legal and Warehouse in Leeds or York · Mar 1, 2027"]
    expect tab.texts(css(".excerpt")) == ["Slow down. Sound the horn."]

    // `texts` runs lines together, so they're counted against a card that has one.
    height = tab.bounding_box(css(".excerpt")).height
    firm.revise(firm.admin.send(Server.reports.overview())[0].id, :minor, "Slow down.")
    tab.reload()
    expect (height / tab.bounding_box(css(".excerpt")).height).round() == 2.0
  })
}

// ## Someone who has no department and location, as the first administrator hasn't

const warning = "No announcement reaches you until you have a department and a location."

test "an administrator is told that nothing reaches them, until they place themselves"
    with test_tabs {
  play(() => {
    firm = Company()
    id = firm.publish(policy("Conduct"))
    firm.hire("ann", firm.sales, firm.leeds).acknowledge(id, 1)
    firm.hire("bo", firm.warehouse, firm.leeds).acknowledge(id, 1)
    report = Server.reports.report(id)
    expect firm.admin.send(report).summary.total == Tally { acknowledged: 2, outstanding: 0 }

    tab = firm.admin.open_tab("/")
    expect not tab.is_visible("You're up to date")
    expect tab.is_visible(warning)
    tab.click("Open your record")
    tab.type("Department", "Sales")
    tab.type("Location", "York")
    tab.click("Record transfer")
    tab.visit("/")
    expect not tab.is_visible(warning) and tab.texts(css(".notice h2")) == ["Conduct"]
    expect firm.admin.send(report).summary.total == Tally { acknowledged: 2, outstanding: 1 }
  })
}

// A new ADMIN_EMAIL adds someone with no placement, who may then be given any role.
test "a board only says that someone is up to date if they can be reached, and owe nothing"
    with test_tabs {
  set_time_limit(2m)
  play(() => {
    firm = Company()
    kill()
    start(["ADMIN_EMAIL=second@example.com"])
    (second, id) = (signed_in("second"), firm.id_of("second"))
    role = each(Role.employee, Role.publisher, Role.admin)
    (is_placed, is_published) = (each(true, false), each(true, false))
    _ = firm.admin.send(Server.people.set_role(id, Edit.of(Role.admin, role)))
    if is_published { _ = firm.publish(policy("Conduct")) }
    if is_placed {
      placement = Placement { department: firm.sales, location: firm.leeds }
      _ = firm.admin.send(Server.people.transfer(id, Edit.of(none, some(placement))))
    }

    tab = second.open_tab("/")
    expect tab.is_visible("You're up to date") == (is_placed and not is_published)
    expect tab.is_visible(warning) == not is_placed

    // Only an administrator can open a record.
    expect tab.is_visible("Open your record") == (not is_placed and role == :admin)
    if not is_placed and role == :admin {
      expect tab.attribute("Open your record", "href") == "/people/{id}"
    }
  })
}
