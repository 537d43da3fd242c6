// What a publisher's screens show, against figures that were worked out by hand.
import test_tabs { css }
import server/scenarios { wait }
import ./company { Company, Depot, day, hired, policy, wait_until }
import ./content { Content }
import ./main { play }
import ./page_helpers { sign_in_by_form }
import ./audience { Audience }

with scenarios

test "a report shows each person and each department's totals, and follows a transfer"
    with test_tabs {
  play(() => {
    firm = Company()
    ann = firm.hire("ann", firm.sales, firm.leeds)
    bo = firm.hire("bo", firm.warehouse, firm.leeds)
    cy = firm.hire("cy", firm.warehouse, firm.leeds)
    for name in ["di", "ed"] { _ = firm.hire(name, firm.warehouse, firm.leeds) }
    flo = firm.hire("flo", firm.sales, firm.york)
    id = firm.publish(policy("Parking", locations: [firm.leeds]))
    cy.acknowledge(id, 1)
    firm.revise(id, :substantial, "Park in the south lot.")
    ann.acknowledge(id, 2)
    firm.revise(id, :minor, "Park in the South Lot.")
    bo.acknowledge(id, 3)

    tab = firm.admin.open_tab("/publishing")
    tab.click("Parking")
    expect tab.texts(css(".stats dd")) == ["5", "2", "3", "0", "40%"]
    expect tab.attribute(css(".stats .fill"), "style") is some(style) and style.contains("40%")
    expect tab.texts(css(".departments td")).join(" ").trim()
      == "Sales 1 1 0 0 100% Warehouse 4 1 3 0 25%"
    expect tab.texts(css(".recipients strong")) == ["cy", "di", "ed", "ann", "bo"]
    expect tab.texts(css(".recipients .status"))
      == List<Text>.filled(3, "Outstanding") + List<Text>.filled(2, "Acknowledged")
    expect tab.texts(css(".last")) == [
      "Version 1, Mar 1, 2027 (superseded)",
      "Never",
      "Never",
      "Version 2, Mar 1, 2027",
      "Version 3, Mar 1, 2027",
    ]

    firm.transfer(flo, firm.sales, firm.leeds)
    firm.transfer(bo, firm.sales, firm.leeds)
    wait(15s)
    expect tab.texts(css(".stats dd")) == ["6", "2", "4", "0", "33%"]
    expect tab.texts(css(".departments td")).join(" ").trim()
      == "Sales 3 2 1 0 66% Warehouse 3 0 3 0 0%"
  })
}

test "the overview counts what's owed, and is only overdue where someone is" with test_tabs {
  play(() => {
    firm = Company()
    tab = firm.admin.open_tab("/publishing")
    expect tab.is_visible("Nothing is on the board yet.")
    ann = firm.hire("ann", firm.sales, firm.leeds)
    for name in ["bo", "cy"] { _ = firm.hire(name, firm.warehouse, firm.leeds) }
    due = day("2027-03-01")
    _ = firm.publish(Content { ..policy("Late"), due })
    _ = firm.publish(Content { ..policy("Empty", locations: [firm.york]), due })
    ann.acknowledge(firm.publish(Content { ..policy("Done", departments: [firm.sales]), due }), 1)
    _ = firm.publish(policy("Open", departments: [firm.warehouse], locations: [firm.leeds]))
    wait(24h)

    expect tab.texts(css(".stats dd")) == ["4", "5", "1"]
    expect tab.texts(css("td small"))
      == ["Warehouse in Leeds", "Sales", "Everyone in York", "Everyone"]
    expect tab.texts(css("td .badge")) == ["Complete", "Overdue, was due Mar 1, 2027"]
    expect tab.texts(css("td:nth-child(3)")) == ["2", "1", "0", "3"]
    expect tab.texts(css("td:nth-child(4)")) == ["2", "0", "0", "3"]
    expect tab.texts(css("td:nth-child(5)")) == ["0", "0", "0", "3"]
    expect tab.texts(css("td:nth-child(6)")) == ["0%", "100%", "Nobody", "0%"]
  })
}

test "a report is only overdue, and only offers a reminder, while someone owes it" with test_tabs {
  play(() => {
    firm = Company()
    ann = firm.hire("ann", firm.sales, firm.leeds)
    written = policy("Parking", departments: [firm.sales, firm.warehouse])
    id = firm.publish(Content { ..written, due: day("2027-02-28") })
    tab = firm.admin.open_tab("/publishing/{id}/report")
    expect tab.has_text(css("hgroup"), "Sales and Warehouse · Version 1, Mar 1, 2027")
    expect tab.is_visible("Overdue, was due Feb 28, 2027") and tab.is_visible("Remind")

    if each(true, false) { firm.set_archived(id, true) } else { ann.acknowledge(id, 1) }
    wait(15s)
    expect tab.count(css("hgroup .badge")) == 0 and not tab.is_visible("Remind")
  })
}

test "a report gives the date of the newest version, and not of a later change" with test_tabs {
  play(() => {
    firm = Company()
    id = firm.publish(policy("Parking"))
    wait(72h)
    revised = Content { ..policy("Parking"), body: "Park in the North Lot." }
    firm.rewrite(id, revised, kind: :minor)
    wait(48h)
    firm.rewrite(id, Content { ..revised, due: day("2027-04-01") })
    tab = firm.admin.open_tab("/publishing/{id}/report")
    expect tab.has_text(css("hgroup"), "Everyone · Version 2, Mar 4, 2027")
  })
}

test "a person's record shows what a transfer does to what they owe" with test_tabs {
  play(() => {
    firm = Company()
    ann = firm.hire("ann", firm.sales, firm.leeds)
    _ = firm.publish(policy("Forklifts", departments: [firm.warehouse]))
    _ = firm.publish(policy("Discounts", departments: [firm.sales]))
    commission = firm.publish(policy("Commission", departments: [firm.sales]))
    ann.acknowledge(commission, 1)
    tab = firm.admin.open_tab("/people/{ann.id}")
    expect tab.texts(css(".record a")) == ["Discounts", "Commission"]
    expect tab.texts(css(".record .status")) == ["Outstanding", "Acknowledged"]

    tab.type("Department", "Warehouse")
    tab.click("Record transfer")
    expect tab.texts(css(".record a")) == ["Forklifts", "Commission"]
    expect tab.texts(css(".record .status")) == ["Outstanding", "No longer asked"]
    expect tab.texts(css(".record small")) == ["Acknowledged version 1 on Mar 1, 2027"]

    firm.revise(commission, :substantial, "The rate has changed.")
    tab.type("Department", "Sales")
    tab.click("Record transfer")
    expect tab.texts(css(".record .status")) == ["Outstanding", "Outstanding"]
    expect tab.is_visible("Acknowledged version 1 on Mar 1, 2027 (superseded)")
  })
}

test "a report counts and lists those who are past their own date" with test_tabs {
  play(() => {
    Depot { firm, ann, id, .. } = Depot()
    firm.rewrite(id, Content { ..firm.current(id), audience: Audience { locations: [firm.leeds] } })
    hired("cy").acknowledge(id, 1)
    _ = firm.hire("di", firm.warehouse, firm.york)
    wait_until("03-10 09:00")
    _ = firm.hire("ed", firm.warehouse, firm.leeds)
    wait_until("03-15 09:00")

    tab = firm.admin.open_tab("/publishing/{id}/report")
    expect tab.texts(css(".stats dd")) == ["4", "1", "3", "1", "25%"]
    expect tab.texts(css(".departments td")).join(" ").trim()
      == "Sales 2 1 1 0 50% Warehouse 2 0 2 1 0%"
    expect tab.texts(css(".recipients strong")) == ["ann", "bo", "ed", "cy"]
    expect tab.texts(css(".recipients td .badge"))
      == ["Due today", "Overdue, was due Mar 5, 2027", "Due Mar 24, 2027"]
    tab.click("Only overdue")
    expect tab.texts(css(".recipients strong")) == ["bo"]

    wait_until("03-16 00:02")
    expect tab.texts(css(".recipients strong")) == ["ann", "bo"]
    expect tab.texts(css(".stats dd"))[3] == "2"
    expect tab.texts(css(".departments td:nth-child(5)")) == ["1", "1"]
    ann.acknowledge(id, 1)
    tab.click("Only overdue")
    expect tab.count(css(".recipients strong")) == 4
  })
}

test "an announcement is marked overdue only while someone is" with test_tabs {
  set_time_limit(2m)
  play(() => {
    Depot { firm, ann, bo, id } = Depot()
    wait_until("03-10 09:00")
    firm.transfer(ann, firm.warehouse, firm.leeds)
    expect_marking(firm, id, outstanding: "2", overdue: "1", "Overdue, was due Mar 5, 2027")
    bo.acknowledge(id, 1)
    expect_marking(firm, id, outstanding: "1", overdue: "0", "Was due Mar 5, 2027")
    wait_until("03-24 23:50")
    expect_marking(firm, id, outstanding: "1", overdue: "0", "Was due Mar 5, 2027")
    wait_until("03-25 00:00")
    expect_marking(firm, id, outstanding: "1", overdue: "1", "Overdue, was due Mar 5, 2027")

    abroad = test_tabs.open_blank_tab()
    abroad.set_time_zone("Pacific/Honolulu")  // It's still March 24 there.
    abroad.visit("/publishing")
    sign_in_by_form(abroad, "admin@example.com")
    expect abroad.texts(css("td .badge")) == ["Was due Mar 5, 2027"]
  })
}

fn expect_marking(firm: Company, id: Str, outstanding: Text, overdue: Text, badge: Text) {
  tab = firm.admin.open_tab("/publishing/{id}/report")
  expect tab.texts(css(".stats dd"))[2..4] == [outstanding, overdue]
  expect tab.texts(css("hgroup .badge")) == [badge]
  tab.visit("/publishing")
  expect tab.texts(css("td"))[3..5] == [outstanding, overdue]
  expect tab.texts(css("td .badge")) == [badge] and tab.texts(css(".stats dd"))[2] == overdue
  tab.close()
}
