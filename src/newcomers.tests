// Who gets a due date of their own, and where it's shown.
import test_tabs { css }
import server/scenarios { kill, start, stored_rows }
import ./company { Colleague, Company, Depot, day, invitation, policy, wait_until }
import ./content { Content }
import ./main { play }
import ./people

with scenarios

test "a newcomer's board, its order, their reading screen and their record use their own date"
    with test_tabs {
  play(() => {
    Depot { firm, ann, id, .. } = Depot()
    _ = firm.publish(Content { ..policy("Parking"), due: day("2027-03-20") })
    wait_until("03-10 09:00")
    firm.transfer(ann, firm.warehouse, firm.leeds)

    tab = ann.open_tab("/")
    expect tab.texts(css(".notice h2")) == ["Parking", "Forklift"]
    expect tab.texts(css(".notice .badge")) == ["Due Mar 20, 2027", "Due Mar 24, 2027"]
    expect tab.is_visible("2 announcements need your acknowledgment.")
    tab.click("Forklift")
    expect tab.is_visible("Due Mar 24, 2027")

    office = firm.admin.open_tab("/people/{ann.id}")
    expect office.texts(css(".record .badge")) == ["Due Mar 20, 2027", "Due Mar 24, 2027"]
    ann.acknowledge(id, 1)
    office.reload()
    expect office.texts(css(".record .badge")) == ["Due Mar 20, 2027"]
  })
}

test "an own date follows the due date and the days, and not a move, a revision or a restoring" {
  play(() => {
    Depot { firm, ann, bo, id } = Depot()
    wait_until("03-10 09:00")
    firm.transfer(ann, firm.warehouse, firm.leeds)
    wait_until("03-12 09:00")
    firm.transfer(ann, firm.warehouse, firm.york)
    firm.revise(id, :minor, "Sound the horn.")
    for is_archived in [true, false] { firm.set_archived(id, is_archived) }
    both = [ann.id, bo.id]
    expect dates(firm, id, both) == "2027-03-24 2027-03-05"

    wait_until("03-13 09:00")
    revised = Content { ..firm.current(id), body: "Wear a vest.", due: day("2027-03-16") }
    firm.rewrite(id, revised, kind: :substantial, note: "Vests")
    expect dates(firm, id, both) == "2027-03-24 2027-03-16"
    firm.rewrite(id, Content { ..firm.current(id), due: day("2027-04-01") })
    expect dates(firm, id, both) == "2027-04-01 2027-04-01"
    firm.rewrite(id, Content { ..firm.current(id), newcomer_days: 30 })
    expect dates(firm, id, both) == "2027-04-09 2027-04-01" and bo.versions_of(id) == [1, 2, 3]
    firm.rewrite(id, Content { ..firm.current(id), due: none })
    expect dates(firm, id, both) == "none none"
  })
}

fn dates(firm: Company, id: Str, employee_ids: [Text]) -> Text {
  employee_ids.map(employee_id => firm.due_for(employee_id, id)).join(" ")
}

test "a wider audience, an invitation, a return and a first placement are each an entry" {
  play(() => {
    Depot { firm, ann, bo, id } = Depot()
    wait_until("03-10 09:00")
    firm.rewrite(id, Content { ..firm.current(id), audience: Audience {} })
    expect dates(firm, id, [ann.id, bo.id]) == "2027-03-24 2027-03-05"

    wait_until("03-11 09:00")
    cy = firm.admin.send(Server.people.invite(invitation("cy", firm.sales, firm.leeds)))
    wait_until("03-12 09:00")
    firm.admin.send(Server.people.set_has_left(bo.id, true))
    wait_until("03-15 09:00")
    firm.admin.send(Server.people.invite_again(cy))
    wait_until("03-20 09:00")
    for returning in [bo.id, ann.id] {
      firm.admin.send(Server.people.set_has_left(returning, false))  // Ann never left.
    }

    wait_until("03-21 09:00")
    admin = Colleague { id: firm.id_of("admin"), client: firm.admin }
    firm.transfer(admin, firm.sales, firm.york)
    if each(false, true) {
      kill()
      start([])
    }

    expect dates(firm, id, [ann.id, cy, bo.id, admin.id])
      == "2027-03-24 2027-03-25 2027-04-03 2027-04-04"
  })
}

test "the latest entry counts, by its day in UTC, even if it's made while that's archived" {
  play(() => {
    Depot { firm, bo, id, .. } = Depot()
    for (when, due) in [("03-02 23:59", "2027-03-16"), ("03-04 00:00", "2027-03-18")] {
      firm.transfer(bo, firm.sales, firm.leeds)
      wait_until(when)
      firm.transfer(bo, firm.warehouse, firm.leeds)
      expect firm.due_for(bo.id, id) == due
    }

    firm.set_archived(id, true)
    wait_until("03-06 09:00")
    cy = firm.admin.send(Server.people.invite(invitation("cy", firm.warehouse, firm.york)))
    wait_until("03-09 09:00")
    firm.set_archived(id, false)
    expect firm.due_for(cy, id) == "2027-03-20"

    expect stored_rows("entered_at").size == 2
    firm.admin.send(Server.people.withdraw(cy))
    expect stored_rows("entered_at").size == 1
  })
}
