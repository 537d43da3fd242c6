// What a publisher writes through the page.
import test_tabs { css }
import server/scenarios
import ./board
import ./company { Company, hired, policy }
import ./main { play }
import ./page_helpers { mark_revision, pick_by_click }
import ./drafts
import ./reports
import ./publishing

with scenarios

test "a publisher has to mark a revision, and that decides who owes it" with test_tabs {
  play(() => {
    (ann, id) = (hired("ann"), Company().publish(policy("Parking")))
    ann.acknowledge(id, 1)
    tab = hired("pat", :publisher).open_tab("/publishing/{id}/report")
    tab.click("Revise")
    tab.type("Text", "Park in the North Lot.")
    tab.click("Publish revision")
    expect tab.is_visible("Mark this revision as minor or substantial.")
    mark_revision(tab, :minor)
    tab.click("Publish revision")
    expect tab.texts(css(".stats dd")) == ["2", "1", "1", "0", "50%"]

    tab.click("Revise")
    tab.type("Text", "Walk.")
    expect tab.count(css("input:checked")) == 0
    mark_revision(tab, :substantial)
    tab.click("Publish revision")
    expect tab.is_visible("Tell people why they're being asked again.")
    tab.type("What changed", "The lot has closed.")
    tab.type("Due date (optional)", "2027-01-01")
    tab.click("Publish revision")
    expect tab.is_visible("That day has passed. Choose a later one, or none.")
    tab.type("Due date (optional)", "2027-03-09")
    tab.click("Publish revision")
    expect tab.texts(css(".stats dd")) == ["2", "0", "2", "0", "0%"]
      and tab.is_visible("Due Mar 9, 2027")
    expect ann.client.send(Server.board.reading(id)).current.author == "pat"
  })
}

test "the editor spells out and counts the audience as it's chosen" with test_tabs {
  play(() => {
    firm = Company()
    (ann, bo) = (firm.hire("ann", firm.sales, firm.leeds), firm.hire("bo", firm.sales, firm.york))
    _ = firm.hire("cy", firm.warehouse, firm.york)
    tab = firm.admin.open_tab("/publishing/{firm.publish(policy("Parking"))}/revise")
    expect tab.texts(css(".reach")) == ["Everyone: 3 people today"]
    pick_by_click(tab, "Departments", "Sales")
    expect tab.texts(css(".reach")) == ["Sales: 2 people today"]
    pick_by_click(tab, "Locations", "York")
    expect tab.texts(css(".reach")) == ["Sales in York: 1 person today"]
    tab.click("Publish revision")
    expect ann.owed().is_empty() and bo.owed() == ["Parking"]
  })
}

test "a minor revision doesn't quietly undo a colleague's substantial one" with test_tabs {
  play(() => {
    firm = Company()
    id = firm.publish(policy("Parking"))
    tab = hired("pat", :publisher).open_tab("/publishing/{id}/revise")
    tab.type("Text", "Park in the North Lot.")
    mark_revision(tab, :minor)
    firm.revise(id, :substantial, "Walk.")
    if each(false, true) {
      tab.reload()
      mark_revision(tab, :minor)
    }

    tab.click("Publish revision")
    expect tab.has_text(css("form"), "while you were editing")
    expect firm.admin.send(Server.board.reading(id)).current.body == "Walk."
  })
}

test "a publisher drafts, previews, corrects and publishes an announcement" with test_tabs {
  play(() => {
    firm = Company()
    ann = firm.hire("ann", firm.warehouse, firm.york)
    tab = hired("pat", :publisher).open_tab("/publishing")
    tab.click("New announcement")
    tab.type("Title", " ")
    tab.type("Text", "Sound the horn at corners.")
    pick_by_click(tab, "Departments", "Warehouse")
    tab.click("Save and preview")
    expect tab.is_visible("Enter a title of up to 120 characters.")
    tab.type("Title", "Froklifts")
    tab.click("Save and preview")
    expect tab.is_visible("Sound the horn at corners.") and ann.owed().is_empty()

    tab.click("Edit")
    tab.type("Title", "Forklifts")
    tab.click("Save and preview")
    tab.set_network(each(:ok, :lost_reply(1)))
    tab.click("Publish to 1 person")
    scenarios.wait(45s)
    expect tab.texts(css(".stats dd")) == ["1", "0", "1", "0", "0%"] and ann.owed() == ["Forklifts"]
  })
}

test "a publisher finds their drafts, and deletes one" with test_tabs {
  play(() => {
    admin = Company().admin
    for title in ["Tea", "Coffee"] { _ = admin.send(Server.drafts.add(policy(title))) }
    tab = admin.open_tab("/publishing")
    tab.click("Drafts (2)")
    tab.click("Tea")
    tab.click("Delete")
    tab.click("Delete it")
    expect tab.texts(css(".list a")) == ["Coffee"]
  })
}

test "a revision doesn't go to everyone because a location was mistyped" with test_tabs {
  play(() => {
    (firm, ann) = (Company(), hired("ann"))
    id = firm.publish(policy("Parking"))
    tab = firm.admin.open_tab("/publishing/{id}/revise")
    tab.type("Text", "The gate's code is 4711.")
    mark_revision(tab, :minor)
    tab.type("Locations", "Yrok")
    if each(true, false) { tab.press("enter") } else { tab.click("Publish revision") }
    expect ann.client.send(Server.board.reading(id)).current.body == "Park in the north lot."
  })
}

test "a half-written announcement is still there after a reload" with test_tabs {
  play(() => {
    tab = Company().admin.open_tab("/publishing/new")
    tab.type("Text", "The warehouse is closing.")
    pick_by_click(tab, "Departments", "Warehouse")
    tab.reload()
    expect tab.value("Text") == "The warehouse is closing."
    expect tab.texts(css(".reach")) == ["Warehouse: 0 people today"]
  })
}

test "the days for newcomers start at 14, and changing them needs no marking" with test_tabs {
  play(() => {
    (firm, ann) = (Company(), hired("ann"))
    tab = firm.admin.open_tab("/publishing/new")
    expect tab.value("Days for newcomers") == "14"
    tab.type("Title", "Forklift")
    tab.type("Text", "Sound the horn at corners.")
    tab.type("Due date (optional)", "2027-03-05")
    tab.type("Days for newcomers", "90")
    tab.click("Save and preview")
    expect tab.is_visible("90 days for newcomers")
    tab.click("Publish to 1 person")
    id = copy firm.admin.send(Server.reports.overview())[0].id
    ann.acknowledge(id, 1)

    tab.click("Revise")
    expect tab.value("Days for newcomers") == "90"
    for refused in ["0", "91", "1.5", ""] {
      tab.type("Days for newcomers", refused)
      tab.click("Publish revision")
      expect tab.count(css(".field-error")) == 1
      expect firm.admin.send(Server.publishing.current(id)).newcomer_days == 90
    }

    tab.type("Days for newcomers", "1")
    tab.click("Publish revision")
    expect firm.admin.send(Server.publishing.current(id)).newcomer_days == 1
    expect ann.versions_of(id) == [1] and ann.owed().is_empty()
  })
}

test "a revision's refusal is by its button, and all on the screen" with test_tabs {
  set_time_limit(2m)
  play(() => {
    firm = Company()
    id = firm.publish(policy("Parking"))
    tab = firm.admin.open_tab("/publishing/{id}/revise")
    (width, height) = each((1280, 760), (1280, 600), (390, 700))
    tab.resize(width, height)
    tab.type("Days for newcomers", "7")
    firm.set_archived(id, true)
    tab.click("Publish revision")
    expect tab.has_text(css(".form-error"), "has been archived")
    (refusal, button) = (tab.bounding_box(css(".form-error")), tab.bounding_box("Publish revision"))
    expect refusal.x == button.x and 0.0 <= refusal.y - (button.y + button.height) <= 16.0
    expect button.y >= 0.0 and refusal.y + refusal.height <= F64(height)
    expect refusal.x + refusal.width <= F64(width)
  })
}
