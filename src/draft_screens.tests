// Writing a draft, previewing it and publishing it, through the page.
import test_tabs { css }
import server/scenarios
import ./company { Company, hired, policy }
import ./drafts
import ./main { play }
import ./page_helpers { pick_by_click }
import ./publishing
import ./reports

with scenarios

test "a publisher drafts, previews, corrects and publishes an announcement" with test_tabs {
  play(() => {
    firm = Company()
    ann = firm.hire("ann", firm.warehouse, firm.york)
    tab = hired("pat", :publisher).open_tab("/publishing")
    tab.click("New announcement")
    tab.type("Title", " ")
    tab.type("Text", "Sound the horn at corners.")
    pick_by_click(tab, "Departments", "Warehouse")
    tab.click("Save and preview")
    expect tab.is_visible("Enter a title of up to 120 characters.")
    tab.type("Title", "Froklifts")
    tab.click("Save and preview")
    expect tab.is_visible("Sound the horn at corners.") and ann.owed().is_empty()

    tab.click("Edit")
    tab.type("Title", "Forklifts")
    tab.click("Save and preview")
    tab.set_network(each(:ok, :lost_reply(1)))
    tab.click("Publish to 1 person")
    scenarios.wait(45s)
    expect tab.texts(css(".stats dd")) == ["1", "0", "1", "0", "0%"] and ann.owed() == ["Forklifts"]
  })
}

test "a publisher finds their drafts, and deletes one" with test_tabs {
  play(() => {
    admin = Company().admin
    for title in ["Tea", "Coffee"] { _ = admin.send(Server.drafts.add(policy(title))) }
    tab = admin.open_tab("/publishing")
    tab.click("Drafts (2)")
    tab.click("Tea")
    tab.click("Delete")
    tab.click("Delete it")
    expect tab.texts(css(".list a")) == ["Coffee"]
  })
}

test "the days for newcomers start at 14, and changing them needs no marking" with test_tabs {
  play(() => {
    (firm, ann) = (Company(), hired("ann"))
    tab = firm.admin.open_tab("/publishing/new")
    expect tab.value("Days for newcomers") == "14"
    tab.type("Title", "Forklift")
    tab.type("Text", "Sound the horn at corners.")
    tab.type("Due date (optional)", "2027-03-05")
    tab.type("Days for newcomers", "90")
    tab.click("Save and preview")
    expect tab.is_visible("90 days for newcomers")
    tab.click("Publish to 1 person")
    id = copy firm.admin.send(Server.reports.overview())[0].id
    ann.acknowledge(id, 1)

    tab.click("Revise")
    expect tab.value("Days for newcomers") == "90"
    for refused in ["0", "91", "1.5", ""] {
      tab.type("Days for newcomers", refused)
      tab.click("Publish revision")
      expect tab.count(css(".field-error")) == 1
      expect firm.admin.send(Server.publishing.current(id)).newcomer_days == 90
    }

    tab.type("Days for newcomers", "1")
    tab.click("Publish revision")
    expect firm.admin.send(Server.publishing.current(id)).newcomer_days == 1
    expect ann.versions_of(id) == [1] and ann.owed().is_empty()
  })
}
