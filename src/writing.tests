// What a publisher writes through the page.
import test_tabs { BrowserTab, css }
import server/scenarios
import ./board
import ./company { Company, hired, policy }
import ./main { play }

with scenarios

fn pick(tab: BrowserTab, field: Str, name: Str) {
  tab.type(field, name)
  tab.click(css("[role=option]", text: name))
}

test "a publisher has to mark a revision, and that decides who owes it" with test_tabs {
  play(() => {
    (ann, id) = (hired("ann"), Company().publish(policy("Parking")))
    ann.acknowledge(id, 1)
    tab = hired("pat", :publisher).open_tab("/publishing/{id}/report")
    tab.click("Revise")
    tab.type("Text", "Park in the North Lot.")
    tab.click("Publish revision")
    expect tab.is_visible("Mark this revision as minor or substantial.")
    tab.click(css("input[value=minor]"))
    tab.click("Publish revision")
    expect tab.texts(css(".stats dd")) == ["2", "1", "1", "50%"]

    tab.click("Revise")
    tab.type("Text", "Walk.")
    expect tab.count(css("input:checked")) == 0
    tab.click(css("input[value=substantial]"))
    tab.click("Publish revision")
    expect tab.is_visible("Tell people why they're being asked again.")
    tab.type("What changed", "The lot has closed.")
    tab.type("Due date (optional)", "2027-01-01")
    tab.click("Publish revision")
    expect tab.is_visible("That day has passed. Choose a later one, or none.")
    tab.type("Due date (optional)", "2027-03-09")
    tab.click("Publish revision")
    expect tab.texts(css(".stats dd")) == ["2", "0", "2", "0%"]
      and tab.is_visible("Due Mar 9, 2027")
    expect ann.client.send(Server.board.reading(id)).current.author == "pat"
  })
}

test "the editor spells out and counts the audience as it's chosen" with test_tabs {
  play(() => {
    firm = Company()
    (ann, bo) = (firm.hire("ann", firm.sales, firm.leeds), firm.hire("bo", firm.sales, firm.york))
    _ = firm.hire("cy", firm.warehouse, firm.york)
    tab = firm.admin.open_tab("/publishing/{firm.publish(policy("Parking"))}/revise")
    expect tab.texts(css(".reach")) == ["Everyone: 3 people today"]
    pick(tab, "Departments", "Sales")
    expect tab.texts(css(".reach")) == ["Sales: 2 people today"]
    pick(tab, "Locations", "York")
    expect tab.texts(css(".reach")) == ["Sales in York: 1 person today"]
    tab.click("Publish revision")
    expect ann.owed().is_empty() and bo.owed() == ["Parking"]
  })
}

test "a minor revision doesn't quietly undo a colleague's substantial one" with test_tabs {
  play(() => {
    firm = Company()
    id = firm.publish(policy("Parking"))
    tab = hired("pat", :publisher).open_tab("/publishing/{id}/revise")
    tab.type("Text", "Park in the North Lot.")
    tab.click(css("input[value=minor]"))
    firm.revise(id, :substantial, "Walk.")
    tab.click("Publish revision")
    expect tab.has_text(css("form"), "while you were editing")
    expect firm.admin.send(Server.board.reading(id)).current.body == "Walk."
  })
}
