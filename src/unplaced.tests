// The board of someone who has no department and location, as the first administrator hasn't.
import test_tabs { css }
import server/scenarios
import ./company { Company, policy }
import ./main { play }
import ./reports
import ./tally { Tally }

with scenarios

const warning = "No announcement reaches you until you have a department and a location."

test "an administrator is told that nothing reaches them, until they place themselves"
    with test_tabs {
  play(() => {
    firm = Company()
    id = firm.publish(policy("Conduct"))
    firm.hire("ann", firm.sales, firm.leeds).acknowledge(id, 1)
    firm.hire("bo", firm.warehouse, firm.leeds).acknowledge(id, 1)
    report = Server.reports.report(id)
    expect firm.admin.send(report).summary.total == Tally { acknowledged: 2, outstanding: 0 }

    tab = firm.admin.open_tab("/")
    expect not tab.is_visible("You're up to date")
    expect tab.is_visible(warning)
    tab.click("Open your record")
    tab.type("Department", "Sales")
    tab.type("Location", "York")
    tab.click("Record transfer")
    tab.visit("/")
    expect not tab.is_visible(warning) and tab.texts(css(".notice h2")) == ["Conduct"]
    expect firm.admin.send(report).summary.total == Tally { acknowledged: 2, outstanding: 1 }
  })
}
