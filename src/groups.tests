import test_tabs { css }
import server/scenarios
import ./account { signed_in }
import ./main { play }
import ./company { hired }

with scenarios

test "an administrator adds, renames and removes departments" with test_tabs {
  play(() => {
    tab = signed_in("admin").open_tab("/")
    tab.click("Add your departments and locations")
    expect tab.is_visible("No departments yet.")
    for name in ["Warehouse", "Sales", "SALES"] {
      tab.type("New department", name)
      tab.click("Add department")
    }

    expect tab.is_visible("There's already a department with that name.")
    expect tab.texts(css("li strong")) == ["Sales", "Warehouse"]

    tab.click("Rename Warehouse")
    tab.type("Name", "Logistics")
    tab.click("Save")
    expect tab.texts(css("li strong")) == ["Logistics", "Sales"]
    tab.click("Remove Sales")
    expect tab.texts(css("li strong")) == ["Logistics"]
  })
}

test "a publisher can list the departments but not change them, and an employee can do neither" {
  play(() => {
    (pat, ann) = (hired("pat", :publisher).client, hired("ann").client)
    _ = pat.send(Server.groups.list())
    expect pat.send(Server.groups.add(:department, "Legal")) fails e and e.kind is :forbidden
    expect ann.send(Server.groups.list()) fails e and e.kind is :forbidden
  })
}
