import test_tabs { css }
import server/scenarios
import ./account { signed_in }
import ./main { play }
import ./company { Company, hired, policy }
import ./people
import ./report_sheet
import ./reports
import ./tally { Tally }

with scenarios

test "an administrator adds, renames and removes departments" with test_tabs {
  play(() => {
    tab = signed_in("admin").open_tab("/")
    tab.click("Add your departments and locations")
    expect tab.is_visible("No departments yet.")
    for name in ["Warehouse", "Sales", "SALES"] {
      tab.type("New department", name)
      tab.click("Add department")
    }

    expect tab.is_visible("There's already a department with that name.")
    expect tab.texts(css("li strong")) == ["Sales", "Warehouse"]

    tab.click("Rename Warehouse")
    tab.type("Name", "Logistics")
    tab.click("Save")
    expect tab.texts(css("li strong")) == ["Logistics", "Sales"]
    tab.click("Remove Sales")
    expect tab.texts(css("li strong")) == ["Logistics"]
  })
}

test "a publisher can list the departments but not change them, and an employee can do neither" {
  play(() => {
    (pat, ann) = (hired("pat", :publisher).client, hired("ann").client)
    _ = pat.send(Server.groups.list())
    expect pat.send(Server.groups.add(:department, "Legal")) fails e and e.kind is :forbidden
    expect ann.send(Server.groups.list()) fails e and e.kind is :forbidden
  })
}

test "a department can't be renamed to another's name, but may share one with a location" {
  play(() => {
    firm = Company()
    clash = Server.groups.rename(firm.sales, Edit.of("Sales", "WAREHOUSE"))
    expect firm.admin.send(clash) fails e and e.field == "name"
    expect firm.admin.send(Server.groups.rename(firm.sales, Edit.of("Sales", "York"))) == "York"
  })
}

test "a department's new name is in reports and the CSV, but not in anyone's history" {
  play(() => {
    firm = Company()
    ann = firm.hire("ann", firm.warehouse, firm.leeds)
    id = firm.publish(policy("Forklift", departments: [firm.warehouse]))
    ann.acknowledge(id, 1)
    _ = firm.admin.send(Server.groups.rename(firm.warehouse, Edit.of("Warehouse", "Logistics")))

    report = firm.admin.send(Server.reports.report(id))
    expect report.summary.audience.departments == ["Logistics"]
    expect report.departments.map(it => it.name) == ["Logistics"]
    expect report.summary.total == Tally { acknowledged: 1 } and ann.owed().is_empty()
    [_, row] = report_sheet.download(firm.admin, id) else panic("she's the whole audience")
    expect row[..4] == ["ann", "Logistics", "Leeds", "Acknowledged"]
    expect firm.admin.send(Server.people.profile(ann.id)).moves.map(it => it.department)
      == ["Warehouse"]
  })
}

test "a location isn't removed while the record of someone who has left names it" {
  play(() => {
    firm = Company()
    firm.admin.send(Server.people.set_has_left(firm.hire("ann", firm.sales, firm.york).id, true))
    york = Seen.of(Group { id: firm.york, kind: :location, name: "York" })
    expect firm.admin.send(Server.groups.remove(york)) fails e and e.message.contains("have left")
  })
}
