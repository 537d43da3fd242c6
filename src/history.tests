// Which of an announcement's versions each person may read.
import test_tabs
import server/scenarios
import ./board
import ./company { Colleague, Company, hired, policy }
import ./content { Content }
import ./main { play }

with scenarios

// Ann works in Sales and Bo in Warehouse, both in Leeds.
fn ann_and_bo(firm: Company) -> (Colleague, Colleague) {
  (firm.hire("ann", firm.sales, firm.leeds), firm.hire("bo", firm.warehouse, firm.leeds))
}

fn gate(body: Str, departments: List<Text> = []) -> Content {
  Content { ..policy("Gate", departments: departments), body }
}

// Takes the code out and widens the audience to everyone, in one revision or in two changes.
fn open_up_gate(firm: Company, id: Str) {
  if each(true, false) {
    firm.rewrite(id, gate("Ask security.", [firm.warehouse]), kind: :minor)
  }

  firm.rewrite(id, gate("Ask security."), kind: :minor)
}

test "text that was taken out before an audience was widened never reaches the newcomers"
    with test_tabs {
  play(() => {
    firm = Company()
    (ann, bo) = ann_and_bo(firm)
    id = firm.publish(gate("The code is 4417.", [firm.warehouse]))
    open_up_gate(firm, id)
    expect ann.versions_of(id) == [2]
    expect bo.versions_of(id) == [1, 2] and hired("pat", :publisher).versions_of(id) == [1, 2]

    tab = ann.open_tab("/")
    tab.click("Gate")
    tab.click("Acknowledge")
    tab.reload()
    expect ann.versions_of(id) == [2]
    firm.set_archived(id, true)
    tab.visit("/")
    tab.click("Gate")
    expect ann.versions_of(id) == [2]
    expect tab.received_text().contains("Ask security.")
    expect not tab.received_text().contains("The code is 4417.")
  })
}
