import test_tabs { css }
import server/scenarios
import ./company { Company, hired, policy }
import ./main { play }

with scenarios

test "nobody owes an archived announcement until it's restored" with test_tabs {
  play(() => {
    (firm, ann, bo) = (Company(), hired("ann"), hired("bo"))
    id = firm.publish(policy("Parking"))
    ann.acknowledge(id, 1)
    tab = firm.admin.open_tab("/publishing/{id}/report")
    tab.click("More")
    tab.click("Archive")
    expect bo.owed().is_empty() and ann.open_tab("/").texts(css(".past a")) == ["Parking"]
    expect bo.acknowledge(id, 1) fails e and e.kind is :not_found
    expect firm.revise(id, :minor, "Walk.") fails e and e.message.contains("archived")

    tab.click("Publishing")
    expect tab.texts(css(".stats dd")) == ["0", "0", "0"]
    tab.click("Archived (1)")
    tab.click("Parking")
    tab.click("Restore")
    expect bo.owed() == ["Parking"] and ann.owed().is_empty()
  })
}

test "only a publisher archives, and not from a screen that has missed a revision" {
  play(() => {
    firm = Company()
    id = firm.publish(policy("Parking"))
    call = Server.archive.set_archived(Seen.of(Filing { id, version: 1, archived_at: none }), true)
    expect hired("ann").client.send(call) fails e and e.kind is :forbidden
    firm.revise(id, :substantial, "Walk.")
    expect firm.admin.send(call) fails e and e.code == "changed_elsewhere"
  })
}

test "the last to be archived is listed first" {
  play(() => {
    firm = Company()
    ids = ["Tea", "Coffee", "Milk"].map(title => firm.publish(policy(title)))
    for which in [1, 2, 0] { firm.set_archived(ids[which], true) }
    expect firm.admin.send(Server.archive.list()).map(it => it.title) == ["Tea", "Milk", "Coffee"]
  })
}
