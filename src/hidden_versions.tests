// Which of an announcement's versions each person may read.
import calls { Seen }
import test_tabs { css }
import server/scenarios { becomes_true, kill, start }
import ./company { Colleague, Company, hired, policy }
import ./content { Content }
import ./groups { Group }
import ./main { play }

with scenarios

// Ann works in Sales and Bo in Warehouse, both in Leeds.
fn ann_and_bo(firm: Company) -> (Colleague, Colleague) {
  (firm.hire("ann", firm.sales, firm.leeds), firm.hire("bo", firm.warehouse, firm.leeds))
}

fn gate(body: Str, departments: List<Text> = []) -> Content {
  Content { ..policy("Gate", departments: departments), body }
}

// Takes the code out and widens the audience to everyone, in one revision or in two changes.
fn open_up_gate(firm: Company, id: Str) {
  if each(true, false) {
    firm.rewrite(id, gate("Ask security.", [firm.warehouse]), kind: :minor)
  }

  firm.rewrite(id, gate("Ask security."), kind: :minor)
}

test "text that was taken out before an audience was widened never reaches the newcomers"
    with test_tabs {
  play(() => {
    firm = Company()
    (ann, bo) = ann_and_bo(firm)
    id = firm.publish(gate("The code is 4417.", [firm.warehouse]))
    open_up_gate(firm, id)
    expect ann.versions_of(id) == [2]
    expect bo.versions_of(id) == [1, 2] and hired("pat", :publisher).versions_of(id) == [1, 2]

    tab = ann.open_tab("/")
    tab.click("Gate")
    tab.click("Acknowledge")
    tab.reload()
    expect ann.versions_of(id) == [2]
    firm.set_archived(id, true)
    tab.visit("/")
    tab.click("Gate")
    expect ann.versions_of(id) == [2]
    expect tab.received_text().contains("Ask security.")
    expect not tab.received_text().contains(" 4417")
  })
}

test "a hidden version can't be opened by acknowledging it" {
  play(() => {
    (firm, ann) = (Company(), hired("ann"))
    id = firm.publish(gate("The code is 4417.", departments: [firm.warehouse]))
    open_up_gate(firm, id)
    expect ann.acknowledge(id, 1) fails e and e.message.contains("isn't addressed to you")
    expect ann.versions_of(id) == [2] and ann.owed() == ["Gate"]
  })
}

test "what someone reads follows their transfers, apart from what they acknowledged" {
  play(() => {
    firm = Company()
    (ann, bo) = ann_and_bo(firm)
    id = firm.publish(gate("The code is 4417.", departments: [firm.warehouse]))
    bo_acknowledges = each(true, false)
    if bo_acknowledges { bo.acknowledge(id, 1) }
    open_up_gate(firm, id)
    ann.acknowledge(id, 2)

    firm.transfer(ann, firm.warehouse, firm.leeds)
    firm.transfer(bo, firm.sales, firm.leeds)
    expect ann.versions_of(id) == [1, 2]
    if bo_acknowledges {
      expect bo.versions_of(id) == [1, 2] and bo.owed().is_empty()
    } else {
      expect bo.versions_of(id) == [2] and bo.owed() == ["Gate"]
    }
  })
}

test "a former audience's location can be removed, and its version stays hidden" {
  play(() => {
    (firm, ann) = (Company(), hired("ann"))
    hull = firm.admin.send(Server.groups.add(:location, "Hull"))
    id = firm.publish(policy("Parking", locations: [hull]))
    in_leeds = Content { ..policy("Parking", locations: [firm.leeds]), body: "Walk." }
    firm.rewrite(id, in_leeds, kind: :minor)
    firm.admin.send(Server.groups.remove(Seen.of(Group {
      id: hull,
      kind: :location,
      name: "Hull",
    })))

    expect ann.versions_of(id) == [2]
    kill()
    start([])
    expect ann.versions_of(id) == [2]
  })
}

// Version 2 is substantial and goes only to Warehouse, and version 3 is minor and goes to everyone.
fn change_alarm(firm: Company, id: Str) {
  secret = Content { ..policy("Alarm", departments: [firm.warehouse]), body: "Use 9902." }
  firm.rewrite(id, secret, kind: :substantial, note: "New code 9902")
  firm.rewrite(id, Content { ..policy("Alarm"), body: "Ask your manager." }, kind: :minor)
}

test "the history skips a hidden version, and compares the two around it" with test_tabs {
  play(() => {
    firm = Company()
    (ann, bo) = ann_and_bo(firm)
    id = firm.publish(Content { ..policy("Alarm"), body: "Ask your neighbor." })
    ann.acknowledge(id, 1)
    change_alarm(firm, id)
    expect ann.owed() == ["Alarm"] and bo.versions_of(id) == [1, 2, 3]

    tab = ann.open_tab("/")
    tab.click("Alarm")
    expect tab.texts(css(".history summary strong")) == ["Version 3", "Version 1"]
    expect tab.texts(css(".changes h2")) == ["What has changed since version 1, which you read"]
    expect tab.texts(css(".changes del, .changes ins")) == ["neighbor", "manager"]
    tab.click(css(".history details:first-of-type summary"))
    expect tab.texts(css("details[open] :is(del, ins)")) == ["neighbor", "manager"]
    expect not tab.received_text().contains(" 9902")
  })
}

test "a substantial revision takes the button from an open screen, even if it's hidden"
    with test_tabs {
  play(() => {
    (firm, ann) = (Company(), hired("ann"))
    id = firm.publish(Content { ..policy("Alarm"), body: "Ask your neighbor." })
    ann.acknowledge(id, 1)
    tab = ann.open_tab("/announcements/{id}")
    change_alarm(firm, id)
    expect becomes_true(15s, () => tab.texts(css(".wording")) == ["Ask your manager."])
    expect tab.texts(css(".sign-off button")) == ["Show me what changed"]
    tab.click("Show me what changed")
    tab.click("Acknowledge")
    expect ann.owed().is_empty()
  })
}

test "a newcomer's history begins with their first version, whole and under its own number"
    with test_tabs {
  play(() => {
    (firm, ann) = (Company(), hired("ann"))
    id = firm.publish(gate("The code is 4417.", departments: [firm.warehouse]))
    firm.rewrite(id, gate("Ask security."), kind: :minor, note: "It's for everyone now.")
    tab = ann.open_tab("/announcements/{id}")
    tab.click(css(".history summary"))
    expect tab.texts(css(".history summary :is(strong, .badge)")) == ["Version 2", "Minor"]
    expect tab.texts(css("details[open] p")) == ["It's for everyone now.", "Ask security."]

    ann.acknowledge(id, 2)
    firm.rewrite(id, gate("Ask reception."), kind: :substantial, note: "Security has moved.")
    tab.reload()
    expect tab.texts(css(".changes h2")) == ["What has changed since version 2, which you read"]
    expect tab.texts(css(".changes del, .changes ins")) == ["security", "reception"]
    tab.click(css(".history details:first-of-type summary"))
    expect tab.texts(css("details[open] :is(del, ins)")) == ["security", "reception"]
  })
}
