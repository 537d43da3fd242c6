import calls { Edit }
import tasks
import server/scenarios { kill, start, wait }
import ./archive
import ./audience { Audience }
import ./board
import ./company { Company, day, hired, policy }
import ./content { Content }
import ./main { play }
import ./publishing
import ./reports
import ./versions { Kind }

with scenarios

test "an acknowledgment survives a minor revision and a restart, but not a substantial revision" {
  play(() => {
    (firm, ann) = (Company(), hired("ann"))
    id = firm.publish(policy("Parking"))
    ann.acknowledge(id, 1)
    firm.revise(id, :minor, "Park in the North Lot.")
    kill()
    start([])
    expect ann.owed().is_empty()

    firm.revise(id, :substantial, "Park in the south lot.")
    firm.revise(id, :minor, "Park in the South Lot.")
    expect ann.owed() == ["Parking"]
    expect ann.acknowledge(id, 2) fails e and e.message.contains("substantially revised")
    ann.acknowledge(id, 3)
    expect ann.owed().is_empty()
    expect ann.client.send(Server.board.reading(id)).receipts.map(it => it.version) == [1, 3]
  })
}

test "acknowledgments that race a substantial revision never satisfy it" {
  play(() => {
    firm = Company()
    readers = ["ann", "bo", "cy", "di"].map(name => hired(name))
    id = firm.publish(policy("Parking"))
    change = Edit.of(policy("Parking"), policy("New parking"))
    simulate(only: [], () => {
      _ = tasks.map_index(5, i => match readers.get(i) {
        some(reader) => reader.client.post_call(Server.board.acknowledge(id, 1))
        none => firm.admin.post_call(Server.publishing.revise(id, change, :substantial, "Moved"))
      })
    })

    for reader in readers { expect reader.owed() == ["New parking"] }
  })
}

test "a revision has to be marked, and a substantial one explained" {
  play(() => {
    firm = Company()
    id = firm.publish(policy("Parking"))
    change = Edit.of(policy("Parking"), policy("New parking"))
    expect firm.admin.send(Server.publishing.revise(id, change, none, "")) fails e
      and e.field == "kind"
    expect firm.admin.send(Server.publishing.revise(id, change, :substantial, " ")) fails e
      and e.field == "note"
    expect hired("ann").client.send(Server.publishing.revise(id, change, :minor, "")) fails e
      and e.kind is :forbidden
  })
}

test "a wider audience asks only the newcomers, unless the publisher asks everyone again" {
  play(() => {
    firm = Company()
    (ann, bo) = (firm.hire("ann", firm.sales, firm.leeds), firm.hire("bo", firm.sales, firm.york))
    narrow = policy("Parking", locations: [firm.leeds])
    wide = Content { ..narrow, audience: Audience {} }
    id = firm.publish(narrow)
    ann.acknowledge(id, 1)
    _ = firm.admin.send(Server.publishing.revise(id, Edit.of(narrow, wide), :minor, ""))
    expect ann.owed().is_empty() and bo.owed() == ["Parking"]
    expect bo.client.send(Server.board.reading(id)).current.number == 1

    _ = firm.admin.send(Server.publishing.revise(id, Edit.of(wide, wide), :substantial, "Yearly"))
    expect ann.owed() == ["Parking"]
  })
}

test "a due date that has passed can stay through a minor revision, but not a substantial one" {
  play(() => {
    firm = Company()
    id = firm.publish(Content { ..policy("Parking"), due: day("2027-03-01") })
    wait(48h)
    firm.revise(id, :minor, "Park in the North Lot.")
    expect firm.revise(id, :substantial, "Walk.") fails e and e.field == "due"
  })
}

test "no revision moves a due date to a day that has passed" {
  play(() => {
    firm = Company()
    change = Edit.of(policy("Parking"), Content { ..policy("Parking"), due: day("2027-02-27") })
    call = Server.publishing.revise(
      firm.publish(policy("Parking")),
      change,
      each(none, some(Kind.minor)),
      "",
    )
    expect firm.admin.send(call) fails e and e.field == "due"
  })
}

test "every list has a revision's new title" {
  play(() => {
    (firm, ann) = (Company(), hired("ann"))
    (id, change) = (firm.publish(policy("Parking")), Edit.of(policy("Parking"), policy("Cycling")))
    _ = firm.admin.send(Server.publishing.revise(id, change, :minor, ""))
    expect firm.admin.send(Server.reports.overview())[0].title == "Cycling"
    expect firm.admin.send(Server.reports.record_of(ann.id))[0].title == "Cycling"
    firm.set_archived(id, true)
    expect firm.admin.send(Server.archive.list())[0].title == "Cycling"
  })
}

test "someone who has transferred out can read what they acknowledged, and nothing later" {
  play(() => {
    (firm, ann) = (Company(), hired("ann"))
    id = firm.publish(policy("Parking", locations: [firm.leeds]))
    ann.acknowledge(id, 1)
    firm.transfer(ann, firm.sales, firm.york)
    firm.revise(id, :substantial, "The gate's code is 4711.")
    expect ann.client.send(Server.board.reading(id)).current.body == "Park in the north lot."
    expect ann.acknowledge(id, 2) fails e and e.kind is :forbidden
  })
}

test "readers get the note that explains a new due date" {
  play(() => {
    (firm, ann) = (Company(), hired("ann"))
    id = firm.publish(policy("Parking"))
    ann.acknowledge(id, 1)
    change = Edit.of(policy("Parking"), Content { ..policy("Parking"), due: day("2027-04-01") })
    _ = firm.admin.send(Server.publishing.revise(id, change, :minor, "The audit is in April."))
    expect ann.client.send(Server.board.reading(id)).current.note == "The audit is in April."
    expect ann.owed().is_empty()
  })
}

test "a revision that has a note has to be marked" {
  play(() => {
    firm = Company()
    (id, change) = (firm.publish(policy("Parking")), Edit.of(policy("Parking"), policy("Parking")))
    expect firm.admin.send(Server.publishing.revise(id, change, none, "See Pat.")) fails e
      and e.field == "kind"
  })
}
