// What the server accepts when an announcement is published or revised.
import calls { Seen }
import tasks
import server/scenarios { anonymous, kill, start, wait }
import ./archive
import ./audience { Audience }
import ./board
import ./company { Company, day, hired, policy }
import ./drafts { Unpublished }
import ./main { play }
import ./people
import ./reports
import ./roles

with scenarios

// ## Publishing

test "an announcement is read by its audience and by publishers, and by nobody else" {
  play(() => {
    firm = Company()
    (ann, bo) = (firm.hire("ann", firm.sales, firm.leeds), firm.hire("bo", firm.sales, firm.york))
    id = firm.publish(policy("Parking", departments: [firm.sales], locations: [firm.leeds]))
    call = Server.board.reading(id)
    expect ann.client.send(call).current.title == "Parking"
      and ann.client.send(call).duty is not none
    expect firm.admin.send(call).duty is none
    expect bo.client.send(call) fails e and e.kind is :not_found
    expect anonymous().send(call) fails e and e.kind is :signed_out
  })
}

test "an employee can't publish, even a draft from when they were a publisher" {
  play(() => {
    (firm, pat) = (Company(), hired("pat", :publisher))
    id = pat.client.send(Server.drafts.add(policy("Free lunch")))
    demotion = Edit.of(roles.Role.publisher, roles.Role.employee)
    _ = firm.admin.send(Server.people.set_role(pat.id, demotion))
    seen = Seen.of(Unpublished { id, content: policy("Free lunch") })
    expect pat.client.send(Server.drafts.publish(seen)) fails e and e.kind is :forbidden
    expect pat.client.send(Server.drafts.add(policy("Tea"))) fails e and e.kind is :forbidden
  })
}

test "an audience has to exist, and its groups then can't be removed" {
  play(() => {
    firm = Company()
    expect firm.publish(policy("Parking", locations: ["mars"])) fails e and e.kind is :invalid
    expect firm.publish(policy("Parking", departments: [firm.york])) fails e and e.kind is :invalid

    _ = firm.publish(policy("Parking", locations: [firm.york]))
    york = Seen.of(groups.Group { id: firm.york, kind: :location, name: "York" })
    expect firm.admin.send(Server.groups.remove(york)) fails e
      and e.message.contains("is addressed to York")
  })
}

test "a draft whose location has been removed isn't published, to everyone or to nobody" {
  play(() => {
    firm = Company()
    id = firm.admin.send(Server.drafts.add(policy("Parking", locations: [firm.york])))
    york = Seen.of(groups.Group { id: firm.york, kind: :location, name: "York" })
    firm.admin.send(Server.groups.remove(york))
    preview = firm.admin.send(Server.drafts.preview(id))
    expect preview.audience.locations == ["(removed)"]
    expect firm.admin.send(Server.drafts.publish(Seen.of(preview.draft))) fails e
      and e.message.contains("no longer exists")
  })
}

test "a due date is refused once that day has ended everywhere" {
  play(() => {
    firm = Company()
    due_yesterday = Content { ..policy("Parking"), due: day("2027-02-28") }
    _ = firm.publish(due_yesterday)
    wait(3h)  // It's now just after noon on March 1, in UTC.
    expect firm.publish(due_yesterday) fails e and e.message.contains("That day has passed")
  })
}

test "an announcement is published once, even if it's sent again after the server is killed" {
  play(() => {
    admin = Company().admin
    draft = Unpublished { id: admin.send(Server.drafts.add(policy("Tea"))), content: policy("Tea") }
    call = Server.drafts.publish(Seen.of(draft))
    same_call = admin.with_header("idempotency-key", "k1")
    id = same_call.send(call)
    kill()
    start([])
    expect same_call.send(call) == id
    expect admin.send(call) fails e and e.message == "That draft has been published or deleted."
  })
}

test "a draft isn't published from a preview that's out of date" {
  play(() => {
    admin = Company().admin
    id = admin.send(Server.drafts.add(policy("Tea")))
    _ = admin.send(Server.drafts.update(id, Edit.of(policy("Tea"), policy("Coffee"))))
    seen = Seen.of(Unpublished { id, content: policy("Tea") })
    expect admin.send(Server.drafts.publish(seen)) fails e and e.code == "changed_elsewhere"
  })
}

test "an audience can't name the same location over and over" {
  play(() => {
    firm = Company()
    padded = policy("Parking", locations: List.filled(1000, firm.york))
    expect firm.admin.send(Server.drafts.add(padded)) fails e and e.message.contains("only once")

    (id, change) = (firm.publish(policy("Parking")), Edit.of(policy("Parking"), padded))
    expect firm.admin.send(Server.publishing.revise(id, change, none, "")) fails e
      and e.message.contains("only once")
  })
}

test "the server takes only a whole number of days for newcomers, from 1 to 90" {
  play(() => {
    admin = Company().admin
    for (days, status) in [("1", 200), ("90", 200), ("0", 400), ("91", 400), ("1.5", 400)] {
      body = `{"written": {"title": "Tea", "body": "At 4.", "newcomer_days": ` + days + "}}"
      expect admin.post("/_calls/drafts/add", body).status() == status
    }
  })
}

// ## Revisions

test "an acknowledgment survives a minor revision and a restart, but not a substantial revision" {
  play(() => {
    (firm, ann) = (Company(), hired("ann"))
    id = firm.publish(policy("Parking"))
    ann.acknowledge(id, 1)
    firm.revise(id, :minor, "Park in the North Lot.")
    kill()
    start([])
    expect ann.owed().is_empty()

    firm.revise(id, :substantial, "Park in the south lot.")
    firm.revise(id, :minor, "Park in the South Lot.")
    expect ann.owed() == ["Parking"]
    expect ann.acknowledge(id, 2) fails e and e.message.contains("substantially revised")
    ann.acknowledge(id, 3)
    expect ann.owed().is_empty()
    expect ann.client.send(Server.board.reading(id)).receipts.map(it => it.version) == [1, 3]
  })
}

test "acknowledgments that race a substantial revision never satisfy it" {
  play(() => {
    firm = Company()
    readers = ["ann", "bo", "cy", "di"].map(name => hired(name))
    id = firm.publish(policy("Parking"))
    change = Edit.of(policy("Parking"), policy("New parking"))
    simulate(only: [], () => {
      _ = tasks.map_index(5, i => match readers.get(i) {
        some(reader) => reader.client.post_call(Server.board.acknowledge(id, 1))
        none => firm.admin.post_call(Server.publishing.revise(id, change, :substantial, "Moved"))
      })
    })

    for reader in readers { expect reader.owed() == ["New parking"] }
  })
}

test "a revision has to be marked, and a substantial one explained" {
  play(() => {
    firm = Company()
    id = firm.publish(policy("Parking"))
    change = Edit.of(policy("Parking"), policy("New parking"))
    expect firm.admin.send(Server.publishing.revise(id, change, none, "")) fails e
      and e.field == "kind"
    expect firm.admin.send(Server.publishing.revise(id, change, :substantial, " ")) fails e
      and e.field == "note"
    expect hired("ann").client.send(Server.publishing.revise(id, change, :minor, "")) fails e
      and e.kind is :forbidden
  })
}

test "a wider audience asks only the newcomers, unless the publisher asks everyone again" {
  play(() => {
    firm = Company()
    (ann, bo) = (firm.hire("ann", firm.sales, firm.leeds), firm.hire("bo", firm.sales, firm.york))
    narrow = policy("Parking", locations: [firm.leeds])
    wide = Content { ..narrow, audience: Audience {} }
    id = firm.publish(narrow)
    ann.acknowledge(id, 1)
    _ = firm.admin.send(Server.publishing.revise(id, Edit.of(narrow, wide), :minor, ""))
    expect ann.owed().is_empty() and bo.owed() == ["Parking"]
    expect bo.client.send(Server.board.reading(id)).current.number == 1

    _ = firm.admin.send(Server.publishing.revise(id, Edit.of(wide, wide), :substantial, "Yearly"))
    expect ann.owed() == ["Parking"]
  })
}

test "a due date that has passed can stay through a minor revision, but not a substantial one" {
  play(() => {
    firm = Company()
    id = firm.publish(Content { ..policy("Parking"), due: day("2027-03-01") })
    wait(48h)
    firm.revise(id, :minor, "Park in the North Lot.")
    expect firm.revise(id, :substantial, "Walk.") fails e and e.field == "due"
  })
}

test "no revision moves a due date to a day that has passed" {
  play(() => {
    firm = Company()
    change = Edit.of(policy("Parking"), Content { ..policy("Parking"), due: day("2027-02-27") })
    call = Server.publishing.revise(
      firm.publish(policy("Parking")),
      change,
      each(none, some(Kind.minor)),
      "",
    )
    expect firm.admin.send(call) fails e and e.field == "due"
  })
}

test "every list has a revision's new title" {
  play(() => {
    (firm, ann) = (Company(), hired("ann"))
    (id, change) = (firm.publish(policy("Parking")), Edit.of(policy("Parking"), policy("Cycling")))
    _ = firm.admin.send(Server.publishing.revise(id, change, :minor, ""))
    expect firm.admin.send(Server.reports.overview())[0].title == "Cycling"
    expect firm.admin.send(Server.reports.record_of(ann.id))[0].title == "Cycling"
    firm.set_archived(id, true)
    expect firm.admin.send(Server.archive.list())[0].title == "Cycling"
  })
}

test "someone who has transferred out can read what they acknowledged, and nothing later" {
  play(() => {
    (firm, ann) = (Company(), hired("ann"))
    id = firm.publish(policy("Parking", locations: [firm.leeds]))
    ann.acknowledge(id, 1)
    firm.transfer(ann, firm.sales, firm.york)
    firm.revise(id, :substantial, "The gate's code is 4711.")
    expect ann.client.send(Server.board.reading(id)).current.body == "Park in the north lot."
    expect ann.acknowledge(id, 2) fails e and e.kind is :forbidden
  })
}

test "readers get the note that explains a new due date" {
  play(() => {
    (firm, ann) = (Company(), hired("ann"))
    id = firm.publish(policy("Parking"))
    ann.acknowledge(id, 1)
    change = Edit.of(policy("Parking"), Content { ..policy("Parking"), due: day("2027-04-01") })
    _ = firm.admin.send(Server.publishing.revise(id, change, :minor, "The audit is in April."))
    expect ann.client.send(Server.board.reading(id)).current.note == "The audit is in April."
    expect ann.owed().is_empty()
  })
}

test "a revision that has a note has to be marked" {
  play(() => {
    firm = Company()
    (id, change) = (firm.publish(policy("Parking")), Edit.of(policy("Parking"), policy("Parking")))
    expect firm.admin.send(Server.publishing.revise(id, change, none, "See Pat.")) fails e
      and e.field == "kind"
  })
}
