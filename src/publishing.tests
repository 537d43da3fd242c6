import calls { Seen }
import server/scenarios { anonymous, kill, start, wait }
import ./board
import ./company { Company, day, hired, policy }
import ./drafts { Unpublished }
import ./main { play }
import ./roles
import ./people

with scenarios

test "an announcement is read by its audience and by publishers, and by nobody else" {
  play(() => {
    firm = Company()
    (ann, bo) = (firm.hire("ann", firm.sales, firm.leeds), firm.hire("bo", firm.sales, firm.york))
    id = firm.publish(policy("Parking", departments: [firm.sales], locations: [firm.leeds]))
    call = Server.board.reading(id)
    expect ann.client.send(call).current.title == "Parking"
      and ann.client.send(call).duty is not none
    expect firm.admin.send(call).duty is none
    expect bo.client.send(call) fails e and e.kind is :not_found
    expect anonymous().send(call) fails e and e.kind is :signed_out
  })
}

test "an employee can't publish, even a draft from when they were a publisher" {
  play(() => {
    (firm, pat) = (Company(), hired("pat", :publisher))
    id = pat.client.send(Server.drafts.add(policy("Free lunch")))
    demotion = Edit.of(roles.Role.publisher, roles.Role.employee)
    _ = firm.admin.send(Server.people.set_role(pat.id, demotion))
    seen = Seen.of(Unpublished { id, content: policy("Free lunch") })
    expect pat.client.send(Server.drafts.publish(seen)) fails e and e.kind is :forbidden
    expect pat.client.send(Server.drafts.add(policy("Tea"))) fails e and e.kind is :forbidden
  })
}

test "an audience has to exist, and its groups then can't be removed" {
  play(() => {
    firm = Company()
    expect firm.publish(policy("Parking", locations: ["mars"])) fails e and e.kind is :invalid
    expect firm.publish(policy("Parking", departments: [firm.york])) fails e and e.kind is :invalid

    _ = firm.publish(policy("Parking", locations: [firm.york]))
    york = Seen.of(groups.Group { id: firm.york, kind: :location, name: "York" })
    expect firm.admin.send(Server.groups.remove(york)) fails e
      and e.message.contains("is addressed to York")
  })
}

test "a draft whose location has been removed isn't published, to everyone or to nobody" {
  play(() => {
    firm = Company()
    id = firm.admin.send(Server.drafts.add(policy("Parking", locations: [firm.york])))
    york = Seen.of(groups.Group { id: firm.york, kind: :location, name: "York" })
    firm.admin.send(Server.groups.remove(york))
    preview = firm.admin.send(Server.drafts.preview(id))
    expect preview.audience.locations == ["(removed)"]
    expect firm.admin.send(Server.drafts.publish(Seen.of(preview.draft))) fails e
      and e.message.contains("no longer exists")
  })
}

test "a due date is refused once that day has ended everywhere" {
  play(() => {
    firm = Company()
    due_yesterday = Content { ..policy("Parking"), due: day("2027-02-28") }
    _ = firm.publish(due_yesterday)
    wait(3h)  // It's now just after noon on March 1, in UTC.
    expect firm.publish(due_yesterday) fails e and e.message.contains("That day has passed")
  })
}

test "an announcement is published once, even if it's sent again after the server is killed" {
  play(() => {
    admin = Company().admin
    draft = Unpublished { id: admin.send(Server.drafts.add(policy("Tea"))), content: policy("Tea") }
    call = Server.drafts.publish(Seen.of(draft))
    same_call = admin.with_header("idempotency-key", "k1")
    id = same_call.send(call)
    kill()
    start([])
    expect same_call.send(call) == id
    expect admin.send(call) fails e and e.message == "That draft has been published or deleted."
  })
}

test "a draft isn't published from a preview that's out of date" {
  play(() => {
    admin = Company().admin
    id = admin.send(Server.drafts.add(policy("Tea")))
    _ = admin.send(Server.drafts.update(id, Edit.of(policy("Tea"), policy("Coffee"))))
    seen = Seen.of(Unpublished { id, content: policy("Tea") })
    expect admin.send(Server.drafts.publish(seen)) fails e and e.code == "changed_elsewhere"
  })
}

test "an audience can't name the same location over and over" {
  play(() => {
    firm = Company()
    padded = policy("Parking", locations: List.filled(1000, firm.york))
    expect firm.admin.send(Server.drafts.add(padded)) fails e and e.message.contains("only once")

    (id, change) = (firm.publish(policy("Parking")), Edit.of(policy("Parking"), padded))
    expect firm.admin.send(Server.publishing.revise(id, change, none, "")) fails e
      and e.message.contains("only once")
  })
}

test "the server takes only a whole number of days for newcomers, from 1 to 90" {
  play(() => {
    admin = Company().admin
    for (days, status) in [("1", 200), ("90", 200), ("0", 400), ("91", 400), ("1.5", 400)] {
      body = `{"written": {"title": "Tea", "body": "At 4.", "newcomer_days": ` + days + "}}"
      expect admin.post("/_calls/drafts/add", body).status() == status
    }
  })
}
