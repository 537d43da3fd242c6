import server/scenarios { anonymous, kill, start, wait }
import ./board
import ./company { Company, day, hired, policy }
import ./main { play }

with scenarios

test "an announcement is read by its audience and by publishers, and by nobody else" {
  play(() => {
    firm = Company()
    (ann, bo) = (firm.hire("ann", firm.sales, firm.leeds), firm.hire("bo", firm.sales, firm.york))
    id = firm.publish(policy("Parking", departments: [firm.sales], locations: [firm.leeds]))
    call = Server.board.reading(id)
    expect ann.client.send(call).current.title == "Parking"
      and ann.client.send(call).duty is not none
    expect firm.admin.send(call).duty is none
    expect bo.client.send(call) fails e and e.kind is :not_found
    expect anonymous().send(call) fails e and e.kind is :signed_out
  })
}

test "an employee can't publish" {
  play(() => {
    publishing = Server.publishing.publish(policy("Free lunch"))
    expect hired("ann").client.send(publishing) fails e and e.kind is :forbidden
  })
}

test "an audience has to exist, and its groups then can't be removed" {
  play(() => {
    firm = Company()
    expect firm.publish(policy("Parking", locations: ["mars"])) fails e and e.kind is :invalid
    expect firm.publish(policy("Parking", departments: [firm.york])) fails e and e.kind is :invalid

    _ = firm.publish(policy("Parking", locations: [firm.york]))
    york = calls.Seen.of(groups.Group { id: firm.york, kind: :location, name: "York" })
    expect firm.admin.send(Server.groups.remove(york)) fails e
      and e.message.contains("is addressed to York")
  })
}

test "a due date is refused once that day has ended everywhere" {
  play(() => {
    firm = Company()
    due_yesterday = Content { ..policy("Parking"), due: day("2027-02-28") }
    _ = firm.publish(due_yesterday)
    wait(3h)  // It's now just after noon on March 1, in UTC.
    expect firm.publish(due_yesterday) fails e and e.message.contains("That day has passed")
  })
}

test "an announcement is published once, even if it's sent again after the server is killed" {
  play(() => {
    same_call = Company().admin.with_header("idempotency-key", "k1")
    id = same_call.send(Server.publishing.publish(policy("Parking")))
    kill()
    start([])
    expect same_call.send(Server.publishing.publish(policy("Parking"))) == id
  })
}
