import server/scenarios { anonymous }
import ./company { Company, policy }
import ./main { play }

with scenarios

test "an employee owes an announcement until they acknowledge it, and their colleague still does" {
  play(() => {
    firm = Company()
    (ann, bo) = (firm.hire("ann", firm.sales, firm.leeds), firm.hire("bo", firm.sales, firm.york))
    id = firm.publish(policy("Parking", departments: [firm.sales]))
    expect ann.owed() == ["Parking"]
    ann.acknowledge(id, 1)
    expect ann.owed().is_empty() and bo.owed() == ["Parking"]

    ann.acknowledge(id, 1)
    expect ann.client.send(Server.board.reading(id)).receipts.size == 1
  })
}

test "what someone owes follows their transfers, and their acknowledgment waits for their return" {
  play(() => {
    firm = Company()
    ann = firm.hire("ann", firm.sales, firm.leeds)
    commission = firm.publish(policy("Commission", departments: [firm.sales]))
    forklifts = firm.publish(policy("Forklifts", departments: [firm.warehouse]))
    expect ann.owed() == ["Commission"]

    firm.transfer(ann, firm.warehouse, firm.leeds)
    expect ann.owed() == ["Forklifts"]
    expect ann.acknowledge(commission, 1) fails e and e.message.contains("isn't addressed to you")
    ann.acknowledge(forklifts, 1)

    firm.transfer(ann, firm.sales, firm.leeds)
    expect ann.owed() == ["Commission"]
    firm.transfer(ann, firm.warehouse, firm.york)
    expect ann.owed().is_empty()
  })
}

test "nobody acknowledges a version that doesn't exist, or from outside the audience" {
  play(() => {
    firm = Company()
    (ann, id) = (firm.hire("ann", firm.sales, firm.leeds), firm.publish(policy("Parking")))
    for version in [-1, 0, 2] {
      expect ann.acknowledge(id, version) fails e and e.kind is :invalid
    }

    expect firm.admin.send(Server.board.acknowledge(id, 1)) fails e and e.kind is :forbidden
    expect anonymous().send(Server.board.acknowledge(id, 1)) fails e and e.kind is :signed_out
    expect ann.owed() == ["Parking"]
  })
}

test "an acknowledgment is saved once, even if the server crashes or its disk fails" {
  play(() => {
    firm = Company()
    (ann, id) = (firm.hire("ann", firm.sales, firm.leeds), firm.publish(policy("Parking")))
    same_call = ann.client.with_header("idempotency-key", "k1")
    _ = simulate(() => same_call.post_call(Server.board.acknowledge(id, 1)))
    same_call.send(Server.board.acknowledge(id, 1))
    expect ann.client.send(Server.board.reading(id)).receipts.size == 1
  })
}
