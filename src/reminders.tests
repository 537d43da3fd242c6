import tasks
import test_tabs
import server/scenarios { checkpoint, last_as_reply, wait }
import ./company { Company, Depot, hired, invitation, live_through, policy, wait_until }
import ./mail_helpers { reminders_to, times_mailed }
import ./main { play }
import ./people

with scenarios

test "a reminder goes only to those who owe it, and at most once a day" with test_tabs {
  play(() => {
    (firm, ann, _) = (Company(), hired("ann"), hired("bo"))
    _ = firm.hire("outsider", firm.sales, firm.york)
    _ = firm.admin.send(Server.people.invite(invitation("invitee", firm.sales, firm.leeds)))
    id = firm.publish(policy("Parking", locations: [firm.leeds]))
    ann.acknowledge(id, 1)
    wait(1m)

    (tab, since) = (firm.admin.open_tab("/publishing/{id}/report"), checkpoint())
    tab.click("Remind")
    tab.click("Send reminders")
    expect tab.is_visible("A reminder is on its way to 1 person.")
    tab.close()
    wait(23h)
    expect ["ann", "bo", "outsider", "invitee"].map(name => reminders_to(name, since).size)
      == [0, 1, 0, 0]
    sent = last_as_reply(reminders_to("bo", since))
    expect sent.contains("Parking") and sent.contains("https://app.example/announcements/{id}")
    expect firm.admin.send(Server.reminders.send(id)) fails e and e.message.contains("24 hours")
    wait(1h)
    expect firm.admin.send(Server.reminders.send(id)) == 1
  })
}

test "a reminder that's held up doesn't go to someone who has stopped owing it since" {
  play(() => {
    (firm, ann, bo, _) = (Company(), hired("ann"), hired("bo"), hired("cy"))
    id = firm.publish(policy("Parking", locations: [firm.leeds]))
    scenarios.set_peer("smtp", :down)
    expect firm.admin.send(Server.reminders.send(id)) == 3
    ann.acknowledge(id, 1)
    firm.transfer(bo, firm.sales, firm.york)

    since = checkpoint()
    scenarios.set_peer("smtp", :ok)
    wait(1h)
    expect ["ann", "bo", "cy"].map(name => reminders_to(name, since).size) == [0, 0, 1]
  })
}

test "two publishers who remind at once send one mail, and an employee can't send any" {
  play(() => {
    (firm, ann) = (Company(), hired("ann"))
    publishers = [hired("pat", :publisher).client, copy firm.admin]
    (call, since) = (Server.reminders.send(firm.publish(policy("Parking"))), checkpoint())
    expect ann.client.send(call) fails e and e.kind is :forbidden
    _ = simulate(only: [], () => tasks.map_index(2, i => publishers[i].post_call(call)))
    wait(1m)
    expect reminders_to("ann", since).size == 1
  })
}

test "two rounds that were held up don't arrive together" {
  play(() => {
    (firm, _) = (Company(), hired("ann"))
    call = Server.reminders.send(firm.publish(policy("Parking")))
    scenarios.set_peer("smtp", :down)
    _ = firm.admin.send(call)
    wait(24h)
    _ = firm.admin.send(call)

    since = checkpoint()
    scenarios.set_peer("smtp", :ok)
    wait(1h)
    expect reminders_to("ann", since).size == 1
  })
}

test "however an outage's rounds fall, each announcement's reminder then arrives once" {
  set_time_limit(5m)
  play(() => {
    (firm, _) = (Company(), hired("ann"))
    ids = ["Parking", "Cycling"].map(title => firm.publish(policy(title)))
    var reminded = Set<Text>()
    scenarios.set_peer("smtp", :down, optional: true)  // With no rounds, nothing calls it.
    for day in 0..3 {
      if day > 0 { wait(24h) }
      id = ids.get(each(0..3)) else continue
      expect firm.admin.send(Server.reminders.send(id)) == 1
      reminded.add(id)
    }

    if each(false, true) {
      scenarios.kill()
      scenarios.start([])
    }

    since = checkpoint()
    scenarios.set_peer("smtp", :ok)
    wait(1h)
    mails = reminders_to("ann", since)
    for id in ids {
      expect mails.count(it => last_as_reply([it]).contains(id)) == Int(reminded.has(id))
    }
  })
}

test "a substantial revision ends the wait between rounds, and a minor one doesn't" {
  play(() => {
    Depot { firm, id, .. } = Depot()
    (call, since) = (Server.reminders.send(id), checkpoint())
    expect firm.admin.send(call) == 1
    wait_until("03-01 10:00")
    expect reminders_to("bo", since).size == 1
    expect firm.admin.send(call) fails e and e.message.contains("24 hours")
    firm.revise(id, :minor, "Sound the horn.")
    expect firm.admin.send(call) fails e and e.message.contains("24 hours")

    wait_until("03-01 10:30")
    firm.revise(id, :substantial, "Wear a vest.")
    if each(false, true) { firm.revise(id, :minor, "Wear a yellow vest.") }
    expect firm.admin.send(call) == 1
    expect firm.admin.send(call) fails e and e.message.contains("24 hours")
    live_through(1, 1)
    wait_until("03-02 10:29")
    expect reminders_to("bo", since).size == 2 and times_mailed("bo", since) == ["03-01 12:00"]
    expect firm.admin.send(call) fails e and e.message.contains("24 hours")
    wait_until("03-02 10:31")
    expect firm.admin.send(call) == 1
  })
}
