// The daily mail through restarts, outages and a slow relay.
import tasks
import server/scenarios { checkpoint, kill, set_peer, start, wait }
import ./company { Company, Depot, hired, live_through, policy, wait_until }
import ./content { Content }
import ./mail_helpers { daily_mails_to, listings, times_mailed }
import ./main { play }
import ./people
import ./board

with scenarios

test "a restart after noon sends no second mail, and no first for what has happened since" {
  play(() => {
    (Depot { firm, .. }, since) = (Depot(), checkpoint())
    live_through(1, 1)
    _ = firm.publish(policy("Conduct"))
    wait_until("03-01 12:30")
    if each(true, false) { kill() }
    start([])
    wait_until("03-01 23:59")
    expect times_mailed("bo", since) == ["03-01 12:00"] and daily_mails_to("ann", since).is_empty()
  })
}

test "a server that was down at noon mails when it's back, unless that's on a later morning" {
  play(() => {
    (_, since) = (Depot(), checkpoint())
    (back, expected) = each<(Text, Text)>(
      ("03-01 15:00", "03-01 15:00"),
      ("03-03 09:00", "03-03 12:00"),
      ("03-03 15:00", "03-03 15:00"),
    )

    wait_until("03-01 11:00")
    kill()
    wait_until(back)
    start([])
    wait(1m)
    if back == "03-03 09:00" { live_through(3, 3) }
    wait_until("03-04 11:00")
    expect times_mailed("bo", since) == [expected]
  })
}

test "a mail is tried until midnight, and then counts as never sent" {
  play(() => {
    _ = Depot()
    set_peer("smtp", :down)
    live_through(1, 1)
    is_back_in_time = each(true, false)
    wait_until(if is_back_in_time { "03-01 23:57" } else { "03-02 00:00" })
    since = checkpoint()
    set_peer("smtp", :ok)
    wait(3m)
    expect daily_mails_to("bo", since).size == Int(is_back_in_time)
    live_through(2, 3)
    expect daily_mails_to("bo", since).size == 1
    expect (times_mailed("bo", since) == ["03-02 12:00"]) != is_back_in_time
  })
}

test "a mail that's held up lists what's owed when it goes, or doesn't go" {
  play(() => {
    Depot { firm, bo, id, .. } = Depot()
    wait_until("03-01 11:00")
    set_peer("smtp", :down)
    wait_until("03-01 14:00")
    change = each(0..4)
    match change {
      0 => firm.transfer(bo, firm.sales, firm.leeds)
      1 => firm.admin.send(Server.people.set_has_left(bo.id, true))
      2 => firm.rewrite(id, Content { ..firm.current(id), title: "Trucks" }, kind: :minor)
      else => {
        bo.acknowledge(id, 1)
        _ = firm.publish(policy("Conduct"))
      }
    }

    wait_until("03-01 15:00")
    since = checkpoint()
    set_peer("smtp", :ok)
    live_through(2, 3)
    expected = ["", "", "Trucks: Due 2027-03-05", "Conduct: No due date"]
    expect listings("bo", since).join(" / ") == expected[change]
  })
}

test "a revision that's made while the relay has yet to answer is still news the next day" {
  play(() => {
    (Depot { firm, id, .. }, since) = (Depot(), checkpoint())
    set_peer("smtp", :slow(20s))
    wait_until("03-01 11:59")
    wait(70s)
    firm.revise(id, :substantial, "Wear a vest.")
    live_through(2, 3)
    expect times_mailed("bo", since) == ["03-01 12:00", "03-02 12:00"]
  })
}

test "a mail that the relay only takes after midnight is the new day's one mail" {
  play(() => {
    (Depot { firm, .. }, since) = (Depot(), checkpoint())
    kill()
    wait_until("03-01 23:59")
    set_peer("smtp", :slow(2m))
    start([])
    wait(5m)
    set_peer("smtp", :ok)
    _ = firm.publish(policy("Conduct"))
    live_through(2, 3)
    expect listings("bo", since)
      == ["Forklift: Due 2027-03-05", "Forklift: Due 2027-03-05; Conduct: No due date"]
    expect times_mailed("bo", since)[1] == "03-03 12:00"
  })
}

test "a shutdown in the middle of sending doesn't repeat a mail" {
  play(() => {
    (_, since) = (Depot(), checkpoint())
    set_peer("smtp", :slow(10s))
    wait_until("03-01 11:59")
    wait(1m + each(0s, 100ms, 1s, 5s, 10s))
    start([])
    wait(1h)
    expect daily_mails_to("bo", since).size == 1
  })
}

test "a clock that's set back past noon sends no second mail" {
  play(() => {
    (Depot { firm, .. }, since) = (Depot(), checkpoint())
    live_through(1, 1)
    firm.revise(firm.publish(policy("Conduct")), :substantial, "Be kind.")
    scenarios.move_clock(-1h)
    wait(3h)
    expect daily_mails_to("bo", since).size == 1
  })
}

test "a disk that's full when a mail has gone doesn't repeat it" {
  play(() => {
    (_, since) = (Depot(), checkpoint())
    set_peer("smtp", :slow(10s))
    wait_until("03-01 11:59")
    wait(65s)
    scenarios.set_disk_fault(:full)
    wait(10m)
    scenarios.set_disk_fault(:ok)
    live_through(2, 2)
    expect times_mailed("bo", since) == ["03-01 12:00"]
  })
}

test "whatever fails at noon, each mail arrives, and only a crash or a lost reply repeats it" {
  set_time_limit(5m)
  play(() => {
    (firm, _, _) = (Company(), hired("ann"), hired("bo"))
    _ = firm.publish(policy("Conduct"))
    wait_until("03-01 11:59")
    wait(59s)
    since = checkpoint()

    // A jump of the date would change which day's mail is due.
    simulate(except: [:clock_jump], () => wait(3s))
    wait(1h, jumps: 10)
    crashes = since.output().lines().count(line => line.starts_with("ready"))
      + since.log_lines().count(line => line.contains("ran out of memory"))  // of the try alone
    lost_replies = since.log_lines().count(line => {
      line.contains("may have been sent") or line.contains("canceled before it had an answer")
    })

    for name in ["ann", "bo"] {
      expect 1 <= daily_mails_to(name, since).size <= 1 + crashes + lost_replies
    }

    later = checkpoint()
    live_through(2, 2)
    expect later.outgoing_calls("MAIL").is_empty()
  })
}

test "people who acknowledge just as the mails go get at most one, and the others just one" {
  set_time_limit(5m)
  play(() => {
    (firm, readers) = (Company(), ["ann", "bo", "cy"].map(name => hired(name)))
    id = firm.publish(policy("Conduct"))
    wait_until("03-01 11:59")
    since = checkpoint()
    simulate(only: [], () => {
      wait(1m)
      _ = tasks.map_index(2, i => readers[i].client.post_call(Server.board.acknowledge(id, 1)))
      wait(1s)
    })

    live_through(2, 2)
    expect daily_mails_to("ann", since).size <= 1 and daily_mails_to("bo", since).size <= 1
    expect times_mailed("cy", since) == ["03-01 12:00"]
    expect readers.map(it => it.owed().size) == [0, 0, 1]
  })
}
