import server/access_test { Customer }
import server/request_search
import server/scenarios { anonymous }
import server/two_worlds
import ./main { play }
import ./company { Company, hired, invitation, policy }
import ./groups
import ./people
import ./publishing
import ./board
import ./drafts
import ./reminders

// This fails if an employee can see or change what's another's, or use what's only for publishers
// or administrators. It finds each export by itself.
test "each route keeps users apart" with scenarios {
  set_time_limit(5m)
  access_test.run(play_in_company, set_up_users, [:shared("/_calls/reset/*")])
}

// Each of the tests below plays a scene twice, changing only a secret, and fails if any route then
// sends an outsider something different.
test "only an administrator can tell what someone's email address is" with scenarios {
  set_time_limit(5m)
  two_worlds.run(play, worlds => {
    (firm, pat) = (Company(), hired("pat", :publisher))
    ann = invitation("ann", firm.sales, firm.leeds)
    _ = worlds.secretly_either(
      owner: firm.admin,
      outsiders: [pat.client, anonymous()],
      () => firm.admin.post_call(Server.people.invite(ann)),
      () => firm.admin.post_call(Server.people.invite(people.Invitation {
        ..ann,
        email: "amy@example.com",
      })),
    )
  })
}

test "nobody outside an audience can tell what it was sent, even if they were once in it"
    with scenarios {
  set_time_limit(5m)
  two_worlds.run(play, worlds => {
    firm = Company()
    (ann, bo) = (firm.hire("ann", firm.sales, firm.leeds), firm.hire("bo", firm.sales, firm.york))
    was = policy("Parking", locations: [firm.leeds])
    id = firm.publish(was)
    ann.acknowledge(id, 1)
    firm.transfer(ann, firm.sales, firm.york)
    outsiders = [copy ann.client, copy bo.client, anonymous()]
    change = calls.Edit.of(was, policy("Closure", locations: [firm.leeds]))
    _ = worlds.secretly(
      owner: firm.admin,
      outsiders: outsiders,
      () => firm.admin.post_call(Server.publishing.revise(id, change, :substantial, "Closing")),
    )

    for outsider in outsiders { _ = outsider.post_call(Server.reminders.send(id)) }
  })
}

test "an employee can't tell whether a colleague has acknowledged" with scenarios {
  set_time_limit(5m)
  two_worlds.run(play, worlds => {
    (ann, bo, id) = (hired("ann"), hired("bo"), Company().publish(policy("Parking")))
    _ = worlds.secretly(
      owner: ann.client,
      outsiders: [bo.client],
      () => ann.client.post_call(Server.board.acknowledge(id, 1)),
    )
  })
}

test "nobody else can tell what a draft says, not even an administrator" with scenarios {
  set_time_limit(5m)
  two_worlds.run(play, worlds => {
    pat = hired("pat", :publisher).client
    _ = worlds.secretly_either(
      owner: pat,
      outsiders: [Company().admin, hired("ann").client],
      () => pat.post_call(Server.drafts.add(policy("Bonuses"))),
      () => pat.post_call(Server.drafts.add(policy("Layoffs"))),
    )
  })
}

fn play_in_company(scene: fn()) {
  play(() => {
    _ = Company()
    scene()
  })
}

// List what a lower role may use after `except`, so that a route that's added later is refused too.
const only_for_admins = "/_calls/people/* /_calls/groups/* except /_calls/groups/list"

// This is called for each of two employees, on one server. Each has a department of their own.
fn set_up_users(name: Str) -> Customer {
  firm = Company()
  team = firm.admin.send(Server.groups.add(:department, "{name}'s team"))
  (user, leaver) =
    (firm.hire(name, team, firm.leeds), firm.hire("left-{name}", team, firm.leeds, :publisher))
  (signed_out, publisher) = (hired("old-{name}").client, hired("pub-{name}", :publisher).client)
  expect signed_out.post("/_calls/sign_out", "").status() == 204
  _ = firm.publish(policy("For {name}", departments: [team]))
  Customer {
    people: [user.client],
    staff: [copy firm.admin, copy publisher],
    staff_only: [
      "/_calls/people/*", "/_calls/groups/*", "/_calls/archive/*", "/_calls/drafts/*",
      "/_calls/publishing/*", "/_calls/reminders/*", "/_calls/reports/*", "/reports/*",
    ],
    refused: [(signed_out, "/_calls/account/me"), (publisher, only_for_admins)],
    leavers: [(leaver.client, firm.admin.new_call(Server.people.set_has_left(leaver.id, true)))],
  }
}

test "no request breaks a rule or panics" (seed: request_search.Seed) with scenarios {
  set_time_limit(10m)
  request_search.run(play_in_company, seed, set_up_users)
}
