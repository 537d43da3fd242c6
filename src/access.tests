import calls { Edit, Seen }
import server/access_test { Customer }
import server/request_search
import server/scenarios { Reply, anonymous }
import server/two_worlds
import ./main { play }
import ./content { Content }
import ./company { Colleague, Company, day, hired, invitation, policy }
import ./groups
import ./people
import ./publishing
import ./board
import ./drafts
import ./reminders
import ./roles { Role }

// This fails if an employee can see or change what's another's, or use what's only for publishers
// or administrators. It finds each export by itself.
test "each route keeps users apart" with scenarios {
  set_time_limit(5m)
  access_test.run(play_in_company, set_up_users, [:shared("/_calls/reset/*")])
}

// Each of the tests below plays a scene twice, changing only a secret, and fails if any route then
// sends an outsider something different.
test "only an administrator can tell what someone's email address is" with scenarios {
  set_time_limit(5m)
  two_worlds.run(play, worlds => {
    (firm, pat) = (Company(), hired("pat", :publisher))
    _ = firm.publish(policy("Parking"))  // so that there's a report, which lists her
    ann = invitation("ann", firm.sales, firm.leeds)
    _ = worlds.secretly_either(
      owner: firm.admin,
      outsiders: [pat.client, anonymous()],
      () => firm.admin.post_call(Server.people.invite(ann)),
      () => firm.admin.post_call(Server.people.invite(people.Invitation {
        ..ann,
        email: "amy@example.com",
      })),
    )
  })
}

test "nobody outside an audience can tell what it was sent, even if they were once in it"
    with scenarios {
  set_time_limit(5m)
  two_worlds.run(play, worlds => {
    firm = Company()
    (ann, bo) = (firm.hire("ann", firm.sales, firm.leeds), firm.hire("bo", firm.sales, firm.york))
    was = policy("Parking", locations: [firm.leeds])
    id = firm.publish(was)
    ann.acknowledge(id, 1)
    firm.transfer(ann, firm.sales, firm.york)
    outsiders = [copy ann.client, copy bo.client, anonymous()]
    change = Edit.of(was, policy("Closure", locations: [firm.leeds]))
    _ = worlds.secretly(
      owner: firm.admin,
      outsiders: outsiders,
      () => firm.admin.post_call(Server.publishing.revise(id, change, :substantial, "Closing")),
    )

    for outsider in outsiders { _ = outsider.post_call(Server.reminders.send(id)) }
  })
}

test "nobody who joins an audience can tell what a version that missed them said" with scenarios {
  set_time_limit(5m)
  two_worlds.run(play, worlds => {
    (firm, ann) = (Company(), hired("ann"))
    was = policy("Gate", departments: [firm.warehouse])
    id = firm.publish(was)
    _ = worlds.secretly_either(
      owner: firm.admin,
      outsiders: [copy ann.client],
      () => give_code(firm, id, was, "Use 4417."),
      () => give_code(firm, id, was, "Use 9902."),
    )

    firm.rewrite(id, policy("Gate"), kind: :minor)
    for version in [2, 3] {
      _ = ann.client.post_call(Server.board.acknowledge(id, version))
    }
  })
}

// Puts the code in a new version's title, text and note.
fn give_code(firm: Company, id: Str, was: Content, code: Str) -> Reply {
  change = Edit.of(was, Content { ..was, title: code, body: code })
  firm.admin.post_call(Server.publishing.revise(id, change, :minor, code))
}

test "an employee can't tell whether a colleague has acknowledged" with scenarios {
  set_time_limit(5m)
  two_worlds.run(play, worlds => {
    (firm, ann, bo) = (Company(), hired("ann"), hired("bo"))
    id = firm.publish(policy("Parking"))
    firm.revise(id, :substantial, "Walk.")
    _ = worlds.secretly(
      owner: ann.client,
      outsiders: [bo.client],
      () => ann.client.post_call(Server.board.acknowledge(id, 2)),
    )

    // These are refused, as superseded and as unknown.
    for version in [1, 3] {
      _ = bo.client.post_call(Server.board.acknowledge(id, version))
    }
  })
}

test "nobody else can tell what a draft says, not even an administrator" with scenarios {
  set_time_limit(5m)
  two_worlds.run(play, worlds => {
    (firm, pat) = (Company(), hired("pat", :publisher).client)
    invitee = firm.admin.send(Server.people.invite(invitation("bo", firm.sales, firm.leeds)))
    _ = worlds.secretly_either(
      owner: pat,
      outsiders: [copy firm.admin, hired("ann").client],
      () => pat.post_call(Server.drafts.add(policy("Bonuses"))),
      () => pat.post_call(Server.drafts.add(policy("Layoffs"))),
    )

    firm.admin.send(Server.people.withdraw(invitee))
  })
}

fn play_in_company(scene: fn()) {
  play(() => {
    _ = Company()
    scene()
  })
}

// List what a lower role may use after `except`, so that a route that's added later is refused too.
const only_for_admins = "/_calls/people/* /_calls/groups/* except /_calls/groups/list"

// This is called for each of two employees, on one server. Each has a department of their own.
fn set_up_users(name: Str) -> Customer {
  firm = Company()
  team = firm.admin.send(Server.groups.add(:department, "{name}'s team"))
  (user, leaver) =
    (firm.hire(name, team, firm.leeds), firm.hire("left-{name}", team, firm.leeds, :publisher))
  (signed_out, publisher) = (hired("old-{name}").client, hired("pub-{name}", :publisher).client)
  expect signed_out.post("/_calls/sign_out", "").status() == 204
  keep_records(firm, name, team)
  keep_board(firm, user, policy("For {name}", departments: [team]))
  Customer {
    people: [user.client],
    staff: [copy firm.admin, copy publisher],
    staff_only: [
      "/_calls/people/*", "/_calls/groups/*", "/_calls/archive/*", "/_calls/drafts/*",
      "/_calls/publishing/*", "/_calls/reminders/*", "/_calls/reports/*", "/reports/*",
    ],
    refused: [(signed_out, "/_calls/account/me"), (publisher, only_for_admins)],
    leavers: [(leaver.client, firm.admin.new_call(Server.people.set_has_left(leaver.id, true)))],
  }
}

// The two functions below send each of the staff's mutations a request that works, for the access
// test and the search to copy. They leave an invitee, a spare group and a draft to use those on.
fn keep_records(firm: Company, name: Str, team: Str) {
  admin = firm.admin
  (office, annex) = (add_location(firm, "{name}'s office"), add_location(firm, "{name}'s annex"))
  admin.send(Server.groups.remove(Seen.of(add_location(firm, "{name}'s shed"))))

  mistaken = admin.send(Server.people.invite(invitation("mistaken-{name}", team, office.id)))
  admin.send(Server.people.withdraw(mistaken))
  id = admin.send(Server.people.invite(invitation("new-{name}", team, annex.id)))
  admin.send(Server.people.invite_again(id))
  firm.transfer(Colleague { id, client: anonymous() }, team, office.id)
  _ = admin.send(Server.people.rename(id, Edit.of("new-{name}", "newer-{name}")))
  _ = admin.send(Server.people.set_role(id, Edit.of(Role.employee, Role.publisher)))
  for has_left in [true, false] { admin.send(Server.people.set_has_left(id, has_left)) }
}

fn add_location(firm: Company, name: Str) -> groups.Group {
  groups.Group { id: firm.admin.send(Server.groups.add(:location, name)), kind: :location, name }
}

fn keep_board(firm: Company, reader: Colleague, written: Content) {
  admin = firm.admin

  // The access test copies the first draft, and can't if that names a group.
  _ = admin.send(Server.drafts.add(policy(written.title)))
  change = Edit.of(written, Content { ..written, body: "Walk.", due: day("2028-03-01") })
  _ = admin.send(Server.drafts.update(admin.send(Server.drafts.add(written)), change))
  unwanted = drafts.Unpublished { id: admin.send(Server.drafts.add(written)), content: written }
  admin.send(Server.drafts.delete(Seen.of(unwanted)))

  id = firm.publish(written)
  reader.acknowledge(id, 1)
  _ = admin.send(Server.publishing.revise(id, change, :substantial, "The lot has closed."))
  _ = admin.send(Server.reminders.send(id))

  restored = firm.publish(written)
  for is_archived in [true, false] { firm.set_archived(restored, is_archived) }
}

test "no request breaks a rule or panics" (seed: request_search.Seed) with scenarios {
  set_time_limit(10m)
  request_search.run(play_in_company, seed, set_up_users)
}
