import server/access_test { Customer }
import server/scenarios { anonymous }
import server/two_worlds
import ./account { signed_in }
import ./main { play }
import ./company { Company, hired, invitation }
import ./people

// This fails if an employee can see or change what's another's, or use what's only for publishers
// or administrators. It finds each export by itself.
test "each route keeps users apart" with scenarios {
  set_time_limit(5m)
  access_test.run(play_in_company, set_up_users, [:shared("/_calls/reset/*")])
}

// This plays a scene twice, changing only a secret, and fails if any route then sends an outsider
// something different.
test "only an administrator can tell what someone's email address is" with scenarios {
  set_time_limit(5m)
  two_worlds.run(play, worlds => {
    (firm, pat) = (Company(), hired("pat", :publisher))
    ann = invitation("ann", firm.sales, firm.leeds)
    _ = worlds.secretly_either(
      owner: firm.admin,
      outsiders: [pat.client, anonymous()],
      () => firm.admin.post_call(Server.people.invite(ann)),
      () => firm.admin.post_call(Server.people.invite(people.Invitation {
        ..ann,
        email: "amy@example.com",
      })),
    )
  })
}

// List what a lower role may use after `except`, so that a route that's added later is refused too.
fn play_in_company(scene: fn()) {
  play(() => {
    _ = Company()
    scene()
  })
}

const only_for_admins = "/_calls/people/* /_calls/groups/* except /_calls/groups/list"

// This is called for each of two users, on one server. If the test can't make an export work, it
// prints a line to add here, and a release waits for that.
fn set_up_users(name: Str) -> Customer {
  (user, signed_out, admin) = (hired(name).client, hired("old-{name}").client, signed_in("admin"))
  expect signed_out.post("/_calls/sign_out", "").status() == 204
  (publisher, leaver) =
    (hired("publisher-{name}", :publisher).client, hired("left-{name}", :publisher))
  Customer {
    people: [user],
    staff: [copy admin, copy publisher],  // They may see every user's data.
    staff_only: ["/_calls/people/*", "/_calls/groups/*"],
    refused: [(signed_out, "/_calls/account/me"), (publisher, only_for_admins)],
    leavers: [(leaver.client, admin.new_call(Server.people.set_has_left(leaver.id, true)))],
  }
}
