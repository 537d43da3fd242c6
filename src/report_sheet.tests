import calls { Edit }
import tasks
import test_tabs
import server/scenarios { TestClient, anonymous, kill, start, wait }
import ./account { signed_in }
import ./archive
import ./company { Colleague, Company, Depot, hired, invitation, policy, wait_until }
import ./content { Title }
import ./main { play }
import ./people { Invitation }
import ./roles { Role }

test "a publisher downloads a report, and nobody else can" with scenarios, test_tabs {
  play(() => {
    (firm, ann, bo) = (Company(), hired("ann"), hired("bo"))
    _ = firm.hire("cy", firm.warehouse, firm.york)
    id = firm.publish(policy("Parking"))
    bo.acknowledge(id, 1)
    firm.revise(id, :substantial, "Walk.")
    ann.acknowledge(id, 2)

    address = "/reports/{id}/people.csv"
    tab = firm.admin.open_tab("/publishing/{id}/report")
    tab.click("More")
    expect tab.attribute("Download as CSV", "href") == address
    lines = download(firm.admin, id).map(row => row.join(","))
    expect lines.size == 4
    expect lines.any(it => it.starts_with("ann,Sales,Leeds,Acknowledged,2,2027-03-01T09:"))
    expect lines.any(it => it.starts_with("bo,Sales,Leeds,Outstanding,1,2027-03-01T09:"))
    expect lines.any(it => it.starts_with("cy,Warehouse,York,Outstanding,,"))
    expect ann.client.get(address).status() == 403 and anonymous().get(address).status() == 401
  })
}

// Returns the cells of each row, beginning with the headings.
pub fn download(client: TestClient, id: Str) -> List<List<Text>> {
  reply = client.get("/reports/{id}/people.csv")
  text = reply.body.strip_prefix("\u{feff}") else panic("a sheet begins with a byte-order mark")
  csv.rows(text, ',')
}

const headings: List<Text> = [
  "Name", "Department", "Location", "Status", "Last version acknowledged", "When",
  "Announcement", "Current version", "Archived", "Due", "Email",
]

test "every row names its announcement and version, and says when it was archived" with scenarios {
  play(() => {
    (firm, ann, bo) = (Company(), hired("ann"), hired("bo"))
    id = firm.publish(policy("Conduct"))
    for reader in [ann, bo] { reader.acknowledge(id, 1) }
    firm.transfer(Colleague { id: firm.id_of("admin"), client: firm.admin }, firm.sales, firm.york)
    firm.rewrite(id, policy("Conduct, 2027"), kind: :minor)
    var rows = download(firm.admin, id)
    expect rows[0] == headings
    expect rows.size == 4 and rows[1..].all(row => row[6..10] == ["Conduct, 2027", "2", "", ""])

    wait(48h)
    firm.set_archived(id, true)
    at = firm.admin.send(Server.archive.list())[0].archived_at
    expect "{at}".starts_with("2027-03-03T09:")
    for i in 1..rows.size { rows[i][8] = "{at}" }
    expect download(firm.admin, id) == rows
  })
}

type Count = Int where 0 <= it <= 3

// Checks the columns from Announcement to Due through any retitling, and any archiving and
// restoring.
fn check_sheet(titles: [Title], archivings: [Bool]) {
  play(() => {
    firm = Company()
    _ = (hired("ann"), hired("bo"), firm.publish(policy("Another")))
    id = firm.publish(policy("Parking"))
    for title in titles {
      firm.rewrite(id, policy(title), kind: :minor, note: "Retitled")
    }

    for is_archived in archivings {
      wait(1m)
      firm.set_archived(id, is_archived)
    }

    archived = firm.admin.send(Server.archive.list()).map(it => "{it.archived_at}").join("")
    expect archived.is_empty() == (archivings.last() != true)
    expected: List<Text> = [titles.last() else "Parking", "{titles.size + 1}", archived, ""]
    rows = download(firm.admin, id)
    expect rows.size == 3
    for row in rows[1..] {
      expect row[6..10].map(cell => csv.unescape_formula(cell)) == expected
    }
  })
}

test "a sheet says what it's about, whatever has happened to the announcement" (
  titles: [Title; 3],
  archivings: [Bool; 3],
  revisions: Count,
  filings: Count,
) with scenarios {
  set_time_limit(2m)
  check_sheet(titles[..revisions], archivings[..filings])
}

test "a title isn't run as a formula, or read as a number" with scenarios {
  play(() => {
    (firm, _) = (Company(), hired("ann"))
    title = each("=1+1", "007")
    expect download(firm.admin, firm.publish(policy(title)))[1].get(6) == "'{title}"
  })
}

test "the Due column has each outstanding person's own date" with scenarios {
  play(() => {
    Depot { firm, ann, bo, id } = Depot()
    wait_until("03-10 09:00")
    firm.transfer(ann, firm.warehouse, firm.leeds)
    expect due_cells(firm, id) == ["ann 2027-03-24", "bo 2027-03-05"]
    bo.acknowledge(id, 1)
    expect due_cells(firm, id) == ["ann 2027-03-24", "bo "]
  })
}

fn due_cells(firm: Company, id: Str) -> List<Text> {
  download(firm.admin, id)[1..].map(row => "{row[0]} {row[9]}").sorted()
}

// ## Addresses

// Two people called Sam Lee work in Warehouse, and Ann in Sales, all in Leeds. `id` is that of
// "Forklift", which goes to Warehouse.
data Namesakes { firm: Company, sam: Colleague, slee: Colleague, ann: Colleague, id: Text }

fn Namesakes.new() -> Namesakes {
  firm = Company()
  sam = firm.hire("sam.lee", firm.warehouse, firm.leeds, full_name: "Sam Lee")
  slee = firm.hire("slee", firm.warehouse, firm.leeds, full_name: "Sam Lee")
  ann = hired("ann")
  id = firm.publish(policy("Forklift", departments: [firm.warehouse]))
  Namesakes { firm, sam, slee, ann, id }
}

fn invite_to_warehouse(firm: Company, name: Str, email: Str) -> Text {
  invited = Invitation { ..invitation(name, firm.warehouse, firm.leeds), email }
  firm.admin.send(Server.people.invite(invited))
}

// Returns each person's name, status, last version and address, from the administrator's sheet.
fn roll(firm: Company, id: Str) -> List<Text> {
  download(firm.admin, id)[1..].map(row => "{row[0]},{row[3]},{row[4]},{row[10]}").sorted()
}

const sams: List<Text> = [
  "Sam Lee,Outstanding,,sam.lee@example.com",
  "Sam Lee,Outstanding,,slee@example.com",
]

test "the last column tells namesakes apart by their addresses" with scenarios {
  play(() => {
    Namesakes { firm, id, .. } = Namesakes()
    expect download(firm.admin, id)[0] == headings and roll(firm, id) == sams
    expect firm.admin.get("/reports/{id}/people.csv")
      .header("content-disposition")
      .contains(`"acknowledgments.csv"`)
  })
}

test "the address says which namesake has acknowledged, even once it's archived" with scenarios {
  play(() => {
    Namesakes { firm, slee, id, .. } = Namesakes()
    slee.acknowledge(id, 1)
    expected: List<Text> = ["Sam Lee,Acknowledged,1,slee@example.com", sams[0]]
    expect roll(firm, id) == expected

    firm.set_archived(id, true)
    at = firm.admin.send(Server.archive.list())[0].archived_at
    expect download(firm.admin, id)[1..].map(row => row[8]) == ["{at}", "{at}"]
    expect roll(firm, id) == expected
  })
}

test "an address stays with its owner through a transfer, a renaming and a restart" with scenarios {
  play(() => {
    Namesakes { firm, sam, ann, id, .. } = Namesakes()
    firm.transfer(ann, firm.warehouse, firm.leeds)
    _ = firm.admin.send(Server.people.rename(ann.id, Edit.of("ann", "Sam Lee")))
    renamed: Text = "Sam Lee,Outstanding,,ann@example.com"
    expect roll(firm, id) == [renamed, sams[0], sams[1]]

    firm.admin.send(Server.people.set_has_left(sam.id, true))
    expect roll(firm, id) == [renamed, sams[1]]
    kill()
    start([])
    expect roll(firm, id) == [renamed, sams[1]]
  })
}

test "an invitee has the address that they were invited at, with its capitals" with scenarios {
  play(() => {
    Namesakes { firm, id, .. } = Namesakes()
    cy = invite_to_warehouse(firm, "Cy", "Cy.Park@Example.com")
    expect firm.admin.send(Server.people.profile(cy)).person.email == "Cy.Park@Example.com"
    expect roll(firm, id) == ["Cy,Outstanding,,Cy.Park@Example.com", sams[0], sams[1]]

    firm.admin.send(Server.people.withdraw(cy))
    _ = invite_to_warehouse(firm, "Cy", "cy@example.com")
    expect roll(firm, id) == ["Cy,Outstanding,,cy@example.com", sams[0], sams[1]]
  })
}

test "an address isn't run as a formula, and is otherwise left as it is" with scenarios {
  play(() => {
    Namesakes { firm, id, .. } = Namesakes()
    (email, cell) = each(
      ("+ops@example.com", "'+ops@example.com"),
      ("=1+1@example.com", "'=1+1@example.com"),
      ("-5@example.com", "'-5@example.com"),
      ("o'neil@example.com", "o'neil@example.com"),
      ("zoë@example.com", "zoë@example.com"),
      ("007+hr@example.com", "007+hr@example.com"),
    )

    _ = invite_to_warehouse(firm, "Di", email)
    expect roll(firm, id) == ["Di,Outstanding,,{cell}", sams[0], sams[1]]
  })
}

test "with nobody in the audience, a sheet is its eleven headings" with scenarios {
  play(() => {
    Namesakes { firm, sam, slee, id, .. } = Namesakes()
    for colleague in [sam, slee] { firm.transfer(colleague, firm.sales, firm.leeds) }
    expect download(firm.admin, id) == [headings]
  })
}

test "a publisher's sheet is the same but for the addresses, unless they're an administrator"
    with scenarios {
  play(() => {
    Namesakes { firm, slee, id, .. } = Namesakes()
    slee.acknowledge(id, 1)
    pat = firm.hire("pat", firm.warehouse, firm.york, :admin)
    var rows = download(firm.admin, id)
    expect rows.size == 4 and download(pat.client, id) == rows

    _ = firm.admin.send(Server.people.set_role(pat.id, Edit.of(Role.admin, Role.publisher)))
    for i in 1..rows.size { rows[i][10] = "" }
    expect download(signed_in("pat"), id) == rows
  })
}

test "a download during a withdrawal has the invitee with their address, or not at all"
    with scenarios {
  set_time_limit(2m)
  play(() => {
    Namesakes { firm, id, .. } = Namesakes()
    cy = invite_to_warehouse(firm, "Sam Lee", "cy@example.com")
    before = roll(firm, id)
    withdrawal = firm.admin.new_call(Server.people.withdraw(cy))
    seen = simulate(only: [], () => tasks.map_index(2, i => {
      if i == 0 { expect withdrawal.send().status() == 200 }
      roll(firm, id)
    }))

    expect seen[0] == sams and (seen[1] == before or seen[1] == sams)
  })
}
