import test_tabs
import server/scenarios { anonymous, wait }
import ./archive
import ./company { Colleague, Company, Depot, hired, policy, wait_until }
import ./content { Title }
import ./main { play }

test "a publisher downloads a report, and nobody else can" with scenarios, test_tabs {
  play(() => {
    (firm, ann, bo) = (Company(), hired("ann"), hired("bo"))
    _ = firm.hire("cy", firm.warehouse, firm.york)
    id = firm.publish(policy("Parking"))
    bo.acknowledge(id, 1)
    firm.revise(id, :substantial, "Walk.")
    ann.acknowledge(id, 2)

    address = "/reports/{id}/people.csv"
    tab = firm.admin.open_tab("/publishing/{id}/report")
    tab.click("More")
    expect tab.attribute("Download as CSV", "href") == address
    reply = firm.admin.get(address)
    expect reply.body.lines().size == 4
    expect reply.contains("ann,Sales,Leeds,Acknowledged,2,2027-03-01T09:")
    expect reply.contains("bo,Sales,Leeds,Outstanding,1,2027-03-01T09:")
    expect reply.contains("cy,Warehouse,York,Outstanding,,")
    expect ann.client.get(address).status() == 403 and anonymous().get(address).status() == 401
  })
}

fn download(firm: Company, id: Str) -> Text {
  reply = firm.admin.get("/reports/{id}/people.csv")
  reply.body.strip_prefix("\u{feff}") else panic("a sheet begins with a byte-order mark")
}

test "every row names its announcement and version, and says when it was archived" with scenarios {
  play(() => {
    (firm, ann, bo) = (Company(), hired("ann"), hired("bo"))
    id = firm.publish(policy("Conduct"))
    for reader in [ann, bo] { reader.acknowledge(id, 1) }
    firm.transfer(Colleague { id: firm.id_of("admin"), client: firm.admin }, firm.sales, firm.york)
    firm.rewrite(id, policy("Conduct, 2027"), kind: :minor)
    lines = download(firm, id).lines()
    expect lines[0]
      == "Name,Department,Location,Status,Last version acknowledged,When,Announcement,Current version,Archived,Due"
    expect lines.size == 4 and lines[1..].all(line => line.ends_with(`,"Conduct, 2027",2,,`))

    wait(48h)
    firm.set_archived(id, true)
    at = firm.admin.send(Server.archive.list())[0].archived_at
    expect "{at}".starts_with("2027-03-03T09:")
    archived = lines[1..].map(it => it.replace(`2027",2,,`, `2027",2,` + "{at},"))
    expect download(firm, id).lines()[1..].join("\n") == archived.join("\n")
  })
}

type Count = Int where 0 <= it <= 3

// Checks the last four columns through any retitling, and any archiving and restoring.
fn check_sheet(titles: [Title], archivings: [Bool]) {
  play(() => {
    firm = Company()
    _ = (hired("ann"), hired("bo"), firm.publish(policy("Another")))
    id = firm.publish(policy("Parking"))
    for title in titles {
      firm.rewrite(id, policy(title), kind: :minor, note: "Retitled")
    }

    for is_archived in archivings {
      wait(1m)
      firm.set_archived(id, is_archived)
    }

    archived = firm.admin.send(Server.archive.list()).map(it => "{it.archived_at}").join("")
    expect archived.is_empty() == (archivings.last() != true)
    expected: List<Text> = [titles.last() else "Parking", "{titles.size + 1}", archived, ""]
    rows = csv.rows(download(firm, id), ',')
    expect rows.size == 3
    for row in rows[1..] {
      expect row[6..].map(cell => csv.unescape_formula(cell)) == expected
    }
  })
}

test "a sheet says what it's about, whatever has happened to the announcement" (
  titles: [Title; 3],
  archivings: [Bool; 3],
  revisions: Count,
  filings: Count,
) with scenarios {
  set_time_limit(2m)
  check_sheet(titles[..revisions], archivings[..filings])
}

test "a title isn't run as a formula, or read as a number" with scenarios {
  play(() => {
    (firm, _) = (Company(), hired("ann"))
    title = each("=1+1", "007")
    expect csv.rows(download(firm, firm.publish(policy(title))), ',')[1].get(6) == "'{title}"
  })
}

test "the last column has each outstanding person's own date" with scenarios {
  play(() => {
    Depot { firm, ann, bo, id } = Depot()
    wait_until("03-10 09:00")
    firm.transfer(ann, firm.warehouse, firm.leeds)
    expect due_cells(firm, id) == ["ann 2027-03-24", "bo 2027-03-05"]
    bo.acknowledge(id, 1)
    expect due_cells(firm, id) == ["ann 2027-03-24", "bo "]
  })
}

fn due_cells(firm: Company, id: Str) -> List<Text> {
  csv.rows(download(firm, id), ',')[1..].map(row => "{row[0]} {row[9]}").sorted()
}
