// Opens data that was saved before there were own dates, in a scene on the build of commit 23755b3.
// It has the `Depot`, a draft, and Ann's transfer to Warehouse on March 10.
import server/scenarios { checkpoint, kill, start }
import ./company { Company, day, invitation, live_through, wait_until }
import ./drafts
import ./mail_helpers { listings, times_mailed }
import ./main { play }
import ./people
import ./reports

const saved = embed "../test/helpers/before_own_dates/"

// The rest of the log was zeros, which the copy leaves out.
const log_bytes = 77_824

fn put_back_old_data() {
  scenarios.main_host()
    .edit_disk(disk => disk.files.retain((path, _) => not path.starts_with("data/")))
  for (name, bytes) in saved {
    padding = if name == "state.1" { log_bytes - bytes.size } else { 0 }
    scenarios.write_file("data/{name}", concat([bytes, List.filled(padding, u8(0))]))
  }
}

test "older data has 14 days, nobody in it is a newcomer, and nobody has been mailed"
    with scenarios {
  play(() => {
    kill()
    put_back_old_data()
    wait_until("03-11 09:00")
    start([])

    (firm, since) = (Company(), checkpoint())
    [forklift] = firm.admin.send(Server.reports.overview()) else panic("one was published")
    expect firm.current(forklift.id).newcomer_days == 14
    expect firm.admin.send(Server.drafts.mine()).map(it => it.draft.content.newcomer_days) == [14]
    expect forklift.total.due_on.size == 1 and forklift.total.due_on.get(day("2027-03-05")) == 2

    cy = firm.admin.send(Server.people.invite(invitation("cy", firm.warehouse, firm.leeds)))
    expect firm.due_for(cy, forklift.id) == "2027-03-25"
    live_through(11, 12)
    for name in ["ann", "bo"] {
      expect times_mailed(name, since) == ["03-11 12:00"]
      expect listings(name, since) == ["Forklift: Overdue, was due 2027-03-05"]
    }
  })
}
