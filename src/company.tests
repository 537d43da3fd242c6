// A small company for the scenes to play in.
import calls { Edit, Seen }
import test_tabs { BrowserTab }
import time
import server/scenarios { TestClient, anonymous, checkpoint, wait }
import ./account { signed_in }
import ./archive { Filing }
import ./audience { Audience, Placement }
import ./board
import ./content { Content }
import ./drafts { Unpublished }
import ./groups
import ./mail_helpers { mailed_code }
import ./people { Invitation }
import ./publishing
import ./reports
import ./reset
import ./roles { Role }
import ./versions { Kind }

// The texts are the ids of two departments and two locations.
pub data Company { admin: TestClient, sales: Text, warehouse: Text, leeds: Text, york: Text }

pub data Colleague { id: Text, client: TestClient }

pub fn Company.new() -> Company {
  admin = signed_in("admin")
  Company {
    warehouse: group_id(admin, :department, "Warehouse"),
    sales: group_id(admin, :department, "Sales"),
    leeds: group_id(admin, :location, "Leeds"),
    york: group_id(admin, :location, "York"),
    admin,
  }
}

fn group_id(admin: TestClient, kind: groups.GroupKind, name: Str) -> Text {
  listed = admin.send(Server.groups.list())
  listed.first_where(group => group.name == name)?.id else admin.send(Server.groups.add(kind, name))
}

pub fn invitation(name: Str, department: Str, location: Str, role: Role = :employee) -> Invitation {
  Invitation { name, email: "{name}@example.com", role, department, location }
}

// Invites someone, has them accept, and signs them in. `name` begins their address, and is also
// their name unless they have a `full_name`.
pub fn Company.hire(
  self,
  name: Str,
  department: Str,
  location: Str,
  role: Role = :employee,
  full_name: Str? = none,
) -> Colleague {
  since = checkpoint()
  invited = Invitation { ..invitation(name, department, location, role), name: full_name else name }
  id = @admin.send(Server.people.invite(invited))
  anonymous().send(Server.reset.set_password(mailed_code(invited.email, since), "a-password"))
  Colleague { id, client: signed_in(name) }
}

// For a scene in which it doesn't matter where they work.
pub fn hired(name: Str, role: Role = :employee) -> Colleague {
  company = Company()
  company.hire(name, company.sales, company.leeds, role)
}

pub fn Company.id_of(self, name: Str) -> Text {
  everyone = @admin.send(Server.people.list())
  copy (everyone.first_where(it => it.email == "{name}@example.com") else panic("not listed")).id
}

pub fn Company.transfer(self, colleague: Colleague, department: Str, location: Str) {
  was = @admin.send(Server.people.profile(colleague.id)).person.placement
  change = Edit.of(was, some(Placement { department, location }))
  _ = @admin.send(Server.people.transfer(colleague.id, change))
}

pub fn Colleague.open_tab(self, address: Str) -> BrowserTab { @client.open_tab(address) }

pub fn day(text: Str) -> time.Date { time.Date.parse(text) else panic("not a date") }

// Lets time pass until a moment in 2027, such as "03-10 09:00".
pub fn wait_until(when: Str) {
  moment = time.parse("2027-{when.replace(" ", "T")}:00Z") else panic("not a time")
  wait(Duration.from_ms(moment.ms() - checkpoint().at))
}

// A long wait moves the clock in jumps, so this stops just short of each noon in March on the way.
pub fn live_through(first_day: Int, last_day: Int) {
  for day in first_day..=last_day {
    wait_until("03-{day.zero_pad(2)} 11:59")
    wait_until("03-{day.zero_pad(2)} 12:01")
  }
}

pub fn policy(title: Str, departments: List<Text> = [], locations: List<Text> = []) -> Content {
  Content { title, body: "Park in the north lot.", audience: Audience { departments, locations } }
}

pub fn Company.publish(self, written: Content) -> Text {
  id = @admin.send(Server.drafts.add(written))
  @admin.send(Server.drafts.publish(Seen.of(Unpublished { id, content: written })))
}

pub fn Company.revise(self, id: Str, kind: Kind, body: Str) {
  was = @admin.send(Server.publishing.current(id))
  change = Edit.of(was, Content { ..was, body })
  _ = @admin.send(Server.publishing.revise(id, change, kind, "The lot has moved."))
}

// Sends the revision form with all of its fields.
pub fn Company.rewrite(self, id: Str, written: Content, kind: Kind? = none, note: Str = "") {
  change = Edit.of(@admin.send(Server.publishing.current(id)), written)
  _ = @admin.send(Server.publishing.revise(id, change, kind, note))
}

pub fn Company.set_archived(self, id: Str, is_archived: Bool) {
  summary = @admin.send(Server.reports.report(id)).summary
  filing = Filing { id, version: summary.version, archived_at: summary.archived_at }
  @admin.send(Server.archive.set_archived(Seen.of(filing), is_archived))
}

// Ann works in Sales and Bo in Warehouse, both in Leeds. `id` is that of "Forklift", which goes to
// Warehouse on March 1 and is due on March 5.
pub data Depot { firm: Company, ann: Colleague, bo: Colleague, id: Text }

pub fn Depot.new() -> Depot {
  firm = Company()
  (ann, bo) = (hired("ann"), firm.hire("bo", firm.warehouse, firm.leeds))
  written = Content { ..policy("Forklift", departments: [firm.warehouse]), due: day("2027-03-05") }
  Depot { id: firm.publish(written), firm, ann, bo }
}

pub fn Company.current(self, id: Str) -> Content { @admin.send(Server.publishing.current(id)) }

// Returns the date that their record gives for something that they owe, or "none".
pub fn Company.due_for(self, employee_id: Str, id: Str) -> Text {
  lines = @admin.send(Server.reports.record_of(employee_id))
  line = lines.first_where(it => it.id == id and it.is_owed) else panic("not owed")
  line.due.map(it => "{it}") else "none"
}

pub fn Colleague.acknowledge(self, id: Str, version: Int) {
  @client.send(Server.board.acknowledge(id, version))
}

// Returns the titles of what they owe.
pub fn Colleague.owed(self) -> List<Text> {
  @client.send(Server.board.mine()).owed.map(notice => notice.title)
}

// Returns the numbers of the versions that they're sent.
pub fn Colleague.versions_of(self, id: Str) -> List<Int> {
  reading = @client.send(Server.board.reading(id))
  reading.earlier.map(it => it.number) + [reading.current.number]
}
