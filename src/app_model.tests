// Compares the server's reports, boards and mail with a plain model, through any mix of events. The
// model keeps flags for each person and announcement, and notes which desks each version has
// reached.
import calls { Edit }
import time
import server/scenarios { TestClient, anonymous, checkpoint, kill, start, wait }
import ./account
import ./archive
import ./audience { Audience }
import ./board { Receipt }
import ./company { Colleague, Company, day, invitation, wait_until }
import ./content { Content }
import ./mail_helpers { daily_mails_to, mailed_code }
import ./main { play }
import ./people { Move }
import ./publishing
import ./reminders
import ./report_sheet
import ./reports { DepartmentTotal, Recipient, RecordLine, Report, Summary }
import ./reset
import ./tally { Tally }
import ./versions { Kind, Standing }

with scenarios

const headcount = 4

type Who = Int where 0 <= it < headcount
type Which = Int where 0 <= it < 2
type Lag = Int where 0 <= it < 3
type Days = Int where 1 <= it <= 4

data Desk { is_in_sales: Bool, is_in_leeds: Bool }

// The boxes that a publisher ticks.
data Aim { sales: Bool = false, warehouse: Bool = false, leeds: Bool = false, york: Bool = false }

type Event =
  | acknowledge(who: Who, which: Which, versions_behind: Lag)
  | acknowledge_both(who: Who)
  | transfer(who: Who, to: Desk)
  | set_has_left(who: Who, has_left: Bool)
  | accept_invitation(who: Who)
  | replace_invitation(who: Who, at: Desk)
  | revise(which: Which, is_substantial: Bool)
  | readdress(which: Which, aim: Aim)
  | revise_and_readdress(which: Which, is_substantial: Bool, aim: Aim)
  | set_archived(which: Which, is_archived: Bool)
  | set_dates(which: Which, due_in: Days?, newcomer_days: Days)
  | remind(which: Which)
  | pass(days: Days)
  | restart

// ## The model

// Days are numbered from March 1, which is 0.
fn date_of(number: Int) -> time.Date { day("2027-03-01").plus_days(number) else panic("too far") }

// `code` is in the mail to someone who is only invited. Their newest move comes first.
data Person {
  colleague: Colleague,
  desk: Desk,
  code: Text?,
  invited_on: Int,
  mailed_on: Int? = none,
  has_left: Bool = false,
  moves: List<Move> = [],
}

data Notice {
  id: Text,
  aim: Aim,
  version: Int = 1,
  minor_streak: Int = 0,
  is_archived: Bool = false,
  due: Int? = 1,
  newcomer_days: Int = 3,
  reminded_at_ms: Int? = none,
  entered_on: List<Int?> = List<Int?>.filled(headcount, none),
  is_news: List<Bool> = List.filled(headcount, true),
  is_done: List<Bool> = List.filled(headcount, false),
  receipts: List<List<Receipt>> = List.filled(headcount, List<Receipt>()),
  ever_reached: Set<(Int, Desk)> = Set(),  // by version
}

// The newest notice comes first.
type World { firm: Company, staff: List<Person> = [], notices: List<Notice> = [], today: Int = 0 }

fn Aim.takes_in(self, desk: Desk) -> Bool {
  (@sales == @warehouse or @sales == desk.is_in_sales)
    and (@leeds == @york or @leeds == desk.is_in_leeds)
}

fn Notice.aim_at(edit self, aim: Aim) {
  @aim = aim
  for is_in_sales in [true, false] {
    for is_in_leeds in [true, false] {
      desk = Desk { is_in_sales, is_in_leeds }
      if aim.takes_in(desk) { @ever_reached.add((@version, desk)) }
    }
  }
}

fn World.is_reached(self, notice: Notice, who: Int) -> Bool {
  not @staff[who].has_left and notice.aim.takes_in(@staff[who].desk)
}

fn World.is_asked(self, notice: Notice, who: Int) -> Bool {
  @is_reached(notice, who) and not notice.is_archived
}

fn World.owes(self, notice: Notice, who: Int) -> Bool {
  @is_asked(notice, who) and not notice.is_done[who]
}

fn Notice.own_day(self, who: Int) -> Int? {
  due = try @due
  if @entered_on[who] is some(entry) { max(due, entry + @newcomer_days) } else { due }
}

fn Notice.outstanding_date(self, who: Int) -> time.Date? {
  if @is_done[who] { none } else { @own_day(who).map(date_of) }
}

// In the order of their board.
fn World.owed_by(self, who: Int) -> List<Notice> {
  @notices.filter(it => @owes(it, who)).sorted_by(it => it.own_day(who) else Int.max_value())
}

fn World.is_to_be_mailed(self, who: Int) -> Bool {
  @staff[who].can_sign_in() and @owed_by(who).any(notice => {
    if notice.is_news[who] { return true }
    (some(own), some(last)) = (notice.own_day(who), @staff[who].mailed_on) else return false
    own == @today + 1 or own == @today - 1 or (own < @today and last <= @today - 7)
  })
}

fn World.readable(self, notice: Notice, who: Int) -> List<Int> {
  acknowledged = notice.receipts[who].map(it => it.version)
  newest = if @is_asked(notice, who) { notice.version } else { acknowledged.last() else 0 }
  List.filled_by(newest, i => i + 1).filter(version => {
    acknowledged.has(version) or notice.ever_reached.has((version, @staff[who].desk))
  })
}

fn World.ids_where(self, is_wanted: fn(Notice) -> Bool) -> List<Text> {
  @notices.filter(is_wanted).map(it => it.id)
}

fn Person.can_sign_in(self) -> Bool { @code is none and not @has_left }

fn Desk.department(self) -> Text {
  if @is_in_sales { "Sales" } else { "Warehouse" }
}

fn Desk.location(self) -> Text {
  if @is_in_leeds { "Leeds" } else { "York" }
}

fn everyone() -> List<Int> { List.filled_by(headcount, who => who) }

fn Notice.count(self, counted: [Int]) -> Tally {
  dates = counted.filter_map(who => @outstanding_date(who))
  Tally {
    acknowledged: counted.count(who => @is_done[who]),
    outstanding: counted.count(who => not @is_done[who]),
    due_on: Map.of(dates, date => (date, dates.count(it => it == date))),
  }
}

// ## Events, which happen on the server and in the model

// Events happen in the afternoons, and never take until midnight.
fn World.new(desks: [Desk], aims: [Aim]) -> World {
  wait_until("03-01 12:01")
  var world = World { firm: Company() }
  for who, desk in desks { world.staff.push(world.invite(who, desk)) }
  for who in 0..headcount - 1 { world.accept_invitation(who) }  // The last is only invited.
  for aim in aims {
    var notice = Notice { id: "", aim }
    notice.id = world.firm.publish(world.content(notice))
    notice.aim_at(aim)
    world.notices.insert(0, notice)
  }

  world
}

fn World.group_ids(self, desk: Desk) -> (Text, Text) {
  department = if desk.is_in_sales { @firm.sales } else { @firm.warehouse }
  (department, if desk.is_in_leeds { @firm.leeds } else { @firm.york })
}

fn World.audience(self, aim: Aim) -> Audience {
  var ticked = Audience {}
  if aim.sales { ticked.departments.push(@firm.sales) }
  if aim.warehouse { ticked.departments.push(@firm.warehouse) }
  if aim.leeds { ticked.locations.push(@firm.leeds) }
  if aim.york { ticked.locations.push(@firm.york) }
  ticked
}

fn World.content(self, notice: Notice) -> Content {
  Content {
    title: "Parking",
    body: "Take {notice.version}",
    audience: @audience(notice.aim),
    due: notice.due.map(date_of),
    newcomer_days: notice.newcomer_days,
  }
}

// Whoever is in an audience after an event, and wasn't before it, has entered it.
fn World.apply_and_note_entries(edit self, event: Event) {
  before = copy self
  @apply(event)
  for which, was in before.notices {
    for who in everyone() {
      is_same_person = before.staff[who].colleague.id == @staff[who].colleague.id
      if @is_reached(@notices[which], who)
          and not (is_same_person and before.is_reached(was, who)) {
        @notices[which].entered_on[who] = @today
        @notices[which].is_news[who] = true
      }
    }
  }
}

fn World.apply(edit self, event: Event) {
  match event {
    :acknowledge(who, which, lag) => @acknowledge(who, which, lag)
    :acknowledge_both(who) => for which in 0..2 { @acknowledge(who, which, 0) }
    :transfer(who, desk) => {
      (department, location) = @group_ids(desk)
      (colleague, sent_at) = (@staff[who].colleague, Clock.now())
      @firm.transfer(colleague, department, location)
      if desk != @staff[who].desk {
        @staff[who].moves.insert(0, @new_move(colleague.id, desk, sent_at))
      }

      @staff[who].desk = desk
    }
    :set_has_left(who, has_left) => {
      @firm.admin.send(Server.people.set_has_left(@staff[who].colleague.id, has_left))
      @staff[who].has_left = has_left
      if @staff[who].can_sign_in() { @sign_in(who) }
    }
    :accept_invitation(who) => @accept_invitation(who)
    :replace_invitation(who, desk) => {
      withdrawal = Server.people.withdraw(@staff[who].colleague.id)
      expect (@firm.admin.send(withdrawal) fails _) == (@staff[who].code is none)
      if @staff[who].code is not none { @staff[who] = @invite(who, desk) }
    }
    :revise(which, is_substantial) => @revise(which, is_substantial, @notices[which].aim)
    :revise_and_readdress(which, is_substantial, aim) => @revise(which, is_substantial, aim)
    :readdress(which, aim) => {
      was = @firm.admin.send(Server.publishing.current(@notices[which].id))
      @firm.rewrite(@notices[which].id, Content { ..was, audience: @audience(aim) })
      @notices[which].aim_at(aim)
    }
    :set_archived(which, is_archived) => {
      @firm.set_archived(@notices[which].id, is_archived)
      if @notices[which].is_archived and not is_archived { @notices[which].is_news.fill(true) }
      @notices[which].is_archived = is_archived
    }
    :set_dates(which, due_in, newcomer_days) => {
      changed = Notice {
        ..@notices[which],
        due: due_in.map(days => @today + days - 1),
        newcomer_days,
      }

      @firm.rewrite(changed.id, @content(changed))
      @notices[which] = changed
    }
    :pass(days) => @pass(days)
    :remind(which) => @remind(which)
    :restart => {
      kill()
      start([])
    }
  }
}

fn World.revise(edit self, which: Int, is_substantial: Bool, aim: Aim) {
  // A substantial revision can't keep a day that has passed.
  due = @notices[which].due.map(it => if is_substantial { max(it, @today) } else { it })
  written = @content(Notice { ..@notices[which], version: @notices[which].version + 1, aim, due })
  kind: Kind = if is_substantial { :substantial } else { :minor }
  edit notice = @notices[which]
  @firm.rewrite(notice.id, written, kind: kind, note: "The lot has moved.")
  notice.version += 1
  notice.due = due
  notice.aim_at(aim)
  notice.minor_streak = if is_substantial { 0 } else { notice.minor_streak + 1 }
  if is_substantial {
    notice.is_done.fill(false)
    notice.is_news.fill(true)
    notice.reminded_at_ms = none
  }
}

fn World.invite(self, who: Int, desk: Desk) -> Person {
  wait(11m)  // An address is sent at most one link every ten minutes.
  ((department, location), since) = (@group_ids(desk), checkpoint())
  sent_at = Clock.now()
  id = @firm.admin.send(Server.people.invite(invitation("person{who}", department, location)))
  colleague = Colleague { id, client: anonymous() }
  moves = [@new_move(id, desk, sent_at)]
  Person {
    colleague,
    desk,
    code: mailed_code("person{who}@example.com", since),
    invited_on: @today,
    moves,
  }
}

// Only the time comes from the server, and it has to be that of the call.
fn World.new_move(self, id: Str, desk: Desk, sent_at: Moment) -> Move {
  answered_at = Clock.now()
  at = @firm.admin.send(Server.people.profile(id)).moves[0].at
  expect sent_at.ms() <= at.ms() <= answered_at.ms()
  Move { department: desk.department(), location: desk.location(), at, recorded_by: "Admin" }
}

fn World.accept_invitation(edit self, who: Int) {
  if @staff[who].code is not none and not @staff[who].has_left and @staff[who].invited_on < @today {
    since = checkpoint()  // Their link may have expired.
    @firm.admin.send(Server.people.invite_again(@staff[who].colleague.id))
    @staff[who].code = mailed_code("person{who}@example.com", since)
  }

  code = @staff[who].code else return
  accepting = Server.reset.set_password(code, "a-password")
  expect (anonymous().send(accepting) fails _) == @staff[who].has_left
  if @staff[who].has_left { return }
  @staff[who].code = none
  @sign_in(who)
}

fn World.sign_in(edit self, who: Int) {
  @staff[who].colleague.client = account.signed_in("person{who}")
}

fn World.acknowledge(edit self, who: Int, which: Int, lag: Int) {
  is_asked = @staff[who].can_sign_in() and @is_asked(@notices[which], who)
  readable = @readable(@notices[which], who)
  edit notice = @notices[which]
  (colleague, version) = (@staff[who].colleague, notice.version - lag)
  is_accepted =
    is_asked and lag <= notice.minor_streak and (readable.has(version) or notice.is_done[who])
  sent_at = Clock.now()
  expect (colleague.acknowledge(notice.id, version) fails _) != is_accepted
  if not is_accepted or notice.is_done[who] { return }

  answered_at = Clock.now()
  shown = colleague.client.send(Server.board.reading(notice.id))
  at = shown.receipts.last()?.at else panic("no receipt")
  expect sent_at.ms() <= at.ms() <= answered_at.ms()
  notice.is_done[who] = true
  notice.receipts[who].push(Receipt { version, at })
}

fn World.pass(edit self, days: Int) {
  for _ in 0..days {
    @today += 1
    (since, date) = (checkpoint(), "{date_of(@today)}")
    for clock in ["11:59", "12:01"] { wait_until("{date[5..]} {clock}") }
    for who in everyone() {
      @expect_daily_mail(who, daily_mails_to("person{who}", since))
    }
  }

  // Their sessions may have expired.
  @firm.admin = account.signed_in("admin")
  for who in everyone().filter(it => @staff[it].can_sign_in()) { @sign_in(who) }
}

fn World.expect_daily_mail(edit self, who: Int, sent: [scenarios.OutgoingCall]) {
  expect sent.size == Int(@is_to_be_mailed(who))
  if sent.is_empty() { return }

  owed = @owed_by(who)
  paragraphs = owed.map(notice => {
    when = match notice.own_day(who) {
      some(own) => "{if own < @today { "Overdue, was due" } else { "Due" }} {date_of(own)}"
      none => "No due date"
    }

    "Parking\n{when}\nhttps://app.example/announcements/{notice.id}"
  })

  expect scenarios.last_as_reply(sent).body.lines().join("\n") == paragraphs.join("\n\n")
  expect sent[0].header("subject").starts_with("{owed.size} ")
  @staff[who].mailed_on = @today
  for edit notice in @notices {
    if owed.any(it => it.id == notice.id) { notice.is_news[who] = false }
  }
}

fn World.remind(edit self, which: Int) {
  // The model doesn't know the last round's very millisecond, so it keeps clear of the wait's end.
  ready_at = @notices[which].reminded_at_ms.map(it => it + 24h.ms()) else 0
  if (ready_at - checkpoint().at).abs() < 1000 { wait(2s) }
  (notice, since) = (copy @notices[which], checkpoint())
  owing = everyone().filter(who => @owes(notice, who) and @staff[who].code is none)
  reminded: List<Int> = if since.at < ready_at { [] } else { owing }
  if reminded.is_empty() {
    expect @firm.admin.send(Server.reminders.send(notice.id)) fails e and e.kind is :invalid
  } else {
    expect @firm.admin.send(Server.reminders.send(notice.id)) == reminded.size
    @notices[which].reminded_at_ms = since.at
  }

  wait(1m)
  for who in everyone() {
    expect since.outgoing_calls("MAIL person{who}@example.com").size == Int(reminded.has(who))
  }
}

// ## Comparing the two

fn World.report_on(self, notice: Notice) -> Report {
  @firm.admin.send(Server.reports.report(notice.id))
}

fn World.recipient(self, notice: Notice, who: Int) -> Recipient {
  (person, last) = (@staff[who], notice.receipts[who].last())
  unfinished: Standing = if last is none { :unacknowledged } else { :outdated }
  Recipient {
    id: person.colleague.id,
    name: "person{who}",
    department: person.desk.department(),
    location: person.desk.location(),
    standing: if notice.is_done[who] { :acknowledged } else { unfinished },
    due: notice.outstanding_date(who),
    version: last?.version,
    acknowledged_at: last?.at,
  }
}

fn World.compare_report(self, notice: Notice) -> Summary {
  (shown, reached) = (@report_on(notice), everyone().filter(who => @is_reached(notice, who)))
  expect shown.summary.total == notice.count(reached) and shown.summary.version == notice.version
  expect shown.people.sorted_by(it => it.name) == reached.map(who => @recipient(notice, who))
  expect @firm.admin.send(Server.reports.reach(@audience(notice.aim))) == reached.size

  departments = ["Sales", "Warehouse"].map(name => DepartmentTotal {
    name,
    total: notice.count(reached.filter(who => @staff[who].desk.department() == name)),
  })

  expect shown.departments == departments.filter(it => it.total != Tally {})
  @compare_sheet(notice, shown)
  shown.summary
}

// The sheet has the report's people, in the report's order.
fn World.compare_sheet(self, notice: Notice, shown: Report) {
  expected = shown.people.map(person => {
    who = @staff.find_where(it => it.colleague.id == person.id) else panic("a stranger")
    @sheet_row(notice, who, shown.summary.archived_at)
  })

  expect report_sheet.download(@firm.admin, notice.id)[1..] == expected
}

fn World.sheet_row(self, notice: Notice, who: Int, archived_at: Moment?) -> List<Text> {
  (desk, last) = (@staff[who].desk, notice.receipts[who].last())
  [
    "person{who}",
    desk.department(),
    desk.location(),
    if notice.is_done[who] { "Acknowledged" } else { "Outstanding" },
    last.map(it => "{it.version}") else "",
    last.map(it => "{it.at}") else "",
    "Parking",
    "{notice.version}",
    archived_at.map(it => "{it}") else "",
    notice.outstanding_date(who).map(it => "{it}") else "",
    "person{who}@example.com",
  ]
}

fn World.compare_profile(self, who: Int) {
  Person { colleague, desk, has_left, moves, .. } = @staff[who]
  shown = @firm.admin.send(Server.people.profile(colleague.id))
  expect shown.person.name == "person{who}" and shown.person.has_left == has_left
  expect shown.person.department == desk.department() and shown.person.location == desk.location()
  expect shown.moves == moves
}

fn World.compare_record(self, who: Int) {
  lines = @firm.admin.send(Server.reports.record_of(@staff[who].colleague.id))
  listed = @notices.filter(it => @is_asked(it, who) or not it.receipts[who].is_empty())
  expected = listed.map(notice => RecordLine {
    id: notice.id,
    title: "Parking",
    is_asked: @is_asked(notice, who),
    is_owed: @owes(notice, who),
    due: if @owes(notice, who) { notice.outstanding_date(who) } else { none },
    version: notice.receipts[who].last()?.version,
    acknowledged_at: notice.receipts[who].last()?.at,
  })

  expect lines == expected.filter(it => it.is_owed) + expected.filter(it => not it.is_owed)
}

fn World.compare_board(self, client: TestClient, who: Int) {
  shown = client.send(Server.board.mine())
  expect shown.owed.map(it => (it.id, it.duty?.due))
    == @owed_by(who).map(it => (it.id, it.outstanding_date(who)))
  expect shown.acknowledged.map(it => it.id)
    == @ids_where(it => @is_asked(it, who) and it.is_done[who])
  expect shown.past.map(it => it.id)
    == @ids_where(it => not @is_asked(it, who) and not it.receipts[who].is_empty())
  expect client.send(Server.board.owed_count()) == shown.owed.size

  cards = shown.owed + shown.acknowledged + shown.past
  for notice in @notices {
    (call, last) = (Server.board.reading(notice.id), notice.receipts[who].last())
    readable = @readable(notice, who)
    newest = readable.last() else {
      expect client.send(call) fails e and e.kind is :not_found
      continue
    }

    reading = client.send(call)
    expect (reading.earlier + [reading.current]).map(it => (it.number, it.body))
      == readable.map(version => (version, "Take {version}"))
    expect reading.receipts == notice.receipts[who]
    if @owes(notice, who) { expect reading.duty?.due == notice.outstanding_date(who) }
    card = cards.first_where(it => it.id == notice.id)
    expect card?.excerpt == "Take {newest}" and card?.acknowledged_at == last?.at
  }
}

fn World.compare(self) {
  var on_board = List<Summary>()
  for notice in @notices {
    summary = @compare_report(notice)
    if not notice.is_archived { on_board.push(summary) }
  }

  expect @firm.admin.send(Server.reports.overview()) == on_board
  expect @firm.admin.send(Server.archive.list()).map(it => it.id).sorted()
    == @ids_where(it => it.is_archived).sorted()

  for who, person in @staff {
    @compare_profile(who)
    @compare_record(who)
    if person.can_sign_in() {
      @compare_board(person.colleague.client, who)
    } else {
      expect person.colleague.owed() fails e and e.kind is :signed_out
    }
  }
}

fn follow(desks: [Desk], aims: [Aim], events: [Event]) {
  play(() => {
    var world = World(desks, aims)
    world.compare()
    for event in events {
      wait(1s)
      match event {
        :revise(which, _)
              | :readdress(which, _)
              | :revise_and_readdress(which, _, _)
              | :set_dates(which, _, _) if world.notices[which].is_archived => {
          expect world.apply(event) fails e and e.message.contains("archived")
        }
        else => world.apply_and_note_entries(event)
      }

      world.compare()
    }
  })
}

test "reports and boards match the model after every event" (
  desks: [Desk; 4],
  aims: [Aim; 2],
  events: [Event; 32],
) {
  set_time_limit(5m)
  follow(desks, aims, events)
}

type CoreEvent =
  | acknowledge(who: Who, versions_behind: Lag)
  | transfer(who: Who, to: Desk)
  | set_has_left(who: Who, has_left: Bool)
  | revise(is_substantial: Bool)

fn CoreEvent.event(self) -> Event {
  match self {
    :acknowledge(who, lag) => :acknowledge(who, 0, lag)
    :transfer(who, desk) => :transfer(who, desk)
    :set_has_left(who, has_left) => :set_has_left(who, has_left)
    :revise(is_substantial) => :revise(0, is_substantial)
  }
}

// With fewer kinds of event, far more acknowledgments arrive after a run of revisions.
test "they also match when all the events are about one announcement" (events: [CoreEvent; 20]) {
  set_time_limit(5m)
  in_leeds = Desk { is_in_sales: true, is_in_leeds: true }
  follow(List.filled(headcount, in_leeds), [Aim { leeds: true }], events.map(it => it.event()))
}

// A change to an announcement, and then a transfer and an acknowledgment.
data Turn { aim: Aim, is_substantial: Bool?, who: Who, to: Desk, versions_behind: Lag }

fn Turn.events(self) -> List<Event> {
  change: Event = match @is_substantial {
    some(is_substantial) => :revise_and_readdress(0, is_substantial, @aim)
    none => :readdress(0, @aim)
  }

  [change, :transfer(@who, @to), :acknowledge(@who, 0, @versions_behind)]
}

test "they also match when an audience keeps changing" (
  desks: [Desk; 4],
  aim: Aim,
  turns: [Turn; 6],
) {
  set_time_limit(5m)
  follow(desks, [aim], turns.flat_map(it => it.events()) + [Event.set_archived(0, true)])
}

// Something that happens, and the days that then go by.
data Spell { event: Event, days: Days }

test "they also match, as do the daily mails, when days go by between events" (
  desks: [Desk; 4],
  aims: [Aim; 2],
  spells: [Spell; 8],
) {
  set_time_limit(5m)
  follow(desks, aims, spells.flat_map(it => List.filled(1, it.event) + [Event.pass(it.days)]))
}
