// These tests break each rule in `State.rules` on purpose. The mutations never do, so nothing else
// would notice if a rule were weakened or removed.

fn sample_state() -> State {
  var sample = State {}
  sample.groups.insert("sales", Group { kind: :department, name: "Sales" })
  sample.groups.insert("leeds", Group { kind: :location, name: "Leeds" })
  sample.groups.insert("york", Group { kind: :location, name: "York" })
  sample.employees.insert("ann", in_sales_at("leeds"))
  sample.groups.insert("hull", Group { kind: :location, name: "Hull" })
  sample.announcements.insert("parking", parking([:substantial, :substantial, :minor]))
  for number in 1..=3 {
    sample.wordings.insert(("parking", number), worded("North lot"))
  }

  sample.employees.insert("bo", in_sales_at("leeds"))
  sample.employees.insert("cy", Employee { ..in_sales_at("leeds"), has_left: true })
  sample.acknowledgments.insert(("parking", "ann"), of_versions([1]))
  sample
}

fn of_versions(numbers: [Int]) -> List<Acknowledgment> {
  numbers.map(version => Acknowledgment { version, at: Moment.epoch() })
}

fn parking(kinds: [versions.Kind]) -> Announcement {
  Announcement {
    audience: Audience { locations: ["leeds", "hull"] },
    due: none,
    versions: kinds.map(kind => Version { kind, author_id: "pat", at: Moment.epoch() }),
  }
}

fn worded(body: Str) -> Private<Wording> { Private("parking", Wording { title: "Parking", body }) }

fn in_sales_at(location: Str) -> Employee {
  Employee { name: "Someone", placement: Placement { department: "sales", location } }
}

// Returns whether the rules let this user make this edit to the sample.
fn is_allowed(user_id: Str, role: Role, make_edit: fn(edit State)) -> Bool {
  is_allowed_on(sample_state(), user_id, role, make_edit)
}

fn is_allowed_on(before: State, user_id: Str, role: Role, make_edit: fn(edit State)) -> Bool {
  var after = copy before, tx = saved_state.fake_tx(user_id, Moment.epoch(), role.rank())
  make_edit(edit after)
  saved_state.run_rules(before, after, edit tx)
  tx.broken_rule is none
}

test "only an administrator changes the departments and locations" {
  role = each(Role.employee, Role.publisher, Role.admin)
  expect is_allowed("ann", role, db => db.groups.remove("york")) == (role == :admin)
}

test "only an administrator changes people's records, even their own" {
  role = each(Role.employee, Role.publisher, Role.admin)
  id = each("ann", "newcomer")
  record = each(in_sales_at("york"), Employee { name: "Unplaced" })
  expect is_allowed("ann", role, db => db.employees.put(id, record)) == (role == :admin)
}

test "only an administrator logs a transfer" {
  role = each(Role.employee, Role.publisher, Role.admin)
  move = Transfer { department: "Sales", location: "York", at: Moment.epoch(), admin_id: "ann" }
  expect is_allowed("ann", role, db => db.transfers.put(("ann", "1"), move)) == (role == :admin)
}

test "a record is only removed with its account" {
  var before = State {}, tx = saved_state.fake_tx("ada", Moment.epoch(), Role.admin.rank())
  id = members.add_account(edit tx, "ann@example.com", members.no_password(), database).id
  for key in [id, "withdrawn"] { before.employees.insert(key, Employee { name: "Someone" }) }
  has_account = each(true, false)
  var after = copy before
  after.employees.remove(if has_account { id } else { "withdrawn" })
  saved_state.run_rules(before, after, edit tx)
  expect (tx.broken_rule is none) == not has_account
}

test "a move never changes, and only goes with its record" {
  var before = sample_state()
  move = Transfer { department: "Sales", location: "Leeds", at: Moment.epoch(), admin_id: "ada" }
  before.transfers.insert(("bo", "1"), move)
  altered = each(Transfer { ..move, location: "York" }, Transfer { ..move, admin_id: "ann" })
  expect not is_allowed_on(before, "ada", :admin, db => db.transfers.put(("bo", "1"), altered))
  expect not is_allowed_on(before, "ada", :admin, db => db.transfers.remove(("bo", "1")))

  withdrawn = each("bo", "cy")
  is_accepted = is_allowed_on(before, "ada", :admin, db => {
    db.employees.remove(withdrawn)
    db.transfers.remove(("bo", "1"))
  })

  expect is_accepted == (withdrawn == "bo")
}

test "people are placed in groups that exist, and those aren't removed" {
  misplaced = in_sales_at(each("mars", "sales"))
  expect not is_allowed("ann", :admin, db => db.employees.put("ann", misplaced))
  expect not is_allowed("ann", :admin, db => db.groups.remove(each("sales", "leeds")))
}

test "a group keeps its kind" {
  kind = each(GroupKind.department, GroupKind.location)
  renamed = Group { kind, name: "Retail" }
  expect is_allowed("ann", :admin, db => db.groups.put("sales", renamed)) == (kind == :department)
}

test "audiences name groups that exist, and those aren't removed" {
  astray = Announcement { ..parking([:substantial]), audience: Audience { locations: ["mars"] } }
  expect not is_allowed("pat", :admin, db => db.announcements.put("new", astray))
  expect not is_allowed("pat", :admin, db => db.groups.remove("hull"))
}

test "only a publisher changes announcements" {
  role = each(Role.employee, Role.publisher, Role.admin)
  may_publish = role != :employee
  expect is_allowed("ann", role, db => db.announcements.put("new", parking([:substantial])))
    == may_publish
  expect is_allowed("ann", role, db => db.wordings.put(("parking", 4), worded("Anywhere")))
    == may_publish
  former = FormerAudiences { audiences: [parking([:substantial]).audience] }
  expect is_allowed("ann", role, db => db.former_audiences.put(("parking", 3), former))
    == may_publish
}

test "a published version never changes" {
  relabeled = parking([:substantial, :minor, :minor])
  expect not is_allowed("pat", :admin, db => db.announcements.put("parking", relabeled))
  expect not may_become(parking([:substantial, :minor]), parking([:substantial]))
  expect not is_allowed("pat", :admin, db => db.announcements.remove("parking"))
  expect not is_allowed("pat", :admin, db => db.wordings.put(("parking", 3), worded("Anywhere")))
}

fn may_become(was: Announcement, now: Announcement) -> Bool {
  var before = sample_state()
  before.announcements.put("parking", was)
  is_allowed_on(before, "pat", :publisher, db => {
    db.announcements.put("parking", now)
    db.former_audiences.put(("parking", was.versions.size), FormerAudiences {
      audiences: [was.audience],
    })
  })
}

test "a version only gains an audience that it had, and never loses one" {
  var before = sample_state()
  (had, in_york) = (parking([:substantial]).audience, Audience { locations: ["york"] })
  before.former_audiences.put(("parking", 3), FormerAudiences { audiences: [in_york] })
  (number, audiences, is_true) = each<(Int, List<Audience>, Bool)>(
    (3, [in_york, had], true),
    (3, [in_york, Audience {}], false),
    (3, [had], false),
    (2, [had], false),
    (4, [had], false),
  )

  expect is_allowed_on(before, "pat", :publisher, db => {
    db.former_audiences.put(("parking", number), FormerAudiences { audiences })
  }) == is_true

  expect not is_allowed_on(before, "pat", :admin, db => db.former_audiences.remove(("parking", 3)))
}

test "a version's audience is remembered when it's changed, or a new version follows" {
  was = parking([:substantial, :substantial, :minor])
  now = each(Announcement { ..was, audience: Audience {} }, parking([
    :substantial, :substantial, :minor, :minor,
  ]))

  expect may_become(was, now)
  expect not is_allowed("pat", :publisher, db => db.announcements.put("parking", now))
}

test "only entering an audience is an entry, and it's dated now" {
  var before = sample_state()
  before.employees.put("di", in_sales_at("york"))
  (who, offset) = (each("di", "bo", "cy"), each(-1s, 0s, 1s))
  is_accepted = is_allowed_on(before, "ada", :admin, db => {
    db.employees.put("di", in_sales_at("leeds"))
    db.employees.put("bo", in_sales_at("hull"))
    db.entered_at.put(("di", "parking"), Moment.epoch())
    db.entered_at.put((who, "parking"), Moment.epoch() + offset)
  })

  expect is_accepted == (who == "di" and offset == 0s)
}

test "being there at publishing isn't an entry, and an entry only goes with its record" {
  expect not is_allowed("pat", :publisher, db => {
    db.announcements.put("new", parking([:substantial]))
    db.entered_at.put(("bo", "new"), Moment.epoch())
  })

  var before = sample_state()
  before.entered_at.put(("bo", "parking"), Moment.epoch())
  withdrawn = each("bo", "cy")
  is_accepted = is_allowed_on(before, "ada", :admin, db => {
    db.employees.remove(withdrawn)
    db.entered_at.remove(("bo", "parking"))
  })

  expect is_accepted == (withdrawn == "bo")
}

test "every entry is noted, whether the person or the audience changes" {
  var before = sample_state()
  before.employees.put("di", in_sales_at("york"))
  (who, has_row) = (each("cy", "di", "invitee"), each(true, false))
  was = parking([:substantial, :substantial, :minor])
  is_accepted = is_allowed_on(before, "ada", :admin, db => {
    if who == "di" {
      db.announcements.put("parking", Announcement { ..was, audience: Audience {} })
      db.former_audiences.put(("parking", 3), FormerAudiences { audiences: [was.audience] })
    } else {
      db.employees.put(who, in_sales_at("leeds"))
    }

    if has_row { db.entered_at.put((who, "parking"), Moment.epoch()) }
  })

  expect is_accepted == has_row
}

test "a new version is dated now" {
  (was, offset) = (parking([:substantial]), each(-1s, 0s, 1s))
  added = Version { kind: :minor, author_id: "pat", at: Moment.epoch() + offset }
  revised = Announcement { ..was, versions: was.versions + [added] }
  expect may_become(was, revised) == (offset == 0s)
  expect is_allowed("pat", :publisher, db => db.announcements.put("new", revised)) == (offset == 0s)
}

test "an audience names each group once" {
  was = parking([:substantial])
  once = Audience { departments: ["sales"], locations: ["york", "leeds"] }
  repeated = each(
    Audience { ..once, departments: ["sales", "sales"] },
    Audience { ..once, locations: ["york", "leeds", "york"] },
  )
  padded = Announcement { ..was, audience: repeated }
  expect may_become(was, Announcement { ..was, audience: once })
  expect not may_become(was, padded)

  // One that another build saved can still be taken off the board.
  expect may_become(padded, Announcement { ..padded, archived_at: Moment.epoch() })
}

test "an archived announcement is only restored" {
  archived = Announcement { ..parking([:substantial]), archived_at: Moment.epoch() }
  revised = parking([:substantial, :minor])
  expect may_become(archived, Announcement {
    ..parking([:substantial]),
    restored_at: Moment.epoch(),
  })

  expect not may_become(archived, Announcement { ..archived, versions: revised.versions })
  expect not may_become(archived, Announcement { ..archived, audience: Audience {} })
}

test "each restoring is noted, and nothing else as one" {
  was = parking([:substantial])
  archived = Announcement { ..was, archived_at: Moment.epoch() }
  expect not may_become(archived, Announcement {
    ..was,
    restored_at: each(none, some(Moment.epoch() - 1s)),
  })

  expect not may_become(was, Announcement { ..was, restored_at: Moment.epoch() })
}

test "someone's last daily mail is remembered" {
  var before = sample_state()
  before.daily_mails.put("bo", DailyMail { day: time.date(Moment.epoch()), listed: Map() })
  expect not is_allowed_on(before, "ada", :admin, db => db.daily_mails.remove("bo"))
}

fn reminded(at: Moment?) -> Announcement {
  published = Version { kind: :substantial, author_id: "pat", at: Moment.epoch() - 48h }
  Announcement { ..parking([:substantial]), versions: [published], reminded_at: at }
}

test "rounds of reminders are 24 hours apart, and each is dated now" {
  now = Moment.epoch()
  expect may_become(reminded(now - 24h), reminded(now))
  expect may_become(reminded(none), reminded(now))
  expect not may_become(reminded(now - 24h + 1ms), reminded(now))
  expect not may_become(reminded(now - 24h), reminded(none))
  expect not may_become(reminded(now), reminded(now + 24h))
  expect not may_become(reminded(none), reminded(now - 24h))
}

test "only a substantial revision since the last round ends that wait" {
  now = Moment.epoch()
  (kind, at) = (each(versions.Kind.minor, versions.Kind.substantial), now - each(3h, 2h, 1h))
  first = Version { kind: :substantial, author_id: "pat", at: now - 4h }
  was = Announcement { ..reminded(now - 2h), versions: [first, Version { ..first, kind, at }] }
  expect may_become(was, Announcement { ..was, reminded_at: now })
    == (kind == :substantial and at == now - 1h)
}

fn may_record(user_id: Str, employee_id: Str, numbers: [Int]) -> Bool {
  given = of_versions(numbers)
  is_allowed(user_id, :admin, db => db.acknowledgments.put(("parking", employee_id), given))
}

test "people acknowledge only for themselves, when asked" {
  expect may_record("bo", "bo", [3])
  expect not may_record("ann", "bo", [3])
  expect not may_record("cy", "cy", [3])
}

test "nobody acknowledges superseded wording, or a version that's still to come" {
  expect may_record("bo", "bo", [2])
  expect not may_record("bo", "bo", [each(1, 4)])
}

test "an employee only acknowledges a version that was addressed to where they work" {
  var before = sample_state()
  (role, location) = (each(Role.employee, Role.publisher), each("leeds", "york"))
  audiences = [Audience { locations: [location] }]
  before.former_audiences.put(("parking", 2), FormerAudiences { audiences })
  is_accepted = is_allowed_on(before, "bo", role, db => {
    db.acknowledgments.put(("parking", "bo"), of_versions([2]))
  })

  expect is_accepted == (location == "leeds" or role == :publisher)
}

test "an acknowledgment never changes" {
  expect may_record("ann", "ann", [1, 3])
  expect not may_record("ann", "ann", [3])
}

test "each acknowledgment is of a later version than the last" {
  var before = sample_state()
  (first, second) = (each(2, 3), each(2, 3))
  before.acknowledgments.put(("parking", "bo"), of_versions([first]))
  is_accepted = is_allowed_on(before, "bo", :publisher, db => {
    db.acknowledgments.put(("parking", "bo"), of_versions([first, second]))
  })

  expect is_accepted == (first < second)
}

test "acknowledgments are added one at a time, dated now" {
  expect not may_record("bo", "bo", [1, 3])
  misdated = [Acknowledgment { version: 3, at: Moment.epoch() + each(-1s, 1s) }]
  expect not is_allowed("bo", :employee, db => db.acknowledgments.put(("parking", "bo"), misdated))
}

test "only its author changes a draft" {
  written = Content { title: "Lunch", body: "At noon." }
  draft = Private("pat", SavedDraft { content: written, at: Moment.epoch() })
  expect is_allowed("pat", :publisher, db => db.drafts.put(("pat", "1"), draft))
  expect not is_allowed("ann", :admin, db => db.drafts.put(("pat", "1"), draft))
}

test "the check at a start notices a missing wording or acknowledged version" {
  var rows = sample_state()
  expect rows.has_no_row_missing()
  match each(0..3) {
    0 => { rows.wordings.remove(("parking", each(1, 3))) }
    1 => rows.wordings.put(("parking", 2), Private("tea", Wording { title: "Tea", body: "At 4." }))
    else => rows.acknowledgments.put(("parking", "bo"), of_versions([each(0, 4)]))
  }

  expect not rows.has_no_row_missing()
}

test "that check runs when there were no rows before, as at a start" {
  has_wording = each(true, false)
  is_accepted = is_allowed_on(State {}, "pat", :publisher, db => {
    db.announcements.put("parking", Announcement {
      ..parking([:substantial]),
      audience: Audience {},
    })

    if has_wording { db.wordings.put(("parking", 1), worded("North lot")) }
  })

  expect is_accepted == has_wording
}
