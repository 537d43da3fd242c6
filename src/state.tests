// These tests break each rule in `State.rules` on purpose. The mutations never do, so nothing else
// would notice if a rule were weakened or removed.

fn sample_state() -> State {
  var sample = State {}
  sample.groups.insert("sales", Group { kind: :department, name: "Sales" })
  sample.groups.insert("leeds", Group { kind: :location, name: "Leeds" })
  sample.groups.insert("york", Group { kind: :location, name: "York" })
  sample.employees.insert("ann", in_sales_at("leeds"))
  sample
}

fn in_sales_at(location: Str) -> Employee {
  Employee { name: "Someone", placement: Placement { department: "sales", location } }
}

// Returns whether the rules let this user make this edit to the sample.
fn is_allowed(user_id: Str, role: Role, make_edit: fn(edit State)) -> Bool {
  before = sample_state()
  var after = copy before, tx = saved_state.fake_tx(user_id, Moment.epoch(), role.rank())
  make_edit(edit after)
  saved_state.run_rules(before, after, edit tx)
  tx.broken_rule is none
}

test "only an administrator changes the departments and locations" {
  role = each(Role.employee, Role.publisher, Role.admin)
  expect is_allowed("ann", role, db => db.groups.remove("york")) == (role == :admin)
}

test "only an administrator changes people's records, even their own" {
  role = each(Role.employee, Role.publisher, Role.admin)
  id = each("ann", "newcomer")
  expect is_allowed("ann", role, db => db.employees.put(id, in_sales_at("york")))
    == (role == :admin)
}

test "people are placed in groups that exist, and those aren't removed" {
  misplaced = in_sales_at(each("mars", "sales"))
  expect not is_allowed("ann", :admin, db => db.employees.put("ann", misplaced))
  expect not is_allowed("ann", :admin, db => db.groups.remove(each("sales", "leeds")))
}
