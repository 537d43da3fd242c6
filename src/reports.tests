// Compares the server's reports with a plain model, through any mix of events. The model keeps a
// flag for each person, and knows nothing of version histories.
import server/scenarios
import ./company { Colleague, Company, hired, policy }
import ./main { play }
import ./people
import ./account

with scenarios

type Who = Int where 0 <= it < 3
type Lag = Int where 0 <= it < 3

type Event =
  | acknowledge(who: Who, versions_behind: Lag)
  | transfer(who: Who, to_sales: Bool, to_leeds: Bool)
  | set_has_left(who: Who, has_left: Bool)
  | revise(is_substantial: Bool)

data Modeled {
  is_in_sales: Bool = true,
  is_in_leeds: Bool = true,
  has_left: Bool = false,
  is_done: Bool = false,
}

fn Modeled.is_asked(self) -> Bool { @is_in_leeds and not @has_left }

// Three people, and one announcement to Leeds.
type World {
  firm: Company,
  staff: List<Colleague>,
  id: Text,
  model: List<Modeled> = List.filled(3, Modeled {}),
  version: Int = 1,
  minor_streak: Int = 0,
}

fn World.apply(edit self, event: Event) {
  match event {
    :acknowledge(who, lag) => {
      is_accepted = @model[who].is_asked() and lag <= @minor_streak
      expect (@staff[who].acknowledge(@id, @version - lag) fails _) != is_accepted
      if is_accepted { @model[who].is_done = true }
    }
    :transfer(who, to_sales, to_leeds) => {
      department = if to_sales { @firm.sales } else { @firm.warehouse }
      @firm.transfer(@staff[who], department, if to_leeds { @firm.leeds } else { @firm.york })
      @model[who].is_in_sales = to_sales
      @model[who].is_in_leeds = to_leeds
    }
    :set_has_left(who, has_left) => {
      @firm.admin.send(Server.people.set_has_left(@staff[who].id, has_left))
      @model[who].has_left = has_left
      if not has_left { @staff[who].client = account.signed_in("person{who}") }
    }
    :revise(is_substantial) => {
      @version += 1
      @firm.revise(@id, if is_substantial { :substantial } else { :minor }, "Take {@version}")
      @minor_streak = if is_substantial { 0 } else { @minor_streak + 1 }
      for edit person in @model { person.is_done = person.is_done and not is_substantial }
    }
  }
}

fn count_of(modeled: [Modeled]) -> Tally {
  Tally {
    acknowledged: modeled.count(it => it.is_done),
    outstanding: modeled.count(it => not it.is_done),
  }
}

fn World.compare(self) {
  shown = @firm.admin.send(Server.reports.report(@id))
  asked = @model.filter(it => it.is_asked())
  expect shown.summary.total == count_of(asked)
  expect @firm.admin.send(Server.reports.overview()) == [shown.summary]

  departments = [
    DepartmentTotal { name: "Sales", total: count_of(asked.filter(it => it.is_in_sales)) },
    DepartmentTotal { name: "Warehouse", total: count_of(asked.filter(it => not it.is_in_sales)) },
  ]
  expect shown.departments == departments.filter(it => it.total != Tally {})

  for who, person in @model {
    row = shown.people.first_where(it => it.id == @staff[who].id)
    expect (row is not none) == person.is_asked()
    expect (row?.standing == :acknowledged) == (person.is_asked() and person.is_done)
    if person.has_left {
      expect @staff[who].owed() fails e and e.kind is :signed_out
    } else {
      expect @staff[who].owed().is_empty() == (person.is_done or not person.is_asked())
    }
  }
}

test "reports and boards match the model after every event" (events: [Event; 16]) {
  set_time_limit(5m)
  play(() => {
    firm = Company()
    id = firm.publish(policy("Parking", locations: [firm.leeds]))
    var world = World { firm, id, staff: List.filled_by(3, who => hired("person{who}")) }
    for event in events {
      world.apply(event)
      world.compare()
    }
  })
}

test "an employee can't see a report, even on their own announcement" {
  play(() => {
    (ann, id) = (hired("ann").client, Company().publish(policy("Parking")))
    expect ann.send(Server.reports.report(id)) fails e and e.kind is :forbidden
    expect ann.send(Server.reports.overview()) fails e and e.kind is :forbidden
    expect ann.send(Server.reports.reach(Audience {})) fails e and e.kind is :forbidden
  })
}
