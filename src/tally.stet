// Works out an announcement's current audience, and counts who has acknowledged it.
import ./audience { Audience }
import ./state { State }
import ./versions { Standing }

// One person in an audience.
pub data Addressee { id: Text, department: Text, standing: Standing }

pub data Tally { acknowledged: Int = 0, outstanding: Int = 0 }

pub fn addressees(db: State, id: Str, addressed: Audience) -> List<Addressee> {
  claim result.size == db.employees.entries().count(entry => entry.1.is_in(addressed))
  claim every person in result { person.standing == db.standing(id, person.id) }

  var found = List<Addressee>()
  for (employee_id, employee) in db.employees.all().to_list() {
    if employee.is_in(addressed) and employee.placement is some(placement) {
      standing = db.standing(id, employee_id)
      found.push(Addressee { id: employee_id, department: placement.department, standing })
    }
  }

  found
}

pub fn overall(people: [Addressee]) -> Tally {
  claim result.acknowledged == people.count(person => person.standing == :acknowledged)
  claim result.acknowledged + result.outstanding == people.size

  var total = Tally {}
  for person in people { total.add(person.standing) }
  total
}

pub fn by_department(people: [Addressee]) -> Map<Text, Tally> {
  claim every department: Text {
    counted = result.get(department) else Tally {}
    counted.acknowledged + counted.outstanding == people.count(it => it.department == department)
  }

  // The departments add up to the overall figures.
  claim result.values().sum(it => it.acknowledged)
    == people.count(it => it.standing == :acknowledged)
  claim result.values().sum(it => it.acknowledged + it.outstanding) == people.size

  var totals = Map<Text, Tally>()
  for person in people {
    totals.get_or_insert(person.department, Tally {}).add(person.standing)
  }

  totals
}

fn Tally.add(edit self, standing: Standing) {
  if standing == :acknowledged { @acknowledged += 1 } else { @outstanding += 1 }
}
