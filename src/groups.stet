// The company's departments and locations.
import calls { Edit, Seen }
import extra/text_order
import server/backend { Staff, Tx, User }
import ./access
import ./audience { Audience }
import ./state { State }

pub type GroupKind = state.GroupKind
pub type GroupName = state.GroupName
pub data Group { key id: Text, kind: GroupKind, name: GroupName }
pub data AudienceNames { departments: List<Text>, locations: List<Text> }

fn shown(id: Str, saved: state.Group) -> Group { Group { id, kind: saved.kind, name: saved.name } }

pub fn name_of(db: State, id: Str) -> Text {
  claim if db.groups.row(id) is some(saved) { result == saved.name }

  db.groups.get(id)?.name else "(removed)"
}

pub fn names_in(db: State, addressed: Audience) -> AudienceNames {
  AudienceNames {
    departments: addressed.departments.map(id => name_of(db, id)),
    locations: addressed.locations.map(id => name_of(db, id)),
  }
}

pub fn missing() -> calls.CallError {
  calls.invalid("A department or a location that you chose no longer exists. Choose again.")
}

pub fn check_audience(db: State, addressed: Audience) {
  if addressed.has_repeats() {
    fail calls.invalid("Choose each department and location only once.")
  }

  if not db.has_groups_of(addressed) { fail missing() }
}

export query list(user: User, db: State) -> List<Group> {
  access.check_publisher(user.role)
  var groups = db.groups.all().map(row => shown(row.key(), row.value()))
  text_order.sort_by(edit groups, group => group.name)
  groups
}

export mutation add(
  _: Staff,
  edit db: State,
  edit tx: Tx,
  kind: GroupKind,
  name: GroupName,
) -> Text {
  id = tx.new_id()
  group = state.Group { kind, name }
  check_name_is_free(db, id, group)
  db.groups.insert(id, group)
  id
}

export mutation rename(_: Staff, edit db: State, id: Text, name: Edit<GroupName>) -> GroupName {
  var group = db.groups.get(id) else fail calls.not_found("Someone has just removed that.")
  group.name = name.over(group.name)
  check_name_is_free(db, id, group)
  db.groups.put(id, group)
  group.name
}

export mutation remove(_: Staff, edit db: State, seen: Seen<Group>) {
  id = seen.value.id
  group = db.groups.get(id) else return
  seen.check_unchanged(shown(id, group))
  if db.has_people_in(id) {
    fail calls.invalid(
      "{group.name} still has people, counting any who have left. Transfer them first."
    )
  }

  if db.has_announcements_to(id) {
    fail calls.invalid("An announcement is addressed to {group.name}. Change its audience first.")
  }

  db.groups.remove(id)
}

fn check_name_is_free(db: State, id: Str, group: state.Group) {
  if db.groups.has_conflict(id, group) {
    fail calls.invalid("There's already a {group.kind.name} with that name.", field: "name")
  }
}
