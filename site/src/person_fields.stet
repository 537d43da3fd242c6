// What the list of people shares with each person's own screen.
import ../../src/groups { Group, GroupKind }
import ../../src/people { Person }
import ../../src/roles { Role }

pub table role_label(role: Role) -> Str {
  :employee  => "Employee"
  :publisher => "Publisher"
  :admin     => "Administrator"
}

pub fn status_label(person: Person) -> Text {
  if person.has_left { "Left" } else if person.is_invited { "Invited" } else { "Active" }
}

pub view RoleOptions() {
  for role in Role.all key role { <option value={role}>{role_label(role)}</option> }
}

pub view GroupOptions(kind: GroupKind, all_groups: [Group]) {
  <option value="">"Choose a {kind.name}"</option>
  for group in all_groups if group.kind == kind { <option value={group.id}>{group.name}</option> }
}
