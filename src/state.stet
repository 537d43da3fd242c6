// What the server saves, and the rules that it follows. Rows are held in memory, and each change is
// synced to a log on disk before the reply is sent.
import unicode
import server/members
import server/saved_state
import server/store
import ./audience { Placement }
import ./roles { Role }

// A form shows the message that follows each `where`.
pub type UserName = Text
  where not it.is_blank() and it.char_count() <= 100, "Enter a name of up to 100 characters."

pub type GroupKind = department | location

pub type GroupName = Text
  where not it.is_blank() and it.char_count() <= 60, "Enter a name of up to 60 characters."

// A department or a location.
pub data Group { kind: GroupKind, name: GroupName }

pub data GroupIndexes { name: store.Index<(Text, Text)> }

pub GroupIndexes is store.Indexes<Text, Group> {
  fn add_keys(edit self, _id: Text, group: Group) {
    @name.add_unique((group.kind.name, unicode.name_key(group.name)))
  }
}

// Only the first administrator starts out with no placement.
pub data Employee { name: UserName, placement: Placement? = none, has_left: Bool = false }

pub data EmployeeIndexes { group: store.Index<Text> }

pub EmployeeIndexes is store.Indexes<Text, Employee> {
  fn add_keys(edit self, _id: Text, employee: Employee) {
    placement = employee.placement else return
    @group.add(placement.department)
    @group.add(placement.location)
  }
}

// A line in someone's history. It has the names as they were, so it outlasts a group's removal.
pub data Transfer { department: Text, location: Text, at: Moment, admin_id: Text }

pub type State {
  pub employees: store.Table<Text, Employee, store.InMemory, EmployeeIndexes> = store.Table(),
  pub transfers: store.Table<(Text, Text), Transfer> = store.Table(),  // by employee and id
  pub groups: store.Table<Text, Group, store.InMemory, GroupIndexes> = store.Table(),
}

pub State is store.Tables

pub fn State.has_placement(self, placement: Placement) -> Bool {
  @groups.get(placement.department)?.kind == :department
    and @groups.get(placement.location)?.kind == :location
}

pub fn State.has_people_in(self, group_id: Str) -> Bool {
  @employees.count_by(it => it.group, group_id) > 0
}

pub const database = saved_state.Database<State>.new()

// Users sign in with an email address that they've shown is theirs. Their session is in a cookie.
pub const store_options: saved_state.Options = saved_state.Options {
  members: members.Options {
    token_transport: :cookie,
    names: :confirmed_emails,
    // So that an admin who leaves can be removed by another. Any admin can then demote or disable
    // the rest, so say that in your README.
    top_role: Role.admin.rank(),
  },
}

pub State is saved_state.Stored {
  keeps_members = true
  keeps_jobs = true
  staff_role = Role.admin.rank()  // The lowest rank for an export that takes `Staff`.

  // This runs after every change, whichever mutation, job or sign-up made it. If a rule is broken,
  // nothing is saved. To add a rule, copy one of these, and test it in state.tests.
  fn rules(before: State, after: State, edit tx: saved_state.Tx) {
    State { employees, transfers, groups } = after
    is_admin = tx.role >= Role.admin.rank()

    // The server adds the first administrator by itself, with no placement.
    admin_keeps_records = transfers.all_changes(before.transfers, (_, _, _) => is_admin)
      and employees.all_changes(before.employees, (_, was, now) => {
        is_admin or (was is none and now is some(added) and added.placement is none)
      })

    kept_records =
      tx.keeps_rule("only an administrator changes people's records", admin_keeps_records)
    proved require kept_records

    admin_keeps_groups = groups.all_changes(before.groups, (_, _, _) => is_admin)
    kept_groups = tx.keeps_rule(
      "only an administrator changes the departments and locations",
      admin_keeps_groups,
    )
    proved require kept_groups
  }

  fn invariants(before: State, after: State, edit checks: saved_state.Checks) {
    placements_exist = after.employees.all_new_values(
      before.employees,
      employee => employee.placement,
      placed => if placed is some(placement) { after.has_placement(placement) } else { true },
    )
    kept_placements = checks.keeps_rule("people are placed in groups that exist", placements_exist)
    proved require kept_placements

    used_groups_stay = after.groups.all_changes(
      before.groups,
      (id, _, now) => now is not none or not after.has_people_in(id),
    )
    kept_used_groups = checks.keeps_rule("a group that's in use isn't removed", used_groups_stay)
    proved require kept_used_groups
  }
}
