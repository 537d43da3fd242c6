// What the server saves, and the rules that it follows. Rows are held in memory, and each change is
// synced to a log on disk before the reply is sent.
import unicode
import server/members
import server/saved_state
import server/store
import ./roles { Role }

// A form shows the message that follows each `where`.
pub type UserName = Text
  where not it.is_blank() and it.char_count() <= 100, "Enter a name of up to 100 characters."

pub type GroupKind = department | location

pub type GroupName = Text
  where not it.is_blank() and it.char_count() <= 60, "Enter a name of up to 60 characters."

// A department or a location.
pub data Group { kind: GroupKind, name: GroupName }

pub data GroupIndexes { name: store.Index<(Text, Text)> }

pub GroupIndexes is store.Indexes<Text, Group> {
  fn add_keys(edit self, _id: Text, group: Group) {
    @name.add_unique((group.kind.name, unicode.name_key(group.name)))
  }
}

pub type State {
  // By user id. Show these to others, and not email addresses.
  pub names: store.Table<Text, UserName> = store.Table(),
  pub groups: store.Table<Text, Group, store.InMemory, GroupIndexes> = store.Table(),
}

pub State is store.Tables

pub const database = saved_state.Database<State>.new()

// Users sign in with an email address that they've shown is theirs. Their session is in a cookie.
pub const store_options: saved_state.Options = saved_state.Options {
  members: members.Options {
    token_transport: :cookie,
    names: :confirmed_emails,
    // So that an admin who leaves can be removed by another. Any admin can then demote or disable
    // the rest, so say that in your README.
    top_role: Role.admin.rank(),
  },
}

pub State is saved_state.Stored {
  keeps_members = true
  keeps_jobs = true
  staff_role = Role.admin.rank()  // The lowest rank for an export that takes `Staff`.

  // This runs after every change, whichever mutation, job or sign-up made it. If a rule is broken,
  // nothing is saved. To add a rule, copy one of these, and test it in state.tests.
  fn rules(before: State, after: State, edit tx: saved_state.Tx) {
    State { names, groups } = after
    is_admin = tx.role >= Role.admin.rank()

    only_own_name = names.all_changes(before.names, (member_id, _, _) => member_id == tx.user_id)
    tx.guard_rule("only an administrator sets someone else's name", only_own_name or is_admin)

    admin_keeps_groups = groups.all_changes(before.groups, (_, _, _) => is_admin)
    kept_groups = tx.keeps_rule(
      "only an administrator changes the departments and locations",
      admin_keeps_groups,
    )
    proved require kept_groups
  }
}
