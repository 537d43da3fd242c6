// What the server saves. Rows are held in memory, and each change is synced to a log on disk before
// the reply is sent.
part rules

import time
import unicode
import server/members
import server/private_rows { Private }
import server/saved_state { Tx }
import server/store
import ./audience { Audience, Placement }
import ./content { Content, NewcomerDays, Wording }
import ./due_dates
import ./roles { Role }
import ./versions { Acknowledgment, Standing, Version }

// A form shows the message that follows each `where`.
pub type UserName = Text
  where not it.is_blank() and it.char_count() <= 100, "Enter a name of up to 100 characters."

pub type GroupKind = department | location

pub type GroupName = Text
  where not it.is_blank() and it.char_count() <= 60, "Enter a name of up to 60 characters."

// A department or a location.
pub data Group { kind: GroupKind, name: GroupName }

pub data GroupIndexes { name: store.Index<(Text, Text)> }

pub GroupIndexes is store.Indexes<Text, Group> {
  fn add_keys(edit self, _id: Text, group: Group) {
    @name.add_unique((group.kind.name, unicode.name_key(group.name)))
  }
}

// Only the first administrator starts out with no placement.
pub data Employee { name: UserName, placement: Placement? = none, has_left: Bool = false }

pub fn Employee.is_in(self, addressed: Audience) -> Bool {
  not @has_left and @placement is some(placement) and addressed.reaches(placement)
}

pub data EmployeeIndexes { group: store.Index<Text> }

pub EmployeeIndexes is store.Indexes<Text, Employee> {
  fn add_keys(edit self, _id: Text, employee: Employee) {
    placement = employee.placement else return
    @group.add(placement.department)
    @group.add(placement.location)
  }
}

// A line in someone's history. It has the names as they were, so it outlasts a group's removal.
pub data Transfer { department: Text, location: Text, at: Moment, admin_id: Text }

// Its people aren't saved, but worked out from `audience` each time, so no transfer changes it.
pub data Announcement {
  audience: Audience,
  due: time.Date?,
  versions: List<Version>,
  archived_at: Moment? = none,
  reminded_at: Moment? = none,
  newcomer_days: NewcomerDays = 14,
  restored_at: Moment? = none,
} where versions.size > 0

// Whom a version was addressed to while it was the newest, apart from the announcement's present
// audience. These may name groups that have since been removed.
pub data FormerAudiences { audiences: List<Audience> }

pub data SavedDraft { content: Content, at: Moment }

// All that can make someone owe an announcement afresh. A mail remembers this and not a time, so it
// misses nothing that happens while it's being sent.
pub data Occasion { last_substantial: Int, restored_at: Moment?, entered_at: Moment? }

// `listed` is by announcement.
pub data DailyMail { day: time.Date, listed: Map<Text, Occasion> }

pub type State {
  pub employees: store.Table<Text, Employee, store.InMemory, EmployeeIndexes> = store.Table(),
  pub transfers: store.Table<(Text, Text), Transfer> = store.Table(),  // by employee and id
  pub groups: store.Table<Text, Group, store.InMemory, GroupIndexes> = store.Table(),
  pub announcements: store.Table<Text, Announcement> = store.Table(),

  // By announcement and version. Each row's owner is its announcement.
  pub wordings: store.Table<(Text, Int), Private<Wording>> = store.Table(),

  // By announcement and version.
  pub former_audiences: store.Table<(Text, Int), FormerAudiences> = store.Table(),

  // By announcement and employee, oldest first.
  pub acknowledgments: store.Table<(Text, Text), List<Acknowledgment>> = store.Table(),

  // When each newcomer last entered an audience, by employee and announcement.
  pub entered_at: store.Table<(Text, Text), Moment> = store.Table(),

  // Each employee's last. That listed all that they owed, so the earlier ones don't matter.
  pub daily_mails: store.Table<Text, DailyMail> = store.Table(),

  // By author and id.
  pub drafts: store.Table<(Text, Text), Private<SavedDraft>> = store.Table(),
}

pub State is store.Tables

// Returns whether this announcement asks for this person's acknowledgment.
pub fn State.is_asked(self, id: Str, employee_id: Str) -> Bool {
  @announcements.get(id) is some(announcement)
    and announcement.archived_at is none
    and @employees.get(employee_id) is some(employee)
    and employee.is_in(announcement.audience)
}

// Returns whether, at some time while this version was the newest, the audience took in the place
// where this person works now.
pub fn State.was_addressed(self, id: Str, number: Int, employee_id: Str) -> Bool {
  claim result
    == (@employees.row(employee_id)
        is some(Employee { placement: some(placed), has_left: false, .. })
      and ((@former_audiences.row((id, number)) is some(former)
          and any addressed in former.audiences { addressed.reaches(placed) })
        or (@announcements.row(id) is some(saved)
          and number == saved.versions.size
          and saved.audience.reaches(placed))))

  employee = @employees.get(employee_id) else return false
  former = @former_audiences.get((id, number))?.audiences else []
  if former.any(addressed => employee.is_in(addressed)) { return true }
  saved = @announcements.get(id) else return false
  number == saved.versions.size and employee.is_in(saved.audience)
}

pub fn State.last_acknowledgment(self, id: Str, employee_id: Str) -> Acknowledgment? {
  given = try @acknowledgments.get((id, employee_id))
  given.last()
}

pub fn State.has_acknowledged(self, id: Str, number: Int, employee_id: Str) -> Bool {
  claim result
    == (@acknowledgments.row((id, employee_id)) is some(given)
      and any one in given { one.version == number })

  given = @acknowledgments.get((id, employee_id)) else []
  given.any(one => one.version == number)
}

pub fn State.standing(self, id: Str, employee_id: Str) -> Standing {
  announcement = @announcements.get(id) else return :unacknowledged
  versions.standing(announcement.versions, @last_acknowledgment(id, employee_id))
}

pub fn State.owes(self, id: Str, employee_id: Str) -> Bool {
  // Most other claims lean on this function, so here it's spelled out with none of our helpers.
  claim result
    == (@announcements.row(id) is some(saved)
      and saved.archived_at is none
      and @employees.row(employee_id)
        is some(Employee { placement: some(placed), has_left: false, .. })
      and (saved.audience.departments.size == 0
        or saved.audience.departments.has(placed.department))
      and (saved.audience.locations.size == 0 or saved.audience.locations.has(placed.location))
      and if @acknowledgments.row((id, employee_id))?.last() is some(given)
          and 1 <= given.version <= saved.versions.size {
            any later in given.version..saved.versions.size {
              saved.versions[later].kind == :substantial
            }
          })

  @is_asked(id, employee_id) and @standing(id, employee_id) != :acknowledged
}

pub fn State.own_due(self, id: Str, employee_id: Str) -> time.Date? {
  claim result
    == if @announcements.row(id) is some(saved) {
      due_dates.own(saved.due, saved.newcomer_days, @entered_at.row((employee_id, id)))
    } else {
      none
    }

  (due, days) = try @announcements.read(id, saved => (saved.due, saved.newcomer_days))
  due_dates.own(due, days, @entered_at.get((employee_id, id)))
}

pub spec fn State.is_titled(self, id: Text, number: Int, title: Text) -> Bool {
  @wordings.row((id, number)) is some(stored)
    and stored.read(private_rows.read_as(id))?.title == title
}

fn State.has_group(self, kind: GroupKind, id: Str) -> Bool { @groups.get(id)?.kind == kind }

pub fn State.has_placement(self, placement: Placement) -> Bool {
  claim result
    == (@groups.row(placement.department)?.kind == :department
      and @groups.row(placement.location)?.kind == :location)

  @has_group(:department, placement.department) and @has_group(:location, placement.location)
}

pub fn State.has_groups_of(self, addressed: Audience) -> Bool {
  claim result
    == ((every id in addressed.departments { @groups.row(id)?.kind == :department })
      and every id in addressed.locations { @groups.row(id)?.kind == :location })

  addressed.departments.all(id => @has_group(:department, id))
    and addressed.locations.all(id => @has_group(:location, id))
}

pub fn State.has_announcements_to(self, group_id: Text) -> Bool {
  claim every id: Text {
    if @announcements.row(id)?.audience is some(addressed)
        and (addressed.departments.has(group_id) or addressed.locations.has(group_id)) {
      result
    }
  }

  @announcements.all().values().any(announcement => announcement.audience.names(group_id))
}

pub fn State.has_people_in(self, group_id: Str) -> Bool {
  claim every id: Text {
    if @employees.row(id)?.placement is some(placed)
        and (placed.department == group_id or placed.location == group_id) {
      result
    }
  }

  @employees.count_by(it => it.group, group_id) > 0
}

pub const database = saved_state.Database<State>.new()

// Users sign in with an email address that they've shown is theirs. Their session is in a cookie.
pub const store_options: saved_state.Options = saved_state.Options {
  members: members.Options {
    token_transport: :cookie,
    names: :confirmed_emails,
    // So that an admin who leaves can be removed by another. Any admin can then demote or disable
    // the rest.
    top_role: Role.admin.rank(),
  },
}
