// What administrators do to people's records and accounts. They can demote or disable each other,
// but not themselves, so one is always left.
//
// Nothing here sets a password or an address, since whoever can do that can sign in as anyone, and
// acknowledge in their name. People choose their own passwords, by a link that's mailed to them.
import calls { Edit }
import unicode
import server/backend { After, Staff, Tx }
import server/members { Member }
import server/password_reset
import ./account { UserName }
import ./audience { Placement }
import ./groups
import ./mail_settings
import ./newcomers
import ./outgoing_mail
import ./roles { Role }
import ./state { database, Employee, State }

// If the role went to whoever came first, a stranger could take over a new server. If no admin can
// sign in, a new ADMIN_EMAIL adds another, who can then disable the old ones.
pub fn add_first_admin() {
  members.add_admin_from_env_with(
    "ADMIN_EMAIL",
    "ADMIN_PASSWORD",
    database,
    Role.admin.rank(),
    (draft, admin) => {
      if draft.tx.role < Role.admin.rank() { panic("adding an admin counts as their own change") }
      draft.state.employees.insert(admin.id, Employee { name: "Admin" })
    },
  )
}

// ## Records

pub data Person {
  key id: Text,
  name: UserName,
  email: Text,
  role: Role,
  placement: Placement?,
  department: Text,
  location: Text,
  is_invited: Bool,
  has_left: Bool,
  is_me: Bool,
}

pub data Move { department: Text, location: Text, at: Moment, recorded_by: Text }

// The newest move comes first.
pub data Profile { person: Person, moves: List<Move> }

export query list(staff: Staff) -> List<Person> {
  db = database.state()
  database.members().list().items.filter_map(member => shown(db, staff, member))
}

export query profile(staff: Staff, id: Text) -> Profile {
  db = database.state()
  member = database.members().get(id) else fail nobody()
  person = shown(db, staff, member) else fail nobody()
  moves = db.transfers.all().under(id).reversed().values().map(transfer => Move {
    department: transfer.department,
    location: transfer.location,
    at: transfer.at,
    recorded_by: account.name_of(db, transfer.admin_id),
  })

  Profile { person, moves }
}

fn shown(db: State, staff: Staff, member: Member) -> Person? {
  employee = try db.employees.get(member.id)
  Person {
    id: member.id,
    name: employee.name,
    email: member.name,
    role: roles.with_rank(member.role),
    placement: employee.placement,
    department: employee.placement.map(it => groups.name_of(db, it.department)) else "",
    location: employee.placement.map(it => groups.name_of(db, it.location)) else "",
    is_invited: member.invited,
    has_left: employee.has_left,
    is_me: member.id == staff.id,
  }
}

fn nobody() -> calls.CallError { calls.not_found("That person isn't on the list.") }

export mutation rename(_: Staff, edit db: State, id: Text, name: Edit<UserName>) -> UserName {
  // A new name takes nobody into or out of an audience.
  claim if succeeds and (old db).employees.row(id) is some(was) {
    db.employees.row(id) == Employee { ..was, name: result }
  }

  claim db.employees.differs_only_at(old db.employees, id)

  var employee = db.employees.get(id) else fail nobody()
  employee.name = name.over(employee.name)
  db.employees.put(id, employee)
  employee.name
}

export mutation transfer(
  _: Staff,
  edit db: State,
  edit tx: Tx,
  id: Text,
  change: Edit<Placement?>,
) -> Placement? {
  // It's accepted just when the form is up to date and names a department and a location that
  // exist.
  spec was = (old db).employees.row(id)
  spec wanted = change.over(was?.placement) catch _ { none }
  claim succeeds == (was is not none and wanted is some(placed) and (old db).has_placement(placed))

  // The placement that's saved is the one that was asked for, and nobody else moves.
  claim if succeeds and was is some(employee) {
    result == wanted and db.employees.row(id) == Employee { ..employee, placement: wanted }
  }

  claim db.employees.differs_only_at(old db.employees, id)
  claim identical(db, State {
    ..old db,
    employees: db.employees,
    transfers: db.transfers,
    entered_at: db.entered_at,
  })

  // They then owe everything on the board that reaches their new placement, unless they had already
  // acknowledged it as it stands, and they owe nothing else.
  claim if succeeds and db.employees.row(id)?.has_left == false {
    result is some(placed) and every notice: Text {
      if db.announcements.row(notice) is some(announcement) and announcement.archived_at is none {
        db.owes(notice, id)
          == (announcement.audience.reaches(placed)
            and (old db).standing(notice, id) != :acknowledged)
      }
    }
  }

  employee = db.employees.get(id) else fail nobody()
  placement =
    change.over(employee.placement) else fail calls.invalid("Choose a department and a location.")
  place(edit db, edit tx, id, employee, placement)
  placement
}

// Saves the employee at this placement, and logs the move if it is one.
fn place(edit db: State, edit tx: Tx, id: Str, employee: Employee, placement: Placement) {
  if not db.has_placement(placement) { fail groups.missing() }
  save_record(edit db, tx, id, employee, Employee { ..employee, placement })
  if employee.placement == placement { return }

  transfer = state.Transfer {
    department: groups.name_of(db, placement.department),
    location: groups.name_of(db, placement.location),
    at: tx.now,
    admin_id: tx.user_id,
  }

  db.transfers.insert((id, tx.new_id()), transfer)
}

fn save_record(edit db: State, tx: Tx, id: Str, was: Employee, now: Employee) {
  db.employees.put(id, now)
  newcomers.note_move(edit db, tx.now, id, was, now)
}

// ## Accounts

pub data Invitation { name: UserName, email: Text, role: Role, department: Text, location: Text }

// Adds a person, mails them a link, and gives their id. Checking the mail settings needs a port,
// which a transaction can't use. So this returns `After`, and Invitation's `save` is the
// transaction.
export mutation invite(_: Staff, invitation: Invitation) -> After<Invitation, Text> {
  mail_settings.check_can_send()
  After(invitation)
}

Invitation is backend.Change {
  fn save(self, staff: Staff, edit db: State, edit tx: Tx) -> Text {
    address = unicode.trim(@email)
    outgoing_mail.check_address(address)
    member = password_reset.invite(edit tx, address, members.as_staff(staff), database)
    if db.employees.has(member.id) {
      fail calls.invalid(
        "They've already been invited. Open their record to invite them again.",
        field: "email",
      )
    }

    members.set_role(edit tx, member.id, @role.rank(), members.as_staff(staff), database)
    placement = Placement { department: @department, location: @location }
    place(edit db, edit tx, member.id, Employee { name: @name }, placement)
    member.id
  }
}

// Mails a new link to someone who hasn't used theirs, and leaves their record as it is.
export mutation invite_again(staff: Staff, edit _db: State, edit tx: Tx, id: Text) {
  member = tx.members.get(id) else fail nobody()
  if not member.invited {
    fail calls.invalid("They've already accepted their invitation.")
  }

  _ = password_reset.invite(edit tx, member.name, members.as_staff(staff), database)
}

// Removes someone who hasn't accepted, which ends their link and frees their address.
export mutation withdraw(staff: Staff, edit db: State, edit tx: Tx, id: Text) {
  // Only that person's record goes, and only once their invitation has been withdrawn.
  claim db.employees.differs_only_at(old db.employees, id)
  claim if succeeds { members.withdraw_invitation(_, id, _, _) returned _ }

  members.withdraw_invitation(edit tx, id, members.as_staff(staff), database)
  db.employees.remove(id)
  _ = db.transfers.remove_range(:under(id))
  _ = db.entered_at.remove_range(:under(id))
}

export mutation set_role(
  staff: Staff,
  edit _db: State,
  edit tx: Tx,
  id: Text,
  change: Edit<Role>,
) -> Role {
  member = tx.members.get(id) else fail nobody()
  role = change.over(roles.with_rank(member.role))
  members.set_role(edit tx, id, role.rank(), members.as_staff(staff), database)
  role
}

// Someone who has left is signed out, and is in no audience. Their acknowledgments stay.
export mutation set_has_left(staff: Staff, edit db: State, edit tx: Tx, id: Text, has_left: Bool) {
  claim if succeeds and (old db).employees.row(id) is some(was) {
    db.employees.row(id) == Employee { ..was, has_left }
  }

  claim db.employees.differs_only_at(old db.employees, id)
  claim if succeeds and has_left {
    every notice: Text { not db.owes(notice, id) }
  }

  employee = db.employees.get(id) else fail nobody()
  save_record(edit db, tx, id, employee, Employee { ..employee, has_left })
  if has_left {
    members.disable(edit tx, id, members.as_staff(staff), database)
  } else {
    members.enable(edit tx, id, members.as_staff(staff), database)
  }
}
