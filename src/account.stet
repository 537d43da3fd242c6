// Signing in, and a user's own account.
import unicode
import server/backend { Password, Session, User }
import ./access
import ./state { database, State }

pub type UserName = state.UserName

pub fn name_of(db: State, user_id: Str) -> Text { db.employees.get(user_id)?.name else "" }

pub data Me {
  id: Text,
  name: Text,
  is_publisher: Bool,
  is_admin: Bool,
  is_placed: Bool,
  has_to_set_up: Bool,
}

export query me(user: User, db: State) -> Me {
  Me {
    id: user.id,
    name: name_of(db, user.id),
    is_publisher: access.is_publisher(user.role),
    is_admin: access.is_admin(user.role),
    is_placed: db.employees.get(user.id)?.placement is not none,
    has_to_set_up: access.is_admin(user.role) and db.employees.size() == 1,
  }
}

export mutation sign_in(edit session: Session, email: Text, password: Password) by anyone {
  safe to repeat

  backend.sign_in(edit session, unicode.trim(email), password, database)
}

export mutation change_password(
  edit session: Session,
  user: User,
  old_password: Password,
  new_password: Password,
) {
  backend.change_password(edit session, user, old_password, new_password, database, (_, _) => {})
}
