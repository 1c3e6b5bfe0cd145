// Signing in, and a user's own account. Accounts are made in people.stet, by invitation.
import calls { Edit }
import server/backend { Password, Session, User }
import ./access
import ./records
import ./roles { Role }
import ./roster
import ./state { database, State }

pub type UserName = records.Name

pub fn name_of(db: State, user_id: Str) -> Text { db.names.get(user_id) else "" }

// Anyone can take any name, but not the address that a colleague signs in with. So a screen shows
// both where it matters who someone is.
pub data NameAndAddress { name: Text, address: Text }

pub fn name_and_address(db: State, user_id: Str) -> NameAndAddress {
  NameAndAddress { name: name_of(db, user_id), address: roster.email_of(db, user_id) }
}

pub data Me { name: UserName, role: Role, may_list_customers: Bool }

export query me(user: User, db: State) -> Me {
  Me {
    name: name_of(db, user.id),
    role: roles.with_rank(user.role),
    may_list_customers: access.may_list_customers(user),
  }
}

// The first admin starts out as "Admin", and an invitation may have misspelled a name.
export mutation rename(user: User, edit db: State, change: Edit<UserName>) -> UserName {
  name = change.over(db.names.get(user.id) else panic("every account has a name"))
  db.names.put(user.id, name)
  name
}

export mutation sign_in(edit session: Session, email: Text, password: Password) by anyone {
  safe to repeat

  backend.sign_in(edit session, email, password, database)
}

export mutation change_password(
  edit session: Session,
  user: User,
  old_password: Password,
  new_password: Password,
) {
  backend.change_password(edit session, user, old_password, new_password, database, (_, _) => {})
}
