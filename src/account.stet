// Signing in, and a person's own account. Accounts are made by invitation, in people.stet.
import calls { Edit }
import server/backend { Password, Session, User }
import ./roles { Role }
import ./state { database, State }

pub type UserName = state.UserName

fn name_of(db: State, user_id: Str) -> UserName {
  db.names.get(user_id) else panic("every account is given a name")
}

export query my_name(user: User, db: State) -> UserName { name_of(db, user.id) }

// The first lead is called "Team lead" until they give a name.
export mutation rename(user: User, edit db: State, name: Edit<UserName>) -> UserName {
  new_name = name.over(name_of(db, user.id))
  db.names.put(user.id, new_name)
  new_name
}

export query is_lead(user: User) -> Bool { user.role >= Role.lead.rank() }

export mutation sign_in(edit session: Session, email: Text, password: Password) by anyone {
  safe to repeat

  backend.sign_in(edit session, email, password, database)
}

export mutation change_password(
  edit session: Session,
  user: User,
  old_password: Password,
  new_password: Password,
) {
  backend.change_password(edit session, user, old_password, new_password, database, (_, _) => {})
}
