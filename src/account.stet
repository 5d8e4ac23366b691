// Signing in, and a user's own account.
import calls { Edit }
import server/backend { Password, Session, Tx, User }
import ./roles { Role }
import ./state { database, State }
import ./user_names { UserName }

fn own_name(db: State, user_id: Str) -> UserName {
  db.names.get(user_id) else panic("every account has a name")
}

export query my_name(user: User, db: State) -> UserName { own_name(db, user.id) }

export mutation rename(edit db: State, edit tx: Tx, change: Edit<UserName>) -> UserName {
  name = change.over(own_name(db, tx.user_id))
  user_names.set_name(edit db, tx.user_id, name)
  name
}

export query is_supervisor(user: User) -> Bool { user.role >= Role.supervisor.rank() }
export query is_admin(user: User) -> Bool { user.role >= Role.admin.rank() }

// Everyone is invited, so no screen calls this. It's only here to tell any other caller so.
export mutation join(
  edit _session: Session,
  name: UserName,
  email: Text,
  password: Password,
  code: Text?,
) by anyone {
  safe to repeat

  _ = (name, email, password, code)
  fail calls.forbidden("You need an invitation to join.")
}

export mutation sign_in(edit session: Session, email: Text, password: Password) by anyone {
  safe to repeat

  backend.sign_in(edit session, email, password, database)
}

export mutation change_password(
  edit session: Session,
  user: User,
  old_password: Password,
  new_password: Password,
) {
  backend.change_password(edit session, user, old_password, new_password, database, (_, _) => {})
}
