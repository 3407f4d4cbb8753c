// Signing in, and a user's own account.
import calls { Edit }
import server/backend { Password, Session, User }
import ./looks { is_ordinary, look_of, ordinary_only }
import ./roles { Role }
import ./state { database, State, UserName }

pub fn name_of(db: State, user_id: Str) -> Text { db.names.get(user_id) else "" }

// Someone who already has the name may keep it, even if only an earlier release would have let
// them.
pub fn set_name(edit db: State, user_id: Str, name: UserName) {
  if db.names.get(user_id) != name and not is_ordinary(name) {
    fail calls.invalid(ordinary_only, field: "name")
  }

  holders = db.names.all_with_key(it => it.look, look_of(name)).keys()

  // For the proof that nobody gets a name that someone else has.
  prove every id: Text {
    holders.has(id) == (db.names.row(id) is some(held) and look_of(held) == look_of(name))
  }

  if not holders.has(user_id) and holders.first() is some(holder) {
    fail calls.invalid("Someone here is already called {name_of(db, holder)}.", field: "name")
  }

  db.names.put(user_id, name)
}

export query my_name(user: User, db: State) -> UserName {
  db.names.get(user.id) else panic("every account is saved with a name")
}

export mutation rename(user: User, edit db: State, change: Edit<UserName>) -> UserName {
  name = change.over(my_name(user, db))
  set_name(edit db, user.id, name)
  name
}

export query is_manager(user: User) -> Bool { user.role >= Role.manager.rank() }
export query is_admin(user: User) -> Bool { user.role >= Role.admin.rank() }

// A lab is a closed group, so `people.invite` is the only way in. The page doesn't call this, and
// it's only here to tell anyone who does.
export mutation join(
  edit _session: Session,
  name: UserName,
  email: Text,
  password: Password,
  code: Text?,
) by anyone {
  safe to repeat

  _ = (name, email, password, code)
  fail calls.forbidden("You need an invitation to join.")
}

export mutation sign_in(edit session: Session, email: Text, password: Password) by anyone {
  safe to repeat

  backend.sign_in(edit session, email, password, database)
}

export mutation change_password(
  edit session: Session,
  user: User,
  old_password: Password,
  new_password: Password,
) {
  backend.change_password(edit session, user, old_password, new_password, database, (_, _) => {})
}
