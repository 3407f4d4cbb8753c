// Joining, signing in, and a user's own account.
import calls { Edit }
import error
import server/backend { Password, Session, User }
import ../share/joining { anyone_may_join }
import ./account_mail
import ./looks { is_ordinary, look_of, ordinary_only }
import ./roles { Role }
import ./state { database, State }

pub type UserName = state.UserName

pub fn name_of(db: State, user_id: Str) -> Text { db.names.get(user_id) else "" }

// Someone who already has the name may keep it, even if only an earlier release would have let
// them.
pub fn set_name(edit db: State, user_id: Str, name: UserName) {
  if db.names.get(user_id) != name and not is_ordinary(name) {
    fail calls.invalid(ordinary_only, field: "name")
  }

  holders = db.names.all_with_key(it => it.look, look_of(name)).keys()
  prove every id: Text {
    holders.has(id) == (db.names.row(id) is some(held) and look_of(held) == look_of(name))
  }

  if not holders.has(user_id) and holders.first() is some(holder) {
    fail calls.invalid("Someone here is already called {name_of(db, holder)}.", field: "name")
  }

  db.names.put(user_id, name)
}

export query my_name(user: User, db: State) -> UserName {
  db.names.get(user.id) else panic("every account is saved with a name")
}

export mutation rename(user: User, edit db: State, change: Edit<UserName>) -> UserName {
  name = change.over(my_name(user, db))
  set_name(edit db, user.id, name)
  name
}

export query is_manager(user: User) -> Bool { user.role >= Role.manager.rank() }
export query is_admin(user: User) -> Bool { user.role >= Role.admin.rank() }

// The page calls this twice: the first call mails a code, and the second brings it. Without that, a
// stranger could take someone's address, and be given their records by staff who go by it. The
// function that's passed last runs in the transaction that adds the user. It can refuse them or
// save rows.
export mutation join(
  edit session: Session,
  name: UserName,
  email: Text,
  password: Password,
  code: Text?,
) by anyone {
  safe to repeat

  if not anyone_may_join { fail calls.forbidden("You need an invitation to join.") }
  account_mail.check_can_send()
  backend.sign_up_with_code(edit session, email, password, code, database, (draft, user) => {
    set_name(edit draft.state, user.id, name) catch refusal {
      // A sign-up can only fail with an Error, which this has the page show in the same way.
      at_field = error.with_field(error.bad_request("the name is refused"), "name")
      fail error.with_sentence(at_field, `{why}`, [("why", refusal.message)])
    }
  })
}

export mutation sign_in(edit session: Session, email: Text, password: Password) by anyone {
  safe to repeat

  backend.sign_in(edit session, email, password, database)
}

export mutation change_password(
  edit session: Session,
  user: User,
  old_password: Password,
  new_password: Password,
) {
  backend.change_password(edit session, user, old_password, new_password, database, (_, _) => {})
}
