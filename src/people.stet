// What managers and admins do to other people's accounts. Each can change those of a lower rank,
// and admins can also demote or disable each other. Nobody can change their own, so an admin is
// always left.
//
// Nothing here sets a password or an address, since whoever can do that can sign in as anyone, and
// read what's private to them. People choose their own passwords, by a link that's mailed to them.
import server/backend { After, Staff, Tx }
import server/members
import server/password_reset
import ./account
import ./account_mail
import ./looks { is_ordinary, look_of }
import ./roles
import ./roles { Role }
import ./state { database, State, UserName }

// If the role went to whoever joined first, a stranger could take over a new server. If no admin
// can sign in, a new ADMIN_EMAIL adds another, who can then disable the old ones.
pub fn add_first_admin() {
  members.add_admin_from_env_with(
    "ADMIN_EMAIL",
    "ADMIN_PASSWORD",
    database,
    Role.admin.rank(),
    (draft, admin) => {
      draft.state.names.insert(admin.id, free_admin_name(draft.state))
    },
  )
}

// The first of "Admin", "Admin 2", "Admin 3" and so on that nobody has.
fn free_admin_name(db: State) -> UserName {
  var name: UserName = "Admin", number = 1
  while db.names.count_by(it => it.look, look_of(name)) > 0 {
    number += 1
    name = "Admin {number}"
  }

  // This can't fail. The proof that every new name is ordinary needs it, since the prover can't
  // work that out from how this one is spelled.
  if not is_ordinary(name) { panic("it has only letters, digits and a space") }
  name
}

// `invited_by` is the name of whoever last sent an invitation that's still to be accepted.
pub data Person {
  key id: Text,
  name: Text,
  email: Text,
  role: Role,
  is_invited: Bool,
  invited_by: Text?,
  is_disabled: Bool,
  may_change: Bool,
}

export query list(staff: Staff) -> List<Person> {
  database.members().list().items.map(member => Person {
    id: member.id,
    name: account.name_of(database.state(), member.id),
    email: member.name,
    role: roles.with_rank(member.role),
    is_invited: member.invited,
    invited_by: if member.invited { sender_of(database.state(), member.id) } else { none },
    is_disabled: member.disabled,
    may_change: member.role < staff.role
      or (member.role == staff.role and staff.role >= Role.admin.rank() and member.id != staff.id),
  })
}

fn sender_of(db: State, id: Str) -> Text? { account.name_of(db, try db.senders.get(id)) }

// Adds a member, and mails them a link. Until they've used it, inviting them again sends a new one.
// Checking the mail settings needs a port, which a transaction can't use. So this returns `After`,
// and Invitation's `save` is the transaction.
export mutation invite(_: Staff, name: UserName, email: Text, role: Role) -> After<Invitation, ()> {
  account_mail.check_can_send()
  After(Invitation { name, email, role })
}

data Invitation { name: UserName, email: Text, role: Role }

Invitation is backend.Change {
  fn save(self, staff: Staff, edit db: State, edit tx: Tx) {
    if @role is not :researcher { roles.check_at_least(staff.role, :admin) }
    member = password_reset.invite(edit tx, @email, members.as_staff(staff), database)
    members.set_role(edit tx, member.id, @role.rank(), members.as_staff(staff), database)
    account.set_name(edit db, member.id, @name)
    db.senders.put(member.id, staff.id)
  }
}

// Removes someone who hasn't accepted, which ends their link and frees their address. Any time
// away that a manager entered for them goes too.
export mutation withdraw(staff: Staff, edit db: State, edit tx: Tx, id: Text) {
  members.withdraw_invitation(edit tx, id, members.as_staff(staff), database)
  db.names.remove(id)
  db.senders.remove(id)
  for absence_id in db.absences.all_with_key(it => it.person, id).keys() {
    db.remove_absence(absence_id)
  }
}

// Otherwise someone could keep a way back in, by inviting an address of their own.
fn withdraw_sent_by(staff: Staff, edit db: State, edit tx: Tx, sender_id: Text) {
  for id in db.senders.all().keys() {
    invariant only_removes_people(old db, db)

    if db.senders.get(id) == sender_id and tx.members.get(id)?.invited == true {
      withdraw(staff, edit db, edit tx, id)
    }
  }
}

// Some people have gone, with their absences and the reasons for those. Nothing else has changed.
// The proofs of the saved rules need this to follow the loop above.
spec fn only_removes_people(before: State, after: State) -> Bool {
  identical(after, State {
    ..before,
    names: after.names,
    senders: after.senders,
    absences: after.absences,
    reasons: after.reasons,
  })
    and (every id: Text {
      after.names.row(id) is none or after.names.row(id) == before.names.row(id)
    })
    and every id: Text {
      if after.absences.row(id) == before.absences.row(id) {
        identical(after.reasons.row(id), before.reasons.row(id))
      } else {
        before.absences.row(id) is some(absence)
          and after.names.row(absence.person_id) is none
          and after.absences.row(id) is none
          and after.reasons.row(id) is none
      }
    }
}

export mutation set_role(staff: Staff, edit db: State, edit tx: Tx, id: Text, role: Role) {
  roles.check_at_least(staff.role, :admin)
  is_demoted = tx.members.get(id) is some(member) and role.rank() < member.role
  members.set_role(edit tx, id, role.rank(), members.as_staff(staff), database)
  if is_demoted { withdraw_sent_by(staff, edit db, edit tx, id) }
}

// For someone who has left. They're signed out and can't sign in, and their rows stay.
export mutation set_disabled(
  staff: Staff,
  edit db: State,
  edit tx: Tx,
  id: Text,
  is_disabled: Bool,
) {
  if is_disabled {
    members.disable(edit tx, id, members.as_staff(staff), database)
    withdraw_sent_by(staff, edit db, edit tx, id)
  } else {
    members.enable(edit tx, id, members.as_staff(staff), database)
  }
}
