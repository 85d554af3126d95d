// What managers do to people's accounts. They're the only `Staff`. They can demote or disable each
// other, but not themselves, so a manager is always left.
//
// Nothing here sets a password or an address, since whoever can do that can sign in as anyone, and
// read what's private to them. People choose their own passwords, by a link that's mailed to them.
import calls { Edit, Seen }
import fields
import server/backend { After, Staff, Tx }
import server/members
import server/password_reset
import ./account { UserName }
import ./account_mail
import ./roles
import ./roles { Role }
import ./state { database, State }

// If the role went to whoever joined first, a stranger could take over a new server. If no manager
// can sign in, a new ADMIN_EMAIL adds another, who can then disable the old ones.
pub fn add_first_manager() {
  members.add_admin_from_env_with(
    "ADMIN_EMAIL",
    "ADMIN_PASSWORD",
    database,
    Role.manager.rank(),
    (draft, manager) => { draft.state.names.insert(manager.id, "Manager") },
  )
}

pub data Person {
  key id: Text,
  name: Text,
  email: Text,
  role: Role,
  is_invited: Bool,
  is_disabled: Bool,
  may_change_access: Bool,
}

pub Person is fields.Fields

export query list(staff: Staff) -> List<Person> {
  database.members().list().items.map(member => Person {
    id: member.id,
    name: database.state().name_of(member.id),
    email: member.name,
    role: roles.with_rank(member.role),
    is_invited: member.invited,
    is_disabled: member.disabled,
    may_change_access: member.id != staff.id,
  })
}

// Adds a member, and mails them a link. Until they've used it, inviting them again sends a new one.
// Checking the mail settings needs a port, which a transaction can't use. So this returns `After`,
// and Invitation's `save` is the transaction.
export mutation invite(_: Staff, name: UserName, email: Text, role: Role) -> After<Invitation, ()> {
  account_mail.check_can_send()
  After(Invitation { name, email, role })
}

data Invitation { name: UserName, email: Text, role: Role }

Invitation is backend.Change {
  fn save(self, staff: Staff, edit db: State, edit tx: Tx) {
    member = password_reset.invite(edit tx, @email, members.as_staff(staff), database)
    members.set_role(edit tx, member.id, @role.rank(), members.as_staff(staff), database)
    db.names.put(member.id, @name)
  }
}

// Work is saved under an account's id, so past work gets the new name too.
export mutation rename(_: Staff, edit db: State, id: Text, change: Edit<UserName>) -> UserName {
  claim if succeeds { db.has_renamed(old db, id, result) }
  claim if succeeds {
    (old db).names.row(id) is some(was) and change.over(was) returns typed and result == typed
  }

  name = change.over(db.names.get(id) else fail calls.not_found("That account has been removed."))
  db.names.put(id, name)
  name
}

// All that a press in someone's menu depends on.
pub data Access { id: Text, role: Role, is_disabled: Bool }

spec fn is_current(access: Access, tx: Tx) -> Bool {
  tx.members.get(access.id) is some(member)
    and roles.with_rank(member.role) == access.role
    and member.disabled == access.is_disabled
}

// Returns the account's id, or refuses the press if its menu is out of date.
fn unchanged_account(tx: Tx, seen: Seen<Access>) -> Text {
  message = "That account has just changed, so nothing was saved."
  member = tx.members.get(seen.value.id) else fail calls.not_found(message)
  current = Access {
    id: seen.value.id,
    role: roles.with_rank(member.role),
    is_disabled: member.disabled,
  }

  seen.check_unchanged(current, message: message)
  current.id
}

// Removes someone who hasn't accepted, which ends their link and frees their address.
export mutation withdraw(staff: Staff, edit db: State, edit tx: Tx, seen: Seen<Access>) {
  claim if succeeds { is_current(seen.value, old tx) }

  id = unchanged_account(tx, seen)
  members.withdraw_invitation(edit tx, id, members.as_staff(staff), database)
  db.names.remove(id)
}

export mutation set_role(
  staff: Staff,
  edit _db: State,
  edit tx: Tx,
  seen: Seen<Access>,
  role: Role,
) {
  claim if succeeds { is_current(seen.value, old tx) }

  id = unchanged_account(tx, seen)
  members.set_role(edit tx, id, role.rank(), members.as_staff(staff), database)
}

// For someone who has left. They're signed out and can't sign in, and their rows stay.
export mutation set_disabled(
  staff: Staff,
  edit _db: State,
  edit tx: Tx,
  seen: Seen<Access>,
  is_disabled: Bool,
) {
  claim if succeeds { is_current(seen.value, old tx) }

  id = unchanged_account(tx, seen)
  if is_disabled {
    members.disable(edit tx, id, members.as_staff(staff), database)
  } else {
    members.enable(edit tx, id, members.as_staff(staff), database)
  }
}
