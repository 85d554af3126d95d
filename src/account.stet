// Joining, signing in, and a user's own account.
import server/backend { Password, Session, User }
import ./account_mail
import ./roles { Role }
import ./state { database, Duty, State }

pub type UserName = state.UserName

pub data Me { name: Text, role: Role, duties: List<Duty>, may_manage_people: Bool }

// This is all that a newcomer may see.
export query me(user: User, db: State) -> Me {
  role = roles.with_rank(user.role)
  Me {
    name: db.name_of(user.id),
    role,
    duties: state.duties_of(user),
    may_manage_people: role == :manager,
  }
}

// The page calls this twice: the first call mails a code, and the second brings it. Without that, a
// stranger could take someone's address, and be given their role by a manager who goes by it. The
// function that's passed last runs in the transaction that adds the user. It can refuse them or
// save rows.
export mutation join(
  edit session: Session,
  name: UserName,
  email: Text,
  password: Password,
  code: Text?,
) by anyone {
  safe to repeat

  account_mail.check_can_send()
  backend.sign_up_with_code(edit session, email, password, code, database, (draft, user) => {
    draft.state.names.insert(user.id, name)
  })
}

export mutation sign_in(edit session: Session, email: Text, password: Password) by anyone {
  safe to repeat

  backend.sign_in(edit session, email, password, database)
}

export mutation change_password(
  edit session: Session,
  user: User,
  old_password: Password,
  new_password: Password,
) {
  backend.change_password(edit session, user, old_password, new_password, database, (_, _) => {})
}
