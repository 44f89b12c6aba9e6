// Signing in, and a user's own account.
import calls
import server/backend { Password, Session, User }
import ./access
import ./roles
import ./roles { Role }
import ./state { database, State }

pub type UserName = state.UserName

pub fn name_of(db: State, user_id: Str) -> Text { db.names.get(user_id) else "" }

// `may` tells the page what to offer, so that it doesn't test roles itself.
pub data Me { name: Text, role: Role, may: List<access.Action> }

export query me(user: User, db: State) -> Me {
  Me {
    name: name_of(db, user.id),
    role: roles.with_rank(user.role),
    may: access.Action.all.filter(action => access.may(user.role, action)),
  }
}

// People only join by invitation (people.stet), and the page never calls this. It's here to tell
// any other caller why they can't.
// allow(unread): Without these parameters, such a call would be refused as malformed instead.
export mutation join(
  edit _session: Session,
  name: UserName,
  email: Text,
  password: Password,
  code: Text?,
) by anyone {
  safe to repeat

  fail calls.forbidden("You need an invitation to join.")
}

export mutation sign_in(edit session: Session, email: Text, password: Password) by anyone {
  safe to repeat

  backend.sign_in(edit session, email, password, database)
}

export mutation change_password(
  edit session: Session,
  user: User,
  old_password: Password,
  new_password: Password,
) {
  backend.change_password(edit session, user, old_password, new_password, database, (_, _) => {})
}
