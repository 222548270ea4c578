// Signing in, and a user's own account.
import calls
import time { Date }
import server/backend { Now, Password, Session, User }
import ./calendar
import ./roles
import ./roles { Role }
import ./state { database, State }

pub type UserName = state.UserName

pub fn name_of(db: State, user_id: Str) -> Text { db.names.get(user_id) else "" }

// `today` is the agency's, which may not be the one on the person's own device.
pub data Me { id: Text, name: Text, role: Role, today: Date }

export query me(user: User, db: State, now: Now) -> Me {
  today = Date.from_day_number(calendar.today(db.time_zone, now))
  Me { id: user.id, name: name_of(db, user.id), role: roles.with_rank(user.role), today }
}

// People only come by an invitation, from people.stet, and this tells a stranger so. It takes what
// they'd send, since a call with unknown fields would only be told that it's invalid.
export mutation join(
  edit _session: Session,
  name: UserName,
  email: Text,
  password: Password,
  code: Text?,
) by anyone {
  safe to repeat

  _ = (name, email, password, code)
  fail calls.forbidden("You need an invitation to join.")
}

export mutation sign_in(edit session: Session, email: Text, password: Password) by anyone {
  safe to repeat

  backend.sign_in(edit session, email, password, database)
}

export mutation change_password(
  edit session: Session,
  user: User,
  old_password: Password,
  new_password: Password,
) {
  backend.change_password(edit session, user, old_password, new_password, database, (_, _) => {})
}
