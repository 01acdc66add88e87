// Signing in, and a user's own account.
import calls
import time
import server/backend { Now, Password, ServerZone, Session, User }
import ./roles
import ./state { database, State }
import ./today { Today }

pub type UserName = state.UserName

pub fn name_of(db: State, user_id: Str) -> Text { db.names.get(user_id) else "" }

export query my_name(user: User, db: State) -> Text { name_of(db, user.id) }

export query is_leader(user: User) -> Bool { roles.is_leader(user.role) }

pub data Year { number: Int, ends_at: Moment }

export query this_year(_: User, now: Now, zone: ServerZone) -> Year {
  number = Today(now, zone).year()
  new_years_day = time.Date.of(number + 1, 1, 1) else panic("every year has a first day")
  Year { number, ends_at: zone.start_of_day(new_years_day) }
}

// A stranger's ratings could never be erased, so a plot leader has to invite each person. No screen
// calls this, but another program may, so it still takes what a request to join has.
export mutation join(
  edit _session: Session,
  name: UserName,
  email: Text,
  password: Password,
  code: Text?,
) by anyone {
  safe to repeat

  _ = (name, email, password, code)
  fail calls.forbidden("You need an invitation to join.")
}

export mutation sign_in(edit session: Session, email: Text, password: Password) by anyone {
  safe to repeat

  backend.sign_in(edit session, email, password, database)
}

export mutation change_password(
  edit session: Session,
  user: User,
  old_password: Password,
  new_password: Password,
) {
  backend.change_password(edit session, user, old_password, new_password, database, (_, _) => {})
}
