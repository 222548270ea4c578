// The managers' board of every performer's week, and one performer's calendar.
import time { Date }
import server/backend { Now, User }
import ./access
import ./account
import ./calendar
import ./lanes { Lane, Span, WeekOffset }
import ./state { database, State }

// `newcomers` are the names of the performers who haven't chosen a limit yet.
pub data Board { today: Date, dates: List<Date>, lanes: List<Lane>, newcomers: List<Text> }

// A query that takes the State can't read the accounts, so this fetches both itself.
export query week(user: User, now: Now, offset: WeekOffset) -> Board {
  db = database.state()
  span = Span(calendar.open_days(db.time_zone, now), offset, 1)
  ids = access.roster(db, database.members(), user)
  Board {
    today: Date.from_day_number(span.open.today),
    dates: Date.from_day_number(span.first).through(Date.from_day_number(span.last)),
    lanes: ids.filter(id => db.limits.has(id)).map(id => Lane(db, user, id, span)),
    newcomers: ids.filter(id => not db.limits.has(id)).map(id => account.name_of(db, id)),
  }
}

pub data Calendar { today: Date, lane: Lane }

fn Calendar.new(
  db: State,
  user: User,
  now: Now,
  performer_id: Str,
  offset: WeekOffset,
) -> Calendar {
  span = Span(calendar.open_days(db.time_zone, now), offset, 4)
  Calendar {
    today: Date.from_day_number(span.open.today),
    lane: Lane(db, user, performer_id, span),
  }
}

export query four_weeks(
  user: User,
  db: State,
  now: Now,
  performer_id: Text,
  offset: WeekOffset,
) -> Calendar {
  Calendar(db, user, now, performer_id, offset)
}

// It's none until the performer has chosen a limit.
export query own_weeks(user: User, db: State, now: Now, offset: WeekOffset) -> Calendar? {
  access.check_is_performer(user)
  if db.limits.has(user.id) { Calendar(db, user, now, user.id, offset) } else { none }
}

pub data Performer { key id: Text, name: Text }

// Those to whom a job can be proposed.
export query performers(user: User) -> List<Performer> {
  db = database.state()
  ids = access.roster(db, database.members(), user).filter(id => db.limits.has(id))
  ids.map(id => Performer { id, name: account.name_of(db, id) })
}
