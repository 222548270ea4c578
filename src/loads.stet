// Adds up a performer's saved work into a Schedule, for someone who may see it.
import time { DayNumber }
import server/backend { User }
import ./access
import ./schedule { Schedule }
import ./state { State }

// Reads all that bears on the days from `first` to `last`, which takes in two more on each side.
pub fn schedule_of(
  db: State,
  user: User,
  performer_id: Str,
  first: DayNumber,
  last: DayNumber,
) -> Schedule {
  claim succeeds
    == ((performer_id == user.id or user.role >= 1) and db.limits.row(performer_id) is not none)
  claim if succeeds {
    (result.first, result.last) == (first, last)
      and db.limits.row(performer_id) == some(result.limit)
      and every day in first - 2..last + 3 { has_saved_day(result, db, performer_id, day) }
  }

  limit = access.limit_of(db, user, performer_id)
  var found = Schedule { first, last, limit }

  // One walk is quicker than asking for each of a year's days.
  own_rows = db.own_points.all().from((performer_id, first - 2)).through((performer_id, last + 2))
  own_points = own_rows.to_map()
  for day in first - 2..last + 3 {
    invariant (found.first, found.last, found.limit) == (first, last, limit)
    invariant every earlier in first - 2..day { has_saved_day(found, db, performer_id, earlier) }
    invariant every later: Int {
      if later >= day { not found.loads.has(later) and not found.days_off.has(later) }
    }

    key = (performer_id, day)
    points = (db.booked.get(key) else 0) + (own_points.get(key) else 0)
    if points > 0 { found.loads[day] = points }
    if db.days_off.has(key) { found.days_off.add(day) }
  }

  found
}

spec fn has_saved_day(found: Schedule, db: State, performer_id: Str, day: Int) -> Bool {
  (found.loads.get(day) else 0)
      == (db.booked.row((performer_id, day)) else 0)
        + (db.own_points.row((performer_id, day)) else 0)
    and found.days_off.has(day) == (db.days_off.row((performer_id, day)) is not none)
}
