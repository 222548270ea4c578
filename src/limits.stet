// A performer's own limit. No export takes a performer's id, so there's no way to ask for a change
// to someone else's.
import calls { Edit }
import server/backend { User }
import ./access
import ./state { State }

pub type Limit = state.Limit

// An Edit keeps a form that was left open on one device from undoing a change made on another.
export mutation set(user: User, edit db: State, change: Edit<Limit?>) -> Limit? {
  // The limit that's saved is the one that was typed, even if it's below what's been accepted.
  spec was = (old db).limits.row(user.id)
  claim succeeds == (user.role == 0 and (change.over(was) catch _ { none }) is not none)
  claim if succeeds { db.limits.row(user.id) == change.over(was) }
  claim identical(db.days_off, (old db).days_off) and identical(db.jobs, (old db).jobs)
  claim identical(db.own_work, (old db).own_work)

  access.check_is_performer(user)
  limit = change.over(db.limits.get(user.id)) else fail calls.invalid("Enter a number of points.")
  db.limits.put(user.id, limit)
  limit
}
