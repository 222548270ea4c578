// The streams and practice that a performer schedules for themselves. As with limits, no export
// takes a performer's id.
import calls
import server/backend { Tx, User }
import ./access
import ./bookings
import ./calendar
import ./calendar { OpenDays }
import ./entry { Entry, EntryTerms }
import ./fit { Fit }
import ./state { State }

// Returns the new entry's id.
export mutation add(user: User, edit db: State, edit tx: Tx, terms: EntryTerms) -> Text {
  check_may_add(db, user)
  check_new_entry(db, user, calendar.open_days(db.time_zone, tx.now), terms)
  id = tx.new_id()
  bookings.add_entry(edit db, user, id, Entry { terms, points: terms.points() })
  id
}

fn check_may_add(db: State, user: User) {
  access.check_is_performer(user)
  if not db.limits.has(user.id) { fail calls.invalid("Choose your limit first.") }
}

fn check_new_entry(db: State, user: User, open: OpenDays, terms: EntryTerms) {
  day = terms.date.day_number()
  if day < open.today - calendar.days_back {
    fail calls.invalid("Own work can only be recorded up to two days late.", field: "date")
  }

  // It may have been sung already, and then it tires the voice whether or not it fits.
  if day <= open.today { return }
  open.check(terms.date, "date")
  schedule = access.schedule(db, user, user.id, open.today, open.last)
  if schedule.fits(day, terms.points()) { return }
  fail calls.invalid(Fit(schedule, open, day, terms.points()).refusal())
}
