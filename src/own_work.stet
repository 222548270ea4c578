// The streams and practice that a performer schedules for themselves. As with limits, no export
// takes a performer's id.
import calls
import time { Date, DayNumber }
import server/backend { Now, Tx, User }
import ../share/scoring { Points }
import ./access
import ./bookings
import ./calendar
import ./calendar { OpenDays }
import ./entry { Entry, EntryTerms }
import ./fit { Fit }
import ./state { State }

pub type Terms = EntryTerms

// Returns the new entry's id.
export mutation add(user: User, edit db: State, edit tx: Tx, terms: Terms) -> Text {
  check_may_add(db, user)
  check_may_save(db, user, calendar.open_days(db.time_zone, tx.now), terms)
  id = tx.new_id()
  bookings.add_entry(edit db, user, id, Entry { terms, points: terms.points() })
  id
}

fn check_may_add(db: State, user: User) {
  access.check_is_performer(user)
  if not db.limits.has(user.id) { fail calls.invalid("Choose your limit first.") }
}

// ## Judging an entry

// Why an entry may be saved whether or not it fits. Work that has been sung tires the voice
// either way.
pub type Leeway = | may_be_sung

pub data Preview { fit: Fit, leeway: Leeway? }

// For an entry that a performer is still writing. It's none for a date on which none can be put.
export query preview(user: User, db: State, now: Now, date: Date, points: Points) -> Preview? {
  check_may_add(db, user)
  (open, day) = (calendar.open_days(db.time_zone, now), date.day_number())
  leeway = leeway_for(open, day)
  if leeway is none and not open.has(date) { return none }
  Preview { fit: fit_on(db, user, open, day, points), leeway }
}

fn check_may_save(db: State, user: User, open: OpenDays, terms: Terms) {
  day = terms.date.day_number()
  if leeway_for(open, day) is not none { return }
  if day < open.today {
    fail calls.invalid("Own work can only be recorded up to two days late.", field: "date")
  }

  open.check(terms.date, "date")
  fit = fit_on(db, user, open, day, terms.points())
  if fit.verdict != :fits { fail calls.invalid(fit.refusal()) }
}

fn leeway_for(open: OpenDays, day: Int) -> Leeway? {
  if open.today - calendar.days_back <= day <= open.today { :may_be_sung } else { none }
}

fn fit_on(db: State, user: User, open: OpenDays, day: DayNumber, points: Points) -> Fit {
  schedule = access.schedule(db, user, user.id, min(day, open.today), max(day, open.last))
  Fit(schedule, open, day, points)
}
