// The streams and practice that a performer schedules for themselves. As with limits, no export
// takes a performer's id.
import calls { Edit, Seen }
import time { Date, DayNumber }
import server/backend { Now, Tx, User }
import ../share/scoring { Points }
import ./access
import ./bookings
import ./calendar
import ./calendar { OpenDays }
import ./entry { Entry, EntryTerms }
import ./fit { Fit }
import ./state { State }

pub type Terms = EntryTerms

// Returns the new entry's id.
export mutation add(user: User, edit db: State, edit tx: Tx, terms: Terms) -> Text {
  check_may_add(db, user)
  check_may_save(db, user, calendar.open_days(db.time_zone, tx.now), terms, replaced: none)
  id = tx.new_id()
  bookings.add_entry(edit db, user, id, Entry { terms, points: terms.points() })
  id
}

fn check_may_add(db: State, user: User) {
  access.check_is_performer(user)
  if not db.limits.has(user.id) { fail calls.invalid("Choose your limit first.") }
}

// ## Repeating weekly

// Adds an entry on each date that fits, and returns every date's verdict.
export mutation add_weekly(
  user: User,
  edit db: State,
  edit tx: Tx,
  terms: Terms,
  until: Date,
) -> List<Fit> {
  check_may_add(db, user)
  open = calendar.open_days(db.time_zone, tx.now)
  check_may_repeat(open, terms.date, until)
  points = terms.points()
  fits = weekly_fits(db, user, open, terms.date, until, points)
  if fits.all(fit => fit.verdict != :fits) {
    fail calls.invalid("None of those dates fits, so nothing was saved.")
  }

  // They're a week apart, so no stretch has two of them, and none takes another's room.
  series_id = tx.new_id()
  for fit in fits {
    if fit.verdict != :fits { continue }
    entry = Entry { terms: EntryTerms { ..terms, date: fit.date }, points, series_id }
    bookings.add_entry(edit db, user, tx.new_id(), entry)
  }

  fits
}

// The verdicts that `add_weekly` would go by now. There are none if it would refuse these dates.
export query preview_weekly(
  user: User,
  db: State,
  now: Now,
  first: Date,
  until: Date,
  points: Points,
) -> List<Fit> {
  check_may_add(db, user)
  open = calendar.open_days(db.time_zone, now)
  check_may_repeat(open, first, until) catch _ { return [] }
  weekly_fits(db, user, open, first, until, points)
}

fn check_may_repeat(open: OpenDays, first: Date, until: Date) {
  if first.day_number() <= open.today {
    fail calls.invalid("Only work for tomorrow or later can repeat.", field: "date")
  }

  open.check(first, "date")
  if until < first {
    fail calls.invalid("This can't be before the first date.", field: "until")
  }

  open.check(until, "until")
}

fn weekly_fits(
  db: State,
  user: User,
  open: OpenDays,
  first: Date,
  until: Date,
  points: Points,
) -> List<Fit> {
  schedule = access.schedule(db, user, user.id, open.today, open.last)
  count = (until.day_number() - first.day_number()) / 7 + 1
  List.filled_by(count, week => Fit(schedule, open, first.day_number() + 7 * week, points))
}

// ## Changing an entry

// The page sends this back in place of an id, so that an entry isn't removed if it has been changed
// on another device.
pub data EntryCard { key id: Text, terms: Terms, points: Int, is_weekly: Bool, may_change: Bool }

fn EntryCard.new(user: User, today: DayNumber, id: Str, saved: Entry) -> EntryCard {
  may_change = access.may_change_entry(user, saved, today)
  EntryCard {
    id,
    terms: saved.terms,
    points: saved.points,
    is_weekly: saved.series_id is not none,
    may_change,
  }
}

export query one(user: User, db: State, now: Now, id: Text) -> EntryCard {
  EntryCard(user, calendar.today(db.time_zone, now), id, access.entry(db, user, id))
}

export mutation change(
  user: User,
  edit db: State,
  now: Now,
  id: Text,
  edited: Edit<Terms>,
) -> Terms {
  open = calendar.open_days(db.time_zone, now)
  saved = access.entry_to_change(db, user, id, open.today)
  terms = edited.over(saved.terms)
  check_may_save(db, user, open, terms, replaced: saved)
  bookings.remove_entry(edit db, user, id)
  bookings.add_entry(edit db, user, id, Entry { ..saved, terms, points: terms.points() })
  terms
}

export mutation remove(user: User, edit db: State, now: Now, seen: Seen<EntryCard>) {
  _ = entry_as_seen(db, user, calendar.today(db.time_zone, now), seen)
  bookings.remove_entry(edit db, user, seen.value.id)
}

export mutation remove_with_later(user: User, edit db: State, now: Now, seen: Seen<EntryCard>) {
  saved = entry_as_seen(db, user, calendar.today(db.time_zone, now), seen)
  later = access.later_in_series(db, user, saved)
  bookings.remove_entries(edit db, user, later)
  bookings.remove_entry(edit db, user, seen.value.id)
}

fn entry_as_seen(db: State, user: User, today: DayNumber, seen: Seen<EntryCard>) -> Entry {
  saved = access.entry_to_change(db, user, seen.value.id, today)
  seen.check_unchanged(EntryCard(user, today, seen.value.id, saved))
  saved
}

// ## Judging an entry

// Why an entry may be saved whether or not it fits. Work that has been sung tires the voice either
// way, and a change that keeps the date and adds no points makes nothing worse.
pub type Leeway = may_be_sung | adds_nothing

pub data Preview { fit: Fit, leeway: Leeway? }

// For an entry that a performer is still writing, in place of `replaced_id` if they're changing
// one. It's none for a date on which it can't be put.
export query preview(
  user: User,
  db: State,
  now: Now,
  date: Date,
  points: Points,
  replaced_id: Text?,
) -> Preview? {
  check_may_add(db, user)
  (open, day) = (calendar.open_days(db.time_zone, now), date.day_number())
  replaced = if replaced_id is some(id) {
    access.entry_to_change(db, user, id, open.today)
  } else {
    none
  }

  leeway = leeway_for(open, day, points, replaced)
  if leeway is none and not open.has(date) { return none }
  Preview { fit: fit_on(db, user, open, day, points, replaced), leeway }
}

fn check_may_save(db: State, user: User, open: OpenDays, terms: Terms, replaced: Entry?) {
  (day, points) = (terms.date.day_number(), terms.points())
  if leeway_for(open, day, points, replaced) is not none { return }
  if day < open.today {
    fail calls.invalid("Own work can only be recorded up to two days late.", field: "date")
  }

  open.check(terms.date, "date")
  fit = fit_on(db, user, open, day, points, replaced)
  if fit.verdict != :fits { fail calls.invalid(fit.refusal()) }
}

fn leeway_for(open: OpenDays, day: Int, points: Points, replaced: Entry?) -> Leeway? {
  if open.today - calendar.days_back <= day <= open.today { return :may_be_sung }
  if replaced is some(was) and was.day() == day and points <= was.points { return :adds_nothing }
  none
}

// How these points would fit once `replaced` had gone.
fn fit_on(
  db: State,
  user: User,
  open: OpenDays,
  day: DayNumber,
  points: Points,
  replaced: Entry?,
) -> Fit {
  var schedule = access.schedule(db, user, user.id, min(day, open.today), max(day, open.last))
  if replaced is some(was) { schedule.leave_out(was.day(), was.points) }
  Fit(schedule, open, day, points)
}
