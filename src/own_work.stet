// The streams and practice that a performer schedules for themselves. As with limits, no export
// takes a performer's id.
import calls { Edit, Seen }
import time { Date, DayNumber }
import server/backend { Now, Tx, User }
import ../share/scoring { Points }
import ./access
import ./calendar
import ./calendar { OpenDays }
import ./entries
import ./entry { Entry, EntryTerms }
import ./fit { Fit, OldWork }
import ./fit_spec
import ./state { State }

pub type Terms = EntryTerms

// Returns the new entry's id.
export mutation add(user: User, edit db: State, edit tx: Tx, terms: Terms) -> Text {
  claim succeeds
    == (may_add(old db, user)
      and may_be_put(old db, user, calendar.today((old db).time_zone, old tx.now), terms, none))
  claim if succeeds {
    (old db).own_work.row(result) is none
      and access.own_entry(db, user, result) == Entry { terms, points: terms.points() }
      and db.own_work.differs_only_at((old db).own_work, result)
  }

  claim entries.changes_nothing_else(old db, db)

  check_may_add(db, user)
  check_may_save(db, user, calendar.open_days(db.time_zone, tx.now), terms, replaced: none)
  id = tx.new_id()
  entries.add(edit db, user, id, Entry { terms, points: terms.points() })
  id
}

// The date that a new entry's form starts with. Someone who can't add one is told why instead.
export query default_date(user: User, db: State, now: Now) -> Date {
  check_may_add(db, user)
  Date.from_day_number(calendar.today(db.time_zone, now))
}

fn check_may_add(db: State, user: User) {
  access.check_is_performer(user)
  if not db.limits.has(user.id) { fail calls.invalid("Choose your limit first.") }
}

spec fn may_add(db: State, user: User) -> Bool {
  user.role == 0 and db.limits.row(user.id) is not none
}

// ## Repeating weekly

// Adds an entry on each date that fits, and returns every date's verdict.
export mutation add_weekly(
  user: User,
  edit db: State,
  edit tx: Tx,
  terms: Terms,
  until: Date,
) -> List<Fit> {
  spec today = calendar.today((old db).time_zone, old tx.now)
  spec first = terms.date.day_number()
  claim succeeds
    == (may_add(old db, user)
      and today < first <= until.day_number() <= today + 365
      and any week in 0..=(until.day_number() - first) / 7 {
        fit_spec.has_room(old db, user.id, none, first + 7 * week, terms.points())
      })

  claim if succeeds {
    are_weekly_fits(result, old db, user, today, first, until.day_number(), terms.points())
  }

  // The dates that get its points are just those that the performer is told were saved.
  claim if succeeds {
    every key: (Text, Int) {
      (db.own_points.row(key) else 0)
        == ((old db).own_points.row(key) else 0)
          + if key.0 == user.id and is_saved_on(result, first, key.1) { terms.points() } else { 0 }
    }
  }

  // The harm to avoid: dates that each fit alone, and overload a stretch together.
  claim if succeeds {
    every day: Int {
      if is_saved_on(result, first, day) { fit_spec.has_room(db, user.id, none, day, 0) }
    }
  }

  claim entries.keeps_totals(old db, db)
  claim every id: Text {
    identical(db.own_work.row(id), (old db).own_work.row(id))
      or ((old db).own_work.row(id) is none and is_repeat_of(access.own_entry(db, user, id), terms))
  }

  claim entries.changes_nothing_else(old db, db)

  check_may_add(db, user)
  open = calendar.open_days(db.time_zone, tx.now)
  check_may_repeat(open, terms.date, until)
  points = terms.points()
  fits = weekly_fits(db, user, open, terms.date, until, points)
  if fits.all(fit => fit.verdict != :fits) {
    fail calls.invalid("None of those dates fits, so nothing was saved.")
  }

  // They're a week apart, so no stretch has two of them, and none takes another's room.
  series_id = tx.new_id()
  for at, fit in fits {
    invariant entries.keeps_totals(old db, db)
    invariant every key: (Text, Int) {
      (db.own_points.row(key) else 0)
        == ((old db).own_points.row(key) else 0)
          + if key.0 == user.id and is_saved_on(fits[..at], first, key.1) { points } else { 0 }
    }

    invariant every id: Text {
      identical(db.own_work.row(id), (old db).own_work.row(id))
        or ((old db).own_work.row(id) is none
          and is_repeat_of(access.own_entry(db, user, id), terms))
    }

    if fit.verdict != :fits { continue }
    entry = Entry { terms: EntryTerms { ..terms, date: fit.date }, points, series_id }
    entries.add(edit db, user, tx.new_id(), entry)
  }

  fits
}

// `fits` has a verdict for each week from `first` on.
spec fn is_saved_on(fits: [Fit], first: Int, day: Int) -> Bool {
  day >= first and (day - first) % 7 == 0 and fits.get((day - first) / 7)?.verdict == :fits
}

// It has these terms, but for its date, which is no earlier.
spec fn is_repeat_of(saved: Entry?, terms: Terms) -> Bool {
  saved is some(entry)
    and entry.terms == EntryTerms { ..terms, date: entry.terms.date }
    and entry.points == terms.points()
    and entry.day() >= terms.date.day_number()
}

// The verdicts that `add_weekly` would go by now. There are none if it would refuse these dates.
export query preview_weekly(
  user: User,
  db: State,
  now: Now,
  first: Date,
  until: Date,
  points: Points,
) -> List<Fit> {
  spec today = calendar.today(db.time_zone, now)
  claim if succeeds and today < first.day_number() <= until.day_number() <= today + 365 {
    are_weekly_fits(result, db, user, today, first.day_number(), until.day_number(), points)
  }

  check_may_add(db, user)
  open = calendar.open_days(db.time_zone, now)
  check_may_repeat(open, first, until) catch _ { return [] }
  weekly_fits(db, user, open, first, until, points)
}

fn check_may_repeat(open: OpenDays, first: Date, until: Date) {
  claim succeeds == (open.today < first.day_number() <= until.day_number() <= open.last)

  if first.day_number() <= open.today {
    fail calls.invalid("Only work for tomorrow or later can repeat.", field: "date")
  }

  open.check(first, "date")
  if until < first {
    fail calls.invalid("This can't be before the first date.", field: "until")
  }

  open.check(until, "until")
}

fn weekly_fits(
  db: State,
  user: User,
  open: OpenDays,
  first: Date,
  until: Date,
  points: Points,
) -> List<Fit> {
  proved require open.today < first.day_number() <= until.day_number() <= open.last
    and open.last == open.today + 365
  claim succeeds == (db.limits.row(user.id) is not none)
  claim if succeeds {
    are_weekly_fits(result, db, user, open.today, first.day_number(), until.day_number(), points)
  }

  count = (until.day_number() - first.day_number()) / 7 + 1
  List.filled_by(count, week => fit_on(db, user, open, first.day_number() + 7 * week, points, none))
}

// There's a true verdict for `first`, and for every seventh day after it up to `until`.
spec fn are_weekly_fits(
  fits: [Fit],
  db: State,
  user: User,
  today: Int,
  first: Int,
  until: Int,
  points: Int,
) -> Bool {
  fits.size == (until - first) / 7 + 1 and every week in 0..fits.size {
    fit_spec.is_told_truly(fits[week], db, user.id, none, today, first + 7 * week, points)
  }
}

// ## Changing an entry

// The page sends this back in place of an id, so that an entry isn't removed if it has been changed
// on another device.
pub data EntryCard { key id: Text, terms: Terms, points: Int, is_weekly: Bool, may_change: Bool }

fn EntryCard.new(user: User, today: DayNumber, id: Str, saved: Entry) -> EntryCard {
  may_change = access.may_change_entry(user, saved, today)
  EntryCard {
    id,
    terms: saved.terms,
    points: saved.points,
    is_weekly: saved.series_id is not none,
    may_change,
  }
}

export query one(user: User, db: State, now: Now, id: Text) -> EntryCard {
  EntryCard(user, calendar.today(db.time_zone, now), id, access.entry(db, user, id))
}

export mutation change(
  user: User,
  edit db: State,
  now: Now,
  id: Text,
  edited: Edit<Terms>,
) -> Terms {
  spec before = access.own_entry(old db, user, id)
  claim succeeds
    == (before is some(was)
      and may_change(old db, user, now, was)
      and (some(edited.over(was.terms)) catch _ { none }) is some(wanted)
      and may_be_put(old db, user, calendar.today((old db).time_zone, now), wanted, was))
  claim if succeeds {
    before is some(was)
      and result == edited.over(was.terms)
      and access.own_entry(db, user, id)
        == Entry { terms: result, points: result.points(), series_id: was.series_id }
  }

  claim db.own_work.differs_only_at((old db).own_work, id)
  claim entries.changes_nothing_else(old db, db)

  open = calendar.open_days(db.time_zone, now)
  saved = access.entry_to_change(db, user, id, open.today)
  terms = edited.over(saved.terms)
  check_may_save(db, user, open, terms, replaced: saved)
  entries.remove(edit db, user, id)
  entries.add(edit db, user, id, Entry { ..saved, terms, points: terms.points() })
  terms
}

export mutation remove(user: User, edit db: State, now: Now, seen: Seen<EntryCard>) {
  claim succeeds == may_remove(old db, user, now, seen.value)
  claim if succeeds { db.own_work.row(seen.value.id) is none }
  claim db.own_work.differs_only_at((old db).own_work, seen.value.id)
  claim entries.changes_nothing_else(old db, db)

  _ = entry_as_seen(db, user, calendar.today(db.time_zone, now), seen)
  entries.remove(edit db, user, seen.value.id)
}

export mutation remove_with_later(user: User, edit db: State, now: Now, seen: Seen<EntryCard>) {
  claim succeeds == may_remove(old db, user, now, seen.value)
  claim if succeeds {
    access.own_entry(old db, user, seen.value.id) is some(chosen) and every id: Text {
      goes = id == seen.value.id
        or (access.own_entry(old db, user, id) is some(other) and entries.follows(other, chosen))
      identical(db.own_work.row(id), if goes { none } else { (old db).own_work.row(id) })
    }
  }

  claim entries.changes_nothing_else(old db, db) and entries.keeps_totals(old db, db)

  saved = entry_as_seen(db, user, calendar.today(db.time_zone, now), seen)
  later = entries.later_in_series(db, user, saved)
  entries.remove_all(edit db, user, later)
  entries.remove(edit db, user, seen.value.id)
}

fn entry_as_seen(db: State, user: User, today: DayNumber, seen: Seen<EntryCard>) -> Entry {
  saved = access.entry_to_change(db, user, seen.value.id, today)
  seen.check_unchanged(EntryCard(user, today, seen.value.id, saved))
  saved
}

spec fn may_change(db: State, user: User, now: Moment, own: Entry) -> Bool {
  user.role == 0 and calendar.today(db.time_zone, now) - own.day() <= 2
}

// The entry is the performer's own, can still be changed, and is as they saw it.
spec fn may_remove(db: State, user: User, now: Moment, seen: EntryCard) -> Bool {
  access.own_entry(db, user, seen.id) is some(saved)
    and may_change(db, user, now, saved)
    and (seen.terms, seen.points) == (saved.terms, saved.points)
    and (seen.is_weekly, seen.may_change) == (saved.series_id is not none, true)
}

// ## Judging an entry

// Why an entry may be saved whether or not it fits. Work that has been sung tires the voice either
// way, and a change that keeps the date and adds no points makes nothing worse.
pub type Leeway = may_be_sung | adds_nothing

pub data Preview { fit: Fit, leeway: Leeway? }

// For an entry that a performer is still writing, in place of `replaced_id` if they're changing
// one. It's none for a date on which it can't be put.
export query preview(
  user: User,
  db: State,
  now: Now,
  date: Date,
  points: Points,
  replaced_id: Text?,
) -> Preview? {
  spec today = calendar.today(db.time_zone, now)
  spec was = if replaced_id is some(id) { access.own_entry(db, user, id) } else { none }
  claim if succeeds {
    needs_no_room = has_leeway(today, date.day_number(), points, was)
    (result is not none) == (needs_no_room or today < date.day_number() <= today + 365)
      and if result is some(shown) {
        (shown.leeway is not none) == needs_no_room
          and fit_spec.is_told_truly(
            shown.fit,
            db,
            user.id,
            fit_spec.replaced_entry(was),
            today,
            date.day_number(),
            points,
          )
      }
  }

  check_may_add(db, user)
  (open, day) = (calendar.open_days(db.time_zone, now), date.day_number())
  replaced = if replaced_id is some(id) {
    access.entry_to_change(db, user, id, open.today)
  } else {
    none
  }

  leeway = leeway_for(open, day, points, replaced)
  if leeway is none and not open.has(date) { return none }
  Preview { fit: fit_on(db, user, open, day, points, replaced), leeway }
}

fn check_may_save(db: State, user: User, open: OpenDays, terms: Terms, replaced: Entry?) {
  proved require open.last == open.today + 365
  claim succeeds == may_be_put(db, user, open.today, terms, replaced)

  (day, points) = (terms.date.day_number(), terms.points())
  if leeway_for(open, day, points, replaced) is not none { return }
  if day < open.today {
    fail calls.invalid("Own work can only be recorded up to two days late.", field: "date")
  }

  open.check(terms.date, "date")
  fit = fit_on(db, user, open, day, points, replaced)
  if fit.verdict != :fits { fail calls.invalid(fit.refusal()) }
}

spec fn may_be_put(db: State, user: User, today: Int, terms: Terms, was: Entry?) -> Bool {
  day = terms.date.day_number()
  has_leeway(today, day, terms.points(), was)
    or (today < day <= today + 365
      and fit_spec.has_room(db, user.id, fit_spec.replaced_entry(was), day, terms.points()))
}

// It's for today or the two days before, or it keeps the date of `was` and adds no points.
spec fn has_leeway(today: Int, day: Int, points: Int, was: Entry?) -> Bool {
  0 <= today - day <= 2 or (was is some(entry) and entry.day() == day and entry.points >= points)
}

fn leeway_for(open: OpenDays, day: Int, points: Points, replaced: Entry?) -> Leeway? {
  if open.today - calendar.days_back <= day <= open.today { return :may_be_sung }
  if replaced is some(was) and was.day() == day and points <= was.points { return :adds_nothing }
  none
}

// How these points would fit once `replaced` had gone.
fn fit_on(
  db: State,
  user: User,
  open: OpenDays,
  day: DayNumber,
  points: Points,
  replaced: Entry?,
) -> Fit {
  proved require open.last == open.today + 365

  old_work = replaced.map(was => OldWork { day: was.day(), points: was.points })
  fit.of_work(db, user, open, user.id, day, points, replaced: old_work)
}
