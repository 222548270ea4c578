// What performers do with the jobs that are proposed to them.
import calls { Seen }
import time { Date, DayNumber }
import server/backend { Tx, User }
import ./access
import ./bookings
import ./calendar
import ./calendar { OpenDays }
import ./fit { Fit }
import ./fit_spec
import ./job { Action, Job, Status }
import ./jobs { Offer, Revision }
import ./state { Note, State }

// The room is worked out in the same transaction that takes it, so two jobs can't both get it.
export mutation accept(user: User, edit db: State, edit tx: Tx, seen: Seen<Offer>) {
  // The rules would all hold if every job were refused, so this claims exactly when one isn't.
  claim succeeds
    == ((old db).jobs.row(seen.value.id) is some(was)
      and may_answer(old db, user, old tx.now, seen.value, :proposed)
      and fit_spec.has_room(old db, user.id, none, was.day(), was.points))

  // The performer is booked for just what they read, to the last word of the brief.
  claim if succeeds {
    db.jobs.row(seen.value.id) is some(booked)
      and (booked.performer_id, booked.status) == (user.id, :accepted)
      and (booked.terms, booked.points) == (seen.value.terms, seen.value.points)
  }

  claim bookings.changes_only(seen.value.id, old db, db)

  open = calendar.open_days(db.time_zone, tx.now)
  proposal = job_as_seen(db, user, seen, :accept, open)
  check_room(db, user, open, proposal)
  bookings.save(edit db, edit tx, seen.value.id, Job { ..proposal, status: :accepted }, :accept)
}

fn check_room(db: State, user: User, open: OpenDays, proposal: Job) {
  proved require proposal.performer_id == user.id and proposal.day() >= open.today
  claim succeeds == fit_spec.has_room(db, user.id, none, proposal.day(), proposal.points)

  schedule = fit.schedule_for(db, user, open, proposal)
  if schedule.fits(proposal.day(), proposal.points) { return }
  fail calls.invalid(Fit(schedule, open, proposal.day(), proposal.points).refusal())
}

pub data Tally { jobs: Int = 0, points: Int = 0 }

// Accepts the proposals that the performer was shown as fitting, in the order given. They may not
// fit together, so one that has no room by its turn goes on waiting. Returns what was accepted.
export mutation accept_all(
  user: User,
  edit db: State,
  edit tx: Tx,
  seen: Seen<List<Revision>>,
) -> Tally {
  access.check_may_answer(user)
  today = calendar.today(db.time_zone, tx.now)
  seen.check_unchanged(
    seen.value.filter(shown => is_still_waiting(db, user, today, shown)),
    message: "Your proposals have changed, so none was accepted. Look them over, and try again.",
  )

  var tally = Tally {}
  for shown in seen.value {
    proposal = access.job(db, user, shown.id)
    if proposal.status != :proposed { continue }  // It was listed twice.
    day = proposal.day()
    if not access.schedule(db, user, user.id, day, day).fits(day, proposal.points) { continue }
    bookings.save(edit db, edit tx, shown.id, Job { ..proposal, status: :accepted }, :accept)
    tally = Tally { jobs: tally.jobs + 1, points: tally.points + proposal.points }
  }

  tally
}

fn is_still_waiting(db: State, user: User, today: DayNumber, shown: Revision) -> Bool {
  access.job(db, user, shown.id).stage(today) == :waiting and Revision(db, shown.id) == shown
}

export mutation decline(
  user: User,
  edit db: State,
  edit tx: Tx,
  seen: Seen<Offer>,
  asked_date: Date?,
  note: Note,
) {
  claim succeeds
    == (may_answer(old db, user, old tx.now, seen.value, :proposed)
      and may_ask_for(old db, old tx.now, asked_date))
  claim if succeeds {
    db.jobs.row(seen.value.id) is some(saved)
      and (saved.status, saved.asked_date) == (:declined, asked_date)
  }

  claim bookings.changes_only(seen.value.id, old db, db)

  open = calendar.open_days(db.time_zone, tx.now)
  proposal = job_as_seen(db, user, seen, :decline, open)
  if asked_date is some(date) { open.check(date, "asked_date") }
  declined = Job { ..proposal, status: :declined, asked_date }
  bookings.save(edit db, edit tx, seen.value.id, declined, :decline, note: note)
}

export mutation withdraw(
  user: User,
  edit db: State,
  edit tx: Tx,
  seen: Seen<Offer>,
  asked_date: Date?,
  note: Note,
) {
  claim succeeds
    == (may_answer(old db, user, old tx.now, seen.value, :accepted)
      and may_ask_for(old db, old tx.now, asked_date))
  claim if succeeds {
    db.jobs.row(seen.value.id) is some(saved)
      and (saved.status, saved.asked_date) == (:withdrawn, asked_date)
  }

  claim bookings.changes_only(seen.value.id, old db, db)

  open = calendar.open_days(db.time_zone, tx.now)
  accepted = job_as_seen(db, user, seen, :withdraw, open)
  if asked_date is some(date) { open.check(date, "asked_date") }
  withdrawn = Job { ..accepted, status: :withdrawn, asked_date }
  bookings.save(edit db, edit tx, seen.value.id, withdrawn, :withdraw, note: note)
}

fn job_as_seen(db: State, user: User, seen: Seen<Offer>, action: Action, open: OpenDays) -> Job {
  claim if succeeds {
    db.jobs.row(seen.value.id) == some(result) and jobs.shows(seen.value, seen.value.id, result)
  }

  saved = access.job_to(db, user, seen.value.id, action, open.today)
  seen.check_unchanged(Offer(seen.value.id, saved))
  saved
}

// The job is the performer's own, is still as they read it, and isn't in the past.
spec fn may_answer(db: State, user: User, now: Moment, offer: Offer, status: Status) -> Bool {
  db.jobs.row(offer.id) is some(saved)
    and (saved.performer_id, saved.status, user.role) == (user.id, status, 0)
    and jobs.shows(offer, offer.id, saved)
    and saved.day() >= calendar.today(db.time_zone, now)
}

spec fn may_ask_for(db: State, now: Moment, asked_date: Date?) -> Bool {
  date = asked_date else return true
  0 <= date.day_number() - calendar.today(db.time_zone, now) <= 365
}
