// What performers do with the jobs that are proposed to them.
import calls { Seen }
import time { Date }
import server/backend { Tx, User }
import ../share/refusals
import ./accept_all_spec {
  accepts_only, is_as_read, is_settled, is_tally_of, keeps_room, records_accepts,
}
import ./access
import ./bookings
import ./calendar
import ./calendar { OpenDays }
import ./fit
import ./fit_spec
import ./job { Action, Job, Status }
import ./jobs { Offer }
import ./loads
import ./state { Note, State }

// A job as its performer read it, with the number of steps that its history then had. An answer is
// refused if there's been another since, even if the job has been changed back.
pub data Reading { offer: Offer, steps: Int }

// The room is worked out in the same transaction that takes it, so two jobs can't both get it.
export mutation accept(user: User, edit db: State, edit tx: Tx, seen: Seen<Reading>) {
  spec offer = seen.value.offer

  // The rules would all hold if every job were refused, so this claims exactly when one isn't.
  claim succeeds
    == ((old db).jobs.row(offer.id) is some(was)
      and may_answer(old db, user, old tx.now, seen.value, :proposed)
      and fit_spec.has_room(old db, user.id, none, was.day(), was.points))

  // The performer is booked for just what they read, to the last word of the brief.
  claim if succeeds {
    db.jobs.row(offer.id) is some(booked)
      and (booked.performer_id, booked.status) == (user.id, :accepted)
      and (booked.terms, booked.points) == (offer.terms, offer.points)
  }

  claim bookings.changes_only(offer.id, old db, db)

  open = calendar.open_days(db.time_zone, tx.now)
  proposal = job_as_read(db, user, seen, :accept, open)
  check_room(db, user, open, proposal)
  accepted = Job { ..proposal, status: :accepted }
  bookings.save_job(edit db, edit tx, seen.value.offer.id, accepted, :accept)
}

fn check_room(db: State, user: User, open: OpenDays, proposal: Job) {
  proved require proposal.performer_id == user.id and open.last == open.today + 365
  claim succeeds == fit_spec.has_room(db, user.id, none, proposal.day(), proposal.points)

  judged = fit.of_job(db, user, open, proposal)
  if judged.verdict != :fits { fail calls.invalid(judged.refusal()) }
}

// One of many jobs that are sent back at once. It has no Offer, since their briefs could outgrow a
// request. `steps` is as in a Reading, or none if the performer hasn't read the job at all.
pub data ListedJob { id: Text, steps: Int? }

pub data Tally { jobs: Int = 0, points: Int = 0 }

// Accepts the proposals that the performer was shown as fitting, in the order given. They may not
// fit together, so one that has no room by its turn goes on waiting. Returns what was accepted.
export mutation accept_all(
  user: User,
  edit db: State,
  edit tx: Tx,
  seen: Seen<List<ListedJob>>,
) -> Tally {
  spec are_as_read = every shown in seen.value { is_as_read(old db, user, old tx.now, shown) }
  claim if succeeds { user.role == 0 and are_as_read }
  claim if user.role == 0 and are_as_read and db.limits.row(user.id) is not none { succeeds }

  // The harm to avoid: a job that's declined, or someone else's, or accepted without being read.
  claim accepts_only(seen.value, user, old db, db)

  // The rules would all hold if none were accepted, so this claims that none with room is left.
  claim if succeeds {
    every shown in seen.value { is_settled(db, user, shown.id) }
  }

  claim if succeeds { is_tally_of(result, old db, db) }
  claim bookings.keeps_totals(old db, db)
  claim identical(db.limits, (old db).limits)
    and identical(db.days_off, (old db).days_off)
    and identical(db.own_work, (old db).own_work)

  access.check_may_answer(user)
  check_as_read(db, user, tx.now, seen)
  var tally = Tally {}
  for at, shown in seen.value {
    invariant (tx.user_id, tx.role, tx.now) == (old tx.user_id, old tx.role, old tx.now)
    invariant bookings.keeps_totals(old db, db)
    invariant accepts_only(seen.value, user, old db, db)
    invariant every i in 0..at { is_settled(db, user, seen.value[i].id) }
    invariant is_tally_of(tally, old db, db)
    invariant keeps_room(user.id, old db, db)
    invariant records_accepts(user.id, old tx, old db, db)

    proposal = access.job(db, user, shown.id)
    if proposal.status != :proposed { continue }  // It was listed twice.
    if not has_room(db, user, proposal) { continue }
    bookings.save_job(edit db, edit tx, shown.id, Job { ..proposal, status: :accepted }, :accept)
    tally = Tally { jobs: tally.jobs + 1, points: tally.points + proposal.points }
  }

  tally
}

fn check_as_read(db: State, user: User, now: Moment, seen: Seen<List<ListedJob>>) {
  proved require user.role == 0
  claim succeeds == every shown in seen.value { is_as_read(db, user, now, shown) }

  today = calendar.today(db.time_zone, now)
  for at, shown in seen.value {
    invariant every i in 0..at { is_as_read(db, user, now, seen.value[i]) }

    is_waiting = access.job(db, user, shown.id).stage(today) == :waiting
    if not is_waiting or shown.steps != jobs.step_count(db, shown.id) {
      fail refusals.proposals_changed()
    }
  }
}

// This reads five days, where `check_room` reads a year so that it can offer another date.
fn has_room(db: State, user: User, proposal: Job) -> Bool {
  claim succeeds == (db.limits.row(user.id) is not none)
  claim if succeeds {
    result == fit_spec.has_room(db, user.id, none, proposal.day(), proposal.points)
  }

  day = proposal.day()
  loads.schedule_of(db, user, user.id, day, day).fits(day, proposal.points)
}

export mutation decline(
  user: User,
  edit db: State,
  edit tx: Tx,
  seen: Seen<Reading>,
  asked_date: Date?,
  note: Note,
) {
  spec offer = seen.value.offer
  claim succeeds
    == (may_answer(old db, user, old tx.now, seen.value, :proposed)
      and may_ask_for(old db, old tx.now, asked_date))
  claim if succeeds {
    db.jobs.row(offer.id) is some(saved)
      and (saved.status, saved.asked_date) == (:declined, asked_date)
  }

  claim bookings.changes_only(offer.id, old db, db)

  open = calendar.open_days(db.time_zone, tx.now)
  proposal = job_as_read(db, user, seen, :decline, open)
  if asked_date is some(date) { open.check(date, "asked_date") }
  declined = Job { ..proposal, status: :declined, asked_date }
  bookings.save_job(edit db, edit tx, seen.value.offer.id, declined, :decline, note: note)
}

export mutation withdraw(
  user: User,
  edit db: State,
  edit tx: Tx,
  seen: Seen<Reading>,
  asked_date: Date?,
  note: Note,
) {
  spec offer = seen.value.offer
  claim succeeds
    == (may_answer(old db, user, old tx.now, seen.value, :accepted)
      and may_ask_for(old db, old tx.now, asked_date))
  claim if succeeds {
    db.jobs.row(offer.id) is some(saved)
      and (saved.status, saved.asked_date) == (:withdrawn, asked_date)
  }

  claim bookings.changes_only(offer.id, old db, db)

  open = calendar.open_days(db.time_zone, tx.now)
  accepted = job_as_read(db, user, seen, :withdraw, open)
  if asked_date is some(date) { open.check(date, "asked_date") }
  withdrawn = Job { ..accepted, status: :withdrawn, asked_date }
  bookings.save_job(edit db, edit tx, seen.value.offer.id, withdrawn, :withdraw, note: note)
}

fn job_as_read(db: State, user: User, seen: Seen<Reading>, action: Action, open: OpenDays) -> Job {
  spec offer = seen.value.offer
  claim if succeeds {
    db.jobs.row(offer.id) == some(result) and jobs.shows(offer, offer.id, result)
  }

  id = seen.value.offer.id
  saved = access.job_to(db, user, id, action, open.today)
  seen.check_unchanged(Reading { offer: Offer(id, saved), steps: jobs.step_count(db, id) })
  saved
}

// The job is the performer's own, is still as they read it, and isn't in the past.
spec fn may_answer(db: State, user: User, now: Moment, reading: Reading, status: Status) -> Bool {
  id = reading.offer.id
  db.jobs.row(id) is some(saved)
    and (saved.performer_id, saved.status, user.role) == (user.id, status, 0)
    and jobs.shows(reading.offer, id, saved)
    and reading.steps == db.history.count_by(it => it.job, id)
    and saved.day() >= calendar.today(db.time_zone, now)
}

spec fn may_ask_for(db: State, now: Moment, asked_date: Date?) -> Bool {
  date = asked_date else return true
  0 <= date.day_number() - calendar.today(db.time_zone, now) <= 365
}
