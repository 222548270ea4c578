// What performers do with the jobs that are proposed to them.
import calls { Seen }
import time { Date }
import server/backend { Tx, User }
import ./access
import ./bookings
import ./calendar
import ./calendar { OpenDays }
import ./fit { Fit }
import ./job { Action, Job }
import ./jobs { Offer }
import ./schedule { Schedule }
import ./state { Note, State }

// The room is worked out in the same transaction that takes it, so two jobs can't both get it.
export mutation accept(user: User, edit db: State, edit tx: Tx, seen: Seen<Offer>) {
  // The performer is booked for just what they read, to the last word of the brief.
  claim if succeeds {
    db.jobs.row(seen.value.id) is some(booked)
      and (booked.performer_id, booked.status) == (user.id, :accepted)
      and (booked.terms, booked.points) == (seen.value.terms, seen.value.points)
  }

  claim db.jobs.differs_only_at((old db).jobs, seen.value.id)

  open = calendar.open_days(db.time_zone, tx.now)
  proposal = job_as_seen(db, user, seen, :accept, open)
  check_room(fit.schedule_for(db, user, open, proposal), open, proposal)
  bookings.save(edit db, edit tx, seen.value.id, Job { ..proposal, status: :accepted }, :accept)
}

// The rules would all hold if every job were refused, so this claims exactly when one isn't.
fn check_room(schedule: Schedule, open: OpenDays, proposal: Job) {
  proved require schedule.covers(open.today)
    and schedule.covers(open.last)
    and schedule.covers(proposal.day())
  claim succeeds == schedule.fits(proposal.day(), proposal.points)

  if schedule.fits(proposal.day(), proposal.points) { return }
  fail calls.invalid(Fit(schedule, open, proposal.day(), proposal.points).refusal())
}

export mutation decline(
  user: User,
  edit db: State,
  edit tx: Tx,
  seen: Seen<Offer>,
  asked_date: Date?,
  note: Note,
) {
  open = calendar.open_days(db.time_zone, tx.now)
  proposal = job_as_seen(db, user, seen, :decline, open)
  if asked_date is some(date) { open.check(date, "asked_date") }
  declined = Job { ..proposal, status: :declined, asked_date }
  bookings.save(edit db, edit tx, seen.value.id, declined, :decline, note: note)
}

export mutation withdraw(
  user: User,
  edit db: State,
  edit tx: Tx,
  seen: Seen<Offer>,
  asked_date: Date?,
  note: Note,
) {
  open = calendar.open_days(db.time_zone, tx.now)
  accepted = job_as_seen(db, user, seen, :withdraw, open)
  if asked_date is some(date) { open.check(date, "asked_date") }
  withdrawn = Job { ..accepted, status: :withdrawn, asked_date }
  bookings.save(edit db, edit tx, seen.value.id, withdrawn, :withdraw, note: note)
}

fn job_as_seen(db: State, user: User, seen: Seen<Offer>, action: Action, open: OpenDays) -> Job {
  claim if succeeds {
    db.jobs.row(seen.value.id) == some(result) and jobs.shows(seen.value, seen.value.id, result)
  }

  saved = access.job_to(db, user, seen.value.id, action, open.today)
  seen.check_unchanged(Offer(seen.value.id, saved))
  saved
}
