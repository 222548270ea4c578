// What managers do. A proposal needn't fit, since it books nothing until it's accepted.
import calls { Edit, Seen }
import json { Json }
import time { Date }
import server/backend { Tx, User }
import ./access
import ./bookings
import ./calendar
import ./job { Job, Status }
import ./jobs { Offer, Terms }
import ./state { Note, State }

// Returns the new job's id.
export mutation propose(
  user: User,
  edit db: State,
  edit tx: Tx,
  performer_id: Text,
  terms: Terms,
) -> Text {
  claim succeeds == (user.role >= 1 and can_be_asked(old db, old tx, performer_id, terms.date))
  claim if succeeds {
    db.jobs.row(result) is some(saved)
      and (saved.performer_id, saved.terms, saved.status) == (performer_id, terms, :proposed)
      and bookings.changes_only(result, old db, db)
  }

  access.check_is_manager(user)
  check_can_be_asked(db, tx, performer_id, terms.date)
  id = tx.new_id()
  if db.jobs.has(id) { panic("a new id is never in use") }
  proposal = Job { performer_id, manager_id: user.id, terms, points: terms.points() }
  bookings.save_job(edit db, edit tx, id, proposal, :propose)
  id
}

// Any change makes the job a proposal again. `seen_status` keeps a manager from undoing an answer
// that they haven't seen.
export mutation change(
  user: User,
  edit db: State,
  edit tx: Tx,
  id: Text,
  seen_status: Seen<Status>,
  edited: Edit<Terms>,
) -> Terms {
  claim succeeds
    == ((old db).jobs.row(id) is some(was)
      and was.status == seen_status.value
      and may_change(old db, user, old tx.now, was)
      and (some(edited.over(was.terms)) catch _ { none }) is some(wanted)
      and can_be_asked(old db, old tx, was.performer_id, wanted.date))
  claim if succeeds {
    (old db).jobs.row(id) is some(was)
      and result == edited.over(was.terms)
      and is_asked_again(was, db.jobs.row(id), result)
  }

  claim bookings.changes_only(id, old db, db)

  access.check_is_manager(user)
  saved = access.job_to(db, user, id, :change, calendar.today(db.time_zone, tx.now))
  seen_status.check_unchanged(saved.status)
  terms = edited.over(saved.terms)
  propose_again(edit db, edit tx, id, saved, terms)
  terms
}

// A manager is held to the offer alone, however many steps the job took to get there. `page_steps`
// is never sent, and only lets their page stop one press after a change that was undone.
pub data ShownOffer { offer: Offer, page_steps: Int? = none }

pub ShownOffer is Json { skip page_steps }

export mutation move(user: User, edit db: State, edit tx: Tx, seen: Seen<ShownOffer>, date: Date) {
  spec offer = seen.value.offer
  claim succeeds
    == ((old db).jobs.row(offer.id) is some(was)
      and jobs.shows(offer, offer.id, was)
      and may_change(old db, user, old tx.now, was)
      and can_be_asked(old db, old tx, was.performer_id, date))
  claim if succeeds {
    (old db).jobs.row(offer.id) is some(was)
      and is_asked_again(was, db.jobs.row(offer.id), job.Terms { ..was.terms, date })
  }

  claim bookings.changes_only(offer.id, old db, db)

  access.check_is_manager(user)
  id = seen.value.offer.id
  saved = access.job_to(db, user, id, :change, calendar.today(db.time_zone, tx.now))
  check_unchanged(seen.value.offer, saved)
  propose_again(edit db, edit tx, id, saved, job.Terms { ..saved.terms, date })
}

export mutation cancel(
  user: User,
  edit db: State,
  edit tx: Tx,
  seen: Seen<ShownOffer>,
  note: Note,
) {
  spec offer = seen.value.offer
  claim succeeds
    == ((old db).jobs.row(offer.id) is some(was)
      and jobs.shows(offer, offer.id, was)
      and may_change(old db, user, old tx.now, was))
  claim if succeeds { db.jobs.row(offer.id)?.status == :canceled }
  claim db.jobs.row(offer.id)?.terms == (old db).jobs.row(offer.id)?.terms
  claim bookings.changes_only(offer.id, old db, db)

  access.check_is_manager(user)
  id = seen.value.offer.id
  saved = access.job_to(db, user, id, :cancel, calendar.today(db.time_zone, tx.now))
  check_unchanged(seen.value.offer, saved)
  canceled = Job { ..saved, status: :canceled, asked_date: none }
  bookings.save_job(edit db, edit tx, id, canceled, :cancel, note: note)
}

fn check_unchanged(shown: Offer, saved: Job) {
  Seen.of(shown).check_unchanged(Offer(shown.id, saved))
}

// The user is the job's manager or an admin, and the job isn't canceled, under way or done.
spec fn may_change(db: State, user: User, now: Moment, saved: Job) -> Bool {
  has_begun = saved.status == :accepted and saved.day() <= calendar.today(db.time_zone, now)
  (user.role >= 5 or (user.role >= 1 and user.id == saved.manager_id))
    and saved.status != :canceled
    and not has_begun
}

// The date is in the year ahead, and the performer is at the agency and has a limit.
spec fn can_be_asked(db: State, tx: Tx, performer_id: Str, date: Date) -> Bool {
  0 <= date.day_number() - calendar.today(db.time_zone, tx.now) <= 365
    and tx.members.get(performer_id) is some(member)
    and (member.role, member.disabled) == (0, false)
    and db.limits.row(performer_id) is not none
}

// The job has these terms, and waits for an answer unless they're the very ones that were accepted.
spec fn is_asked_again(was: Job, saved: Job?, terms: Terms) -> Bool {
  is_agreed = was.status == :accepted and was.terms == terms
  saved is some(job)
    and job.terms == terms
    and job.status == if is_agreed { :accepted } else { :proposed }
}

fn propose_again(edit db: State, edit tx: Tx, id: Str, saved: Job, terms: Terms) {
  check_can_be_asked(db, tx, saved.performer_id, terms.date)

  // Saving the form as it was mustn't undo an acceptance.
  if terms == saved.terms and saved.status is :proposed | :accepted { return }
  proposal = Job { ..saved, terms, points: terms.points(), status: :proposed, asked_date: none }
  bookings.save_job(edit db, edit tx, id, proposal, :change)
}

fn check_can_be_asked(db: State, tx: Tx, performer_id: Str, date: Date) {
  calendar.open_days(db.time_zone, tx.now).check(date, "date")
  if access.has_performer_left(tx.members, performer_id) {
    fail calls.invalid("That person isn't one of the agency's performers.")
  }

  if not db.limits.has(performer_id) { fail calls.invalid("They haven't chosen a limit yet.") }
}
