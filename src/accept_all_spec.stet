// What "Accept all that fit" has to do, in terms of the saved rows. Only claims use this.
import server/backend { Tx, User }
import ./answers { ListedJob, Tally }
import ./calendar
import ./fit_spec
import ./job { Job }
import ./rules
import ./state { State }

// It's the performer's own proposal, has gained no step since they read it, and isn't in the past.
pub spec fn is_as_read(db: State, user: User, now: Moment, shown: ListedJob) -> Bool {
  db.jobs.row(shown.id) is some(saved)
    and (saved.performer_id, saved.status) == (user.id, :proposed)
    and shown.steps == db.history.count_by(it => it.job, shown.id)
    and saved.day() >= calendar.today(db.time_zone, now)
}

// Each job is left alone, or else it's a listed proposal of the user's, and has only been accepted.
pub spec fn accepts_only(listed: [ListedJob], user: User, before: State, after: State) -> Bool {
  every id: Text {
    identical(after.jobs.row(id), before.jobs.row(id))
      or (listed.any(shown => shown.id == id)
        and before.jobs.row(id) is some(was)
        and (was.performer_id, was.status) == (user.id, :proposed)
        and identical(after.jobs.row(id), some(Job { ..was, status: :accepted })))
  }
}

pub spec fn is_settled(db: State, user: User, id: Str) -> Bool {
  db.jobs.row(id) is some(saved)
    and (saved.status == :accepted
      or not fit_spec.has_room(db, user.id, none, saved.day(), saved.points))
}

// It's how many more jobs are accepted, and how many more points.
pub spec fn is_tally_of(tally: Tally, before: State, after: State) -> Bool {
  tally.jobs
      == after.jobs.sum_change(before.jobs, job => if job.status == :accepted { 1 } else { 0 })
    and tally.points == after.jobs.sum_change(before.jobs, job => job.booked_points())
}

// ## For the store's rules
// They're proved of its loop from these two, and from `bookings.keeps_totals`.

// No job that has changed is in a stretch that's over the limit, and no day off has gained points.
pub spec fn keeps_room(performer_id: Str, before: State, after: State) -> Bool {
  spares_days_off = every key: (Text, Int) {
    identical(after.booked.row(key), before.booked.row(key)) or after.days_off.row(key) is none
  }

  spares_days_off and every id: Text {
    identical(after.jobs.row(id), before.jobs.row(id))
      or (after.jobs.row(id) is some(job)
        and fit_spec.has_room(after, performer_id, none, job.day(), 0))
  }
}

// The history has grown if any job has changed, and only by true Accepts.
pub spec fn records_accepts(performer_id: Str, tx: Tx, before: State, after: State) -> Bool {
  gained =
    after.history.count_in(:under(performer_id)) - before.history.count_in(:under(performer_id))
  has_grown = gained >= 0 and every id: Text {
    identical(after.jobs.row(id), before.jobs.row(id)) or gained > 0
  }

  has_grown and every key: (Text, Text) {
    identical(after.history.row(key), before.history.row(key))
      or (before.history.row(key) is none
        and after.history.row(key) is some(row)
        and (key.0, row.owner) == (performer_id, performer_id)
        and rules.step_in(row) is some(step)
        and (step.actor_id, step.at, step.action) == (tx.user_id, tx.now, :accept)
        and before.jobs.row(step.job_id) is not none
        and after.jobs.row(step.job_id) is some(job)
        and (job.performer_id, job.status) == (performer_id, :accepted)
        and (step.date, step.points) == (job.terms.date, job.points))
  }
}
