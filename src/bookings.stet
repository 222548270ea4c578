// The one place where a job is saved, so that the daily totals and the history always follow.
import server/backend { Tx }
import server/private_rows { Private }
import ./job { Action, Job, Step }
import ./rules
import ./state { Note, State }

pub fn save_job(edit db: State, edit tx: Tx, id: Str, job: Job, action: Action, note: Note = "") {
  // The rules about the history are proved from this. Without it, they're at the prover's limit.
  claim every key: (Text, Text) {
    identical(db.history.row(key), (old db).history.row(key))
      or (key.0 == job.performer_id
        and db.history.row(key) is some(row)
        and row.owner == key.0
        and rules.step_in(row) is some(added)
        and (added.job_id, added.action) == (id, action)
        and (added.date, added.points) == (job.terms.date, job.points))
  }

  claim keeps_totals(old db, db)

  if db.jobs.get(id) is some(previous) { add_points(edit db, previous, -previous.booked_points()) }
  add_points(edit db, job, job.booked_points())
  db.jobs.put(id, job)

  step = Step {
    job_id: id,
    actor_id: tx.user_id,
    at: tx.now,
    action,
    date: job.terms.date,
    points: job.points,
    note,
  }

  db.history.insert((job.performer_id, tx.new_id()), Private(job.performer_id, step))
}

// The rules let a performer's call change anything of theirs, and an admin's any job. So each
// mutation claims this too: no other job has changed, and nor has any limit, day off or own work.
pub spec fn changes_only(id: Str, before: State, after: State) -> Bool {
  after.jobs.differs_only_at(before.jobs, id)
    and identical(after.limits, before.limits)
    and identical(after.days_off, before.days_off)
    and identical(after.own_work, before.own_work)
}

fn add_points(edit db: State, job: Job, points: Int) {
  if points == 0 { return }
  key = (job.performer_id, Int(job.day()))
  db.booked.put(key, (db.booked.get(key) else 0) + points)
}

// Each day's total has moved by as much as its jobs. The rule about those totals is proved from
// this, where a loop saves several.
pub spec fn keeps_totals(before: State, after: State) -> Bool {
  after.booked.has_same_origin(before.booked) and every key: (Text, Int) {
    after.jobs.sum_change(before.jobs, job => if rules.booked_key(job) == key {
      job.booked_points()
    } else {
      0
    }) == (after.booked.row(key) else 0) - (before.booked.row(key) else 0)
  }
}
