// The one place where a job or own work is saved, so that the totals and the history always follow.
import server/backend { Tx, User }
import server/private_rows { Private }
import ./access
import ./entry { Entry }
import ./fit_spec
import ./job { Action, Job, Step }
import ./rules
import ./state { Note, State }

pub fn save(edit db: State, edit tx: Tx, id: Str, job: Job, action: Action, note: Note = "") {
  // The rules about the history are proved from this. Without it, they're at the prover's limit.
  claim every key: (Text, Text) {
    identical(db.history.row(key), (old db).history.row(key))
      or (key.0 == job.performer_id
        and db.history.row(key) is some(row)
        and row.owner == key.0
        and rules.step_in(row) is some(added)
        and (added.job_id, added.action) == (id, action)
        and (added.date, added.points) == (job.terms.date, job.points))
  }

  claim keeps_totals(old db, db)

  if db.jobs.get(id) is some(previous) { add_points(edit db, previous, -previous.booked_points()) }
  add_points(edit db, job, job.booked_points())
  db.jobs.put(id, job)

  step = Step {
    job_id: id,
    actor_id: tx.user_id,
    at: tx.now,
    action,
    date: job.terms.date,
    points: job.points,
    note,
  }

  db.history.insert((job.performer_id, tx.new_id()), Private(job.performer_id, step))
}

// The rules let a performer's call change anything of theirs, and an admin's any job. So each
// mutation claims this too: no other job has changed, and nor has any limit, day off or own work.
pub spec fn changes_only(id: Str, before: State, after: State) -> Bool {
  after.jobs.differs_only_at(before.jobs, id)
    and identical(after.limits, before.limits)
    and identical(after.days_off, before.days_off)
    and identical(after.own_work, before.own_work)
}

fn add_points(edit db: State, job: Job, points: Int) {
  if points == 0 { return }
  key = (job.performer_id, Int(job.day()))
  db.booked.put(key, (db.booked.get(key) else 0) + points)
}

pub fn add_entry(edit db: State, user: User, id: Str, entry: Entry) {
  claim (old db).own_work.row(id) is none and access.own_entry(db, user, id) == entry
  claim db.own_work.differs_only_at((old db).own_work, id)
  claim db.own_points.differs_only_at((old db).own_points, (user.id, entry.day()))
  claim fit_spec.own_work_on(db, user.id, entry.day())
    == fit_spec.own_work_on(old db, user.id, entry.day()) + entry.points

  key = (user.id, Int(entry.day()))
  db.own_points.put(key, (db.own_points.get(key) else 0) + entry.points)
  db.own_work.insert(id, Private(user.id, entry))
}

pub fn remove_entry(edit db: State, user: User, id: Str) {
  row = db.own_work.get(id) else panic("the caller has found it")
  entry = access.open_entry(user, row) else panic("the caller has checked whose it is")
  key = (user.id, Int(entry.day()))
  db.own_points.put(key, (db.own_points.get(key) else 0) - entry.points)
  db.own_work.remove(id)
}

pub fn remove_entries(edit db: State, user: User, ids: [Text]) {
  claim every id: Text {
    identical(db.own_work.row(id), if ids.has(id) { none } else { (old db).own_work.row(id) })
  }

  claim every key: (Text, Int) {
    (db.own_points.row(key) else 0) <= ((old db).own_points.row(key) else 0)
  }

  claim keeps_own_totals(old db, db)

  for at, id in ids {
    invariant keeps_own_totals(old db, db)
    invariant every other: Text {
      identical(
        db.own_work.row(other),
        if ids[..at].has(other) { none } else { (old db).own_work.row(other) },
      )
    }

    remove_entry(edit db, user, id)
  }
}

// Each day's total has moved by as much as its entries. The rule about those totals is proved from
// this, where a loop adds or removes several.
pub spec fn keeps_own_totals(before: State, after: State) -> Bool {
  after.own_points.has_same_origin(before.own_points) and every key: (Text, Int) {
    after.own_work.sum_change(before.own_work, row => if rules.total_key(row) == key {
      rules.points_of(row)
    } else {
      0
    }) == (after.own_points.row(key) else 0) - (before.own_points.row(key) else 0)
  }
}

// As with `changes_only`, each mutation of own work claims this.
pub spec fn changes_only_own_work(before: State, after: State) -> Bool {
  identical(after.jobs, before.jobs)
    and identical(after.limits, before.limits)
    and identical(after.days_off, before.days_off)
}

// ## Accepting several jobs
// Where a loop does that, the store's rules are proved from these three.

// Each day's total has moved by as much as its jobs.
pub spec fn keeps_totals(before: State, after: State) -> Bool {
  after.booked.has_same_origin(before.booked) and every key: (Text, Int) {
    after.jobs.sum_change(before.jobs, job => if rules.booked_key(job) == key {
      job.booked_points()
    } else {
      0
    }) == (after.booked.row(key) else 0) - (before.booked.row(key) else 0)
  }
}

// No job that has changed is in a stretch that's over the limit, and no day off has gained points.
pub spec fn keeps_room(performer_id: Str, before: State, after: State) -> Bool {
  spares_days_off = every key: (Text, Int) {
    identical(after.booked.row(key), before.booked.row(key)) or after.days_off.row(key) is none
  }

  spares_days_off and every id: Text {
    identical(after.jobs.row(id), before.jobs.row(id))
      or (after.jobs.row(id) is some(job)
        and fit_spec.has_room(after, performer_id, none, job.day(), 0))
  }
}

// The history has grown if any job has changed, and only by true Accepts.
pub spec fn records_accepts(performer_id: Str, tx: Tx, before: State, after: State) -> Bool {
  gained =
    after.history.count_in(:under(performer_id)) - before.history.count_in(:under(performer_id))
  has_grown = gained >= 0 and every id: Text {
    identical(after.jobs.row(id), before.jobs.row(id)) or gained > 0
  }

  has_grown and every key: (Text, Text) {
    identical(after.history.row(key), before.history.row(key))
      or (before.history.row(key) is none
        and after.history.row(key) is some(row)
        and (key.0, row.owner) == (performer_id, performer_id)
        and rules.step_in(row) is some(step)
        and (step.actor_id, step.at, step.action) == (tx.user_id, tx.now, :accept)
        and before.jobs.row(step.job_id) is not none
        and after.jobs.row(step.job_id) is some(job)
        and (job.performer_id, job.status) == (performer_id, :accepted)
        and (step.date, step.points) == (job.terms.date, job.points))
  }
}
