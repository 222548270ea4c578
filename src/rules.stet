// What each rule in `State.rules` means. Each function looks at one change, from `before` to
// `after`.
import unicode
import server/private_rows
import server/private_rows { Private }
import server/saved_state { Tx }
import ./calendar
import ./entry { Entry }
import ./job { Action, Job, Status, Step }
import ./roles
import ./state { State }

pub fn admins_set_names(before: State, after: State, tx: Tx) -> Bool {
  roles.is_admin(tx.role) or after.names.all_changes(before.names, (_, _, _) => false)
}

// Names that already match may stay. An admin who is added at a start is the only one to make their
// own account, and that mustn't fail, since it's the way back in when no admin can sign in.
pub fn new_names_are_free(before: State, after: State, tx: Tx) -> Bool {
  after.names.all_changes(before.names, (id, previous, changed) => {
    name = changed else return true
    is_added_at_start = previous is none and id == tx.user_id
    is_added_at_start or previous == name or is_only_one_named(after, id, name)
  })
}

fn is_only_one_named(db: State, id: Str, name: Str) -> Bool {
  claim result == every other_id: Text {
    if db.names.row(other_id) is some(other) and unicode.name_key(other) == unicode.name_key(name) {
      other_id == id
    }
  }

  key = unicode.name_key(name)
  names = db.names.all().to_list()
  prove every (other_id, other) in names { db.names.row(other_id) == some(other) }
  names.all(((other_id, other)) => other_id == id or unicode.name_key(other) != key)
}

pub fn limits_are_own(before: State, after: State, tx: Tx) -> Bool {
  after.limits.all_changes(before.limits, (performer_id, _, _) => is_made_by(tx, performer_id))
}

pub fn days_off_are_own(before: State, after: State, tx: Tx) -> Bool {
  after.days_off.all_changes(before.days_off, (key, _, day_off) => {
    is_made_by(tx, key.0) and (day_off is not some(row) or row.owner == key.0)
  })
}

// This does its own sums, and not by schedule.stet, so that a mistake there can't get past it.
pub fn accepted_jobs_have_room(before: State, after: State) -> Bool {
  after.jobs.all_changes(before.jobs, (_, _, changed) => {
    job = changed else return true
    job.status != :accepted or is_within_limit(after, job.performer_id, job.day())
  })
}

// Own work up to today may already have been sung, so it's counted whether or not it fits.
pub fn planned_work_has_room(before: State, after: State, tx: Tx) -> Bool {
  after.own_points.all_changes(before.own_points, (key, old_points, new_points) => {
    (new_points else 0) <= (old_points else 0)
      or key.1 <= calendar.today(before.time_zone, tx.now)
      or (not after.days_off.has(key) and is_within_limit(after, key.0, key.1))
  })
}

// The rule above could be got round by planning the work first.
pub fn new_days_off_have_no_plans(before: State, after: State, tx: Tx) -> Bool {
  after.days_off.all_changes(before.days_off, (key, _, day_off) => {
    day_off is none
      or key.1 <= calendar.today(before.time_zone, tx.now)
      or (after.own_points.get(key) else 0) == 0
  })
}

// Each of the three stretches that have this day in them is within the limit.
fn is_within_limit(db: State, performer_id: Str, day: Int) -> Bool {
  limit = db.limits.get(performer_id) else return false
  stretch_total(db, performer_id, day - 2) <= limit
    and stretch_total(db, performer_id, day - 1) <= limit
    and stretch_total(db, performer_id, day) <= limit
}

fn stretch_total(db: State, performer_id: Str, first: Int) -> Int {
  day_total(db, performer_id, first)
    + day_total(db, performer_id, first + 1)
    + day_total(db, performer_id, first + 2)
}

fn day_total(db: State, performer_id: Str, day: Int) -> Int {
  Int(db.booked.get((performer_id, day)) else 0) + (db.own_points.get((performer_id, day)) else 0)
}

// This also keeps an accepted job from being edited, since the edit would leave it accepted.
pub fn answers_are_own(before: State, after: State, tx: Tx) -> Bool {
  after.jobs.all_changes(before.jobs, (_, previous, changed) => {
    job = changed else return true
    if job.status is :proposed | :canceled { return true }
    was = previous else return false
    is_made_by(tx, was.performer_id)
      and (job.terms, job.points) == (was.terms, was.points)
      and was.status == if job.status == :withdrawn { :accepted } else { :proposed }
  })
}

pub fn proposals_are_own(before: State, after: State, tx: Tx) -> Bool {
  after.jobs.all_changes(before.jobs, (_, previous, changed) => {
    job = changed else return true
    if job.status is not (:proposed | :canceled) { return true }
    roles.is_manager(tx.role)
      and (job.manager_id == tx.user_id or (roles.is_admin(tx.role) and previous is not none))
  })
}

pub fn jobs_last(before: State, after: State) -> Bool {
  after.jobs.all_changes(before.jobs, (_, previous, changed) => {
    was = previous else return true
    job = changed else return false
    was.status != :canceled
      and job.performer_id == was.performer_id
      and job.manager_id == was.manager_id
  })
}

pub fn scores_match(before: State, after: State) -> Bool {
  after.jobs.all_changes(before.jobs, (_, _, changed) => {
    changed is not some(job) or job.status != :proposed or job.points == job.terms.points()
  })
}

// Work that's done still tires the voice, so taking it back would make room that isn't there.
pub fn past_is_fixed(before: State, after: State, tx: Tx) -> Bool {
  after.jobs.all_changes(before.jobs, (_, previous, changed) => {
    today = calendar.today(before.time_zone, tx.now)
    was_done = previous is some(was) and was.status == :accepted and was.day() < today
    is_late = changed is some(job) and job.status is :proposed | :accepted and job.day() < today
    not was_done and not is_late
  })
}

// A job has no time of day, so only its performer knows whether today's has been sung.
pub fn begun_work_counts(before: State, after: State, tx: Tx) -> Bool {
  after.jobs.all_changes(before.jobs, (_, previous, changed) => {
    was = previous else return true
    today = calendar.today(before.time_zone, tx.now)
    if was.status != :accepted or was.day() > today { return true }
    changed?.status == :withdrawn and is_made_by(tx, was.performer_id) and was.day() == today
  })
}

// The two rules above go by the time zone, so a change of that could get round them.
pub fn only_time_begins_and_ends_work(before: State, after: State, tx: Tx) -> Bool {
  if after.time_zone == before.time_zone { return true }
  was_today = calendar.today(before.time_zone, tx.now)
  today = calendar.today(after.time_zone, tx.now)
  today == was_today or has_no_work(after, min(was_today, today), max(was_today, today) + 1)
}

fn has_no_work(db: State, first: Int, end: Int) -> Bool {
  claim result == every id: Text {
    if db.jobs.row(id) is some(job) and first <= job.day() < end { job.status != :accepted }
  }

  jobs = db.jobs.all_by(it => it.day).from(first).before(end).to_list()
  prove every (id, job) in jobs { db.jobs.row(id) == some(job) and first <= job.day() < end }
  jobs.all(((_, job)) => job.status != :accepted)
}

pub fn steps_are_recorded(before: State, after: State) -> Bool {
  after.history.all_old_rows(before.history, _ => false)
    and after.jobs.all_changes(before.jobs, (_, _, changed) => {
      changed is not some(job)
        or after.history.count_under(job.performer_id)
          > before.history.count_under(job.performer_id)
    })
}

// This adds to the rule above when one change saves several of a performer's jobs.
pub fn each_job_has_a_step(before: State, after: State) -> Bool {
  after.jobs.all_changes(before.jobs, (id, _, _) => step_count(after, id) > step_count(before, id))
}

fn step_count(db: State, job_id: Str) -> Int { db.history.count_by(it => it.job, job_id) }

// A row's owner decides who may read it.
pub fn steps_are_private(before: State, after: State) -> Bool {
  after.history.all_changes(before.history, (key, _, added) => {
    added is not some(row)
      or (row.owner == key.0
        and step_in(row) is some(step)
        and after.jobs.get(step.job_id) is some(job)
        and job.performer_id == key.0)
  })
}

pub fn steps_are_signed(before: State, after: State, tx: Tx) -> Bool {
  after.history.all_changes(before.history, (_, _, added) => {
    added is not some(row)
      or (step_in(row) is some(step) and step.actor_id == tx.user_id and step.at == tx.now)
  })
}

pub fn steps_have_terms(before: State, after: State) -> Bool {
  after.history.all_changes(before.history, (_, _, added) => {
    added is not some(row)
      or (step_in(row) is some(step)
        and after.jobs.get(step.job_id) is some(job)
        and step.date == job.terms.date
        and step.points == job.points)
  })
}

pub fn steps_have_actions(before: State, after: State) -> Bool {
  after.history.all_changes(before.history, (_, _, added) => {
    added is not some(row)
      or (step_in(row) is some(step)
        and after.jobs.get(step.job_id) is some(job)
        and job.status == status_after(step.action)
        and (step.action == :propose) == (before.jobs.get(step.job_id) is none))
  })
}

table status_after(action: Action) -> Status {
  :propose or :change => :proposed
  :accept             => :accepted
  :decline            => :declined
  :withdraw           => :withdrawn
  :cancel             => :canceled
}

pub fn step_in(row: Private<Step>) -> Step? { copy try row.read(private_rows.read_as(row.owner)) }

pub fn totals_add_up(before: State, after: State) -> Bool {
  after.jobs.totals_match(
    before.jobs,
    key: job => booked_key(job),
    amount: job => job.booked_points(),
    totals: after.booked,
    totals_before: before.booked,
    total: points => points,
  )
}

pub fn booked_key(job: Job) -> (Text, Int) { (job.performer_id, Int(job.day())) }

// This can be broken from either side, by booking work or by taking the day off.
pub fn days_off_are_free(before: State, after: State) -> Bool {
  after.booked.all_changes(before.booked, (key, old_points, new_points) => {
    (new_points else 0) <= (old_points else 0) or not after.days_off.has(key)
  })
    and after.days_off.all_changes(before.days_off, (key, _, day_off) => {
      day_off is none or (after.booked.get(key) else 0) == 0
    })
}

pub fn entries_are_own(before: State, after: State, tx: Tx) -> Bool {
  after.own_work.all_changes(before.own_work, (_, previous, changed) => {
    (previous is not some(was) or is_made_by(tx, was.owner))
      and (changed is not some(row) or is_made_by(tx, row.owner))
  })
}

pub fn entries_are_scored(before: State, after: State) -> Bool {
  after.own_work.all_changes(before.own_work, (_, _, changed) => {
    changed is not some(row)
      or (entry_in(row) is some(saved) and saved.points == saved.terms.points())
  })
}

pub fn old_entries_are_fixed(before: State, after: State, tx: Tx) -> Bool {
  after.own_work.all_changes(before.own_work, (_, previous, changed) => {
    earliest = calendar.today(before.time_zone, tx.now) - 2
    (previous is not some(was) or day_of(was) >= earliest)
      and (changed is not some(row) or day_of(row) >= earliest)
  })
}

pub fn own_totals_add_up(before: State, after: State) -> Bool {
  after.own_work.totals_match(
    before.own_work,
    key: row => total_key(row),
    amount: row => points_of(row),
    totals: after.own_points,
    totals_before: before.own_points,
    total: points => points,
  )
}

pub fn entry_in(row: Private<Entry>) -> Entry? {
  copy try row.read(private_rows.read_as(row.owner))
}

pub fn total_key(row: Private<Entry>) -> (Text, Int) { (row.owner, day_of(row)) }

// Neither read can fail, but a proof about totals can't follow a function that panics or copies.
fn day_of(row: Private<Entry>) -> Int { row.read(private_rows.read_as(row.owner))?.day() else 0 }

pub fn points_of(row: Private<Entry>) -> Int {
  row.read(private_rows.read_as(row.owner))?.points else 0
}

fn is_made_by(tx: Tx, performer_id: Str) -> Bool {
  tx.user_id == performer_id and roles.is_performer(tx.role)
}
