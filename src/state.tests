// These tests break each rule in `State.rules` on purpose. The mutations never do, so nothing else
// would notice if a rule were weakened or removed.

import time { Date }
import ./job { Status, Terms }

// Today is day 5. Luna has a limit of 10 and day 15 off. She has done one of Mori's jobs, accepted
// another, and hasn't answered a third.
fn sample_state() -> State {
  var sample = State {}
  sample.limits.put("luna", 10)
  take_off(edit sample, 15)
  force(edit sample, "done", job_on(4, :accepted))
  force(edit sample, "accepted", job_on(10, :accepted, points: 6))
  force(edit sample, "open", job_on(20, :proposed))
  force(edit sample, "canceled", job_on(25, :canceled))
  sample
}

fn take_off(edit db: State, day: Int) {
  db.days_off.put(("luna", day), Private("luna", DayOff { note: "" }))
}

fn job_on(day: time.DayNumber, status: Status, points: Int = 4) -> Job {
  date = Date.from_day_number(day)
  terms = Terms { title: "Chat", date, kind: :chat, hours: points, extra: 0, brief: "" }
  Job { performer_id: "luna", manager_id: "mori", terms, points, status }
}

// Saves a job with its totals and a step in its history, and without any of the mutations' checks.
fn force(edit db: State, id: Str, job: Job) {
  if db.jobs.get(id) is some(was) { add_points(edit db, was, -was.booked_points()) }
  add_points(edit db, job, job.booked_points())
  db.jobs.put(id, job)
  step = Step {
    job_id: id,
    actor_id: "",
    at: Moment.epoch(),
    action: :change,
    date: job.terms.date,
    points: job.points,
    note: "",
  }

  db.history.insert(("luna", "{db.history.size()}"), Private("luna", step))
}

fn add_points(edit db: State, job: Job, points: Int) {
  key = (job.performer_id, Int(job.day()))
  db.booked.put(key, (db.booked.get(key) else 0) + points)
}

table role_of(user_id: Str) -> Role {
  "admin"          => :admin
  "mori" or "sato" => :manager
  else             => :performer
}

// Returns the name of the rule that this edit breaks, or "" if it's allowed.
fn broken_by(user_id: Str, make_edit: fn(edit State)) -> Text {
  broken_from(sample_state(), user_id, make_edit)
}

// The same, for Luna's accepting a proposal.
fn broken_by_accepting(day: time.DayNumber, points: Int) -> Text {
  var before = sample_state()
  force(edit before, "new", job_on(day, :proposed, points: points))
  broken_from(before, "luna", db => force(edit db, "new", job_on(day, :accepted, points: points)))
}

fn broken_from(before: State, user_id: Str, make_edit: fn(edit State)) -> Text {
  var after = copy before
  var tx = saved_state.fake_tx(user_id, Moment.epoch() + 24h * 5, role_of(user_id).rank())
  make_edit(edit after)
  saved_state.run_rules(before, after, edit tx)
  if tx.broken_rule is some(rule) { "{rule.text()}" } else { "" }
}

test "only an admin sets someone else's name" {
  expect broken_by(each("luna", "admin"), db => db.names.put("luna", "Luna")) == ""
  expect broken_by(each("kai", "mori"), db => db.names.put("luna", "Luna"))
    == "only an admin sets someone else's name"
}

test "only a performer changes their own limit" {
  rule = "only a performer changes their own limit"
  expect broken_by("luna", db => db.limits.put("luna", 20)) == ""
  expect broken_by(each("kai", "mori", "admin"), db => db.limits.put("luna", 20)) == rule
  expect broken_by("admin", db => db.limits.remove("luna")) == rule
  expect broken_by("mori", db => db.limits.put("mori", 20)) == rule
}

test "only a performer changes their own days off" {
  rule = "only a performer changes their own days off"
  expect broken_by("luna", db => take_off(edit db, 20)) == ""
  expect broken_by(each("kai", "mori", "admin"), db => take_off(edit db, 20)) == rule
  expect broken_by("mori", db => db.days_off.remove(("luna", 15))) == rule
  expect broken_by("luna", db => db.days_off.put(("luna", 20), Private("kai", DayOff { note: "" })))
    == rule
}

test "only an admin chooses the time zone" {
  expect broken_by("admin", db => db.time_zone = "Asia/Tokyo") == ""
  expect broken_by(each("luna", "mori"), db => db.time_zone = "Asia/Tokyo")
    == "only an admin chooses the time zone"
}

test "no job is accepted that takes three days in a row over the limit" {
  expect broken_by_accepting(each(8, 9, 10, 11, 12), 4) == ""
  expect broken_by_accepting(each(7, 13), 10) == ""
  expect broken_by_accepting(each(8, 9, 10, 11, 12), 5)
    == "no job is accepted that takes three days in a row over the limit"
}

test "nobody works on a day off" {
  expect broken_by_accepting(15, 1) == "nobody works on a day off"
  expect broken_by("luna", db => take_off(edit db, 10)) == "nobody works on a day off"
}

test "only its performer answers a job, and only as it was proposed" {
  rule = "only its performer answers a job, and only as it was proposed"
  answered = job_on(20, each(Status.accepted, Status.declined))
  expect broken_by("luna", db => force(edit db, "open", answered)) == ""
  expect broken_by(each("kai", "mori", "admin"), db => force(edit db, "open", answered)) == rule
  expect broken_by("luna", db => force(edit db, "new", answered)) == rule
  expect broken_by("luna", db => force(edit db, "open", job_on(21, :accepted))) == rule
  expect broken_by("mori", db => force(edit db, "accepted", job_on(11, :accepted))) == rule
  expect broken_by("mori", db => force(edit db, "accepted", job_on(10, :withdrawn, points: 6)))
    == rule
}

test "only its manager or an admin proposes, changes or cancels a job" {
  rule = "only its manager or an admin proposes, changes or cancels a job"
  changed = job_on(21, each(Status.proposed, Status.canceled))
  expect broken_by(each("mori", "admin"), db => force(edit db, "open", changed)) == ""
  expect broken_by(each("sato", "luna"), db => force(edit db, "open", changed)) == rule
  expect broken_by("admin", db => force(edit db, "new", changed)) == rule
}

test "a job is never deleted, handed to someone else or brought back" {
  rule = "a job is never deleted, handed to someone else or brought back once it's canceled"
  open = job_on(20, :proposed)
  expect broken_by("admin", db => db.jobs.remove("open")) == rule
  expect broken_by("mori", db => force(edit db, "open", Job { ..open, performer_id: "kai" }))
    == rule
  expect broken_by("sato", db => force(edit db, "open", Job { ..open, manager_id: "sato" })) == rule
  expect broken_by("mori", db => force(edit db, "canceled", open)) == rule
}

test "a job is scored by its terms" {
  expect broken_by("mori", db => force(edit db, "new", Job { ..job_on(20, :proposed), points: 1 }))
    == "a job is scored by its terms"
}

test "the past isn't changed" {
  rule = "the past isn't changed"
  expect broken_by("mori", db => force(edit db, "new", job_on(5, :proposed))) == ""
  expect broken_by("mori", db => force(edit db, "new", job_on(4, :proposed))) == rule
  expect broken_by("mori", db => force(edit db, "done", job_on(4, :canceled))) == rule
  expect broken_by("luna", db => force(edit db, "done", job_on(4, :withdrawn))) == rule
  expect broken_by_accepting(4, 1) == rule
}

test "each step is recorded for good" {
  rule = "each step is recorded for good"
  expect broken_by("mori", db => db.jobs.put("open", job_on(20, :canceled))) == rule
  expect broken_by("admin", db => db.history.remove(("luna", "0"))) == rule
}

test "a day's points are the sum of its accepted jobs" {
  expect broken_by("luna", db => db.booked.put(("luna", 10), 0))
    == "a day's points are the sum of its accepted jobs"
}
