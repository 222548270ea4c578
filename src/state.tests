// These tests break each rule in `State.rules` on purpose. The mutations never do, so nothing else
// would notice if a rule were weakened or removed.

import time { Date }
import server/private_rows
import ./entry { EntryTerms }
import ./job { Action, Status, Terms }

// Today is day 5. Luna has a limit of 10 and day 15 off. She has done one of Mori's jobs, accepted
// another, and hasn't answered a third.
fn sample_state() -> State {
  var sample = State {}
  sample.limits.put("luna", 10)
  take_off(edit sample, 15)
  force(edit sample, "done", job_on(4, :accepted))
  force(edit sample, "accepted", job_on(10, :accepted, points: 6))
  force(edit sample, "open", job_on(20, :proposed))
  force(edit sample, "canceled", job_on(25, :canceled))
  sample
}

fn take_off(edit db: State, day: Int) {
  db.days_off.put(("luna", day), Private("luna", DayOff { note: "" }))
}

fn job_on(day: time.DayNumber, status: Status, points: Int = 4) -> Job {
  date = Date.from_day_number(day)
  terms = Terms { title: "Chat", date, kind: :chat, hours: points, extra: 0, brief: "" }
  Job { performer_id: "luna", manager_id: "mori", terms, points, status }
}

const noon = Moment.epoch() + 24h * 5 + 12h

// Saves a job with its totals and a step in its history, and without any of the mutations' checks.
fn force(edit db: State, id: Str, job: Job) {
  add_step(edit db, job.performer_id, step_to(db, id, job))
  if db.jobs.get(id) is some(was) { add_points(edit db, was, -was.booked_points()) }
  add_points(edit db, job, job.booked_points())
  db.jobs.put(id, job)
}

// A true step, but for its actor, which `broken_from` fills in.
fn step_to(db: State, id: Str, job: Job) -> Step {
  action: Action = match job.status {
    :proposed => if db.jobs.has(id) { :change } else { :propose }
    :accepted => :accept
    :declined => :decline
    :withdrawn => :withdraw
    :canceled => :cancel
  }

  Step {
    job_id: id,
    actor_id: "",
    at: noon,
    action,
    date: job.terms.date,
    points: job.points,
    note: "",
  }
}

fn add_step(edit db: State, performer_id: Str, step: Step) {
  db.history.insert((performer_id, "{db.history.size()}"), Private(performer_id, step))
}

fn sign_new_steps(before: State, edit after: State, user_id: Str) {
  for (key, row) in after.history.all().to_list() {
    step = row.read(private_rows.read_as(row.owner)) else never
    if before.history.has(key) or not step.actor_id.is_empty() { continue }
    after.history.put(key, Private(row.owner, Step { ..step, actor_id: user_id }))
  }
}

fn add_points(edit db: State, job: Job, points: Int) {
  key = (job.performer_id, Int(job.day()))
  db.booked.put(key, (db.booked.get(key) else 0) + points)
}

table role_of(user_id: Str) -> Role {
  "admin"          => :admin
  "mori" or "sato" => :manager
  else             => :performer
}

// Returns the name of the rule that this edit breaks, or "" if it's allowed.
fn broken_by(user_id: Str, make_edit: fn(edit State)) -> Text {
  broken_from(sample_state(), user_id, make_edit)
}

// The same, for Luna's accepting a proposal.
fn broken_by_accepting(day: time.DayNumber, points: Int) -> Text {
  var before = sample_state()
  force(edit before, "new", job_on(day, :proposed, points: points))
  broken_from(before, "luna", db => force(edit db, "new", job_on(day, :accepted, points: points)))
}

fn broken_from(before: State, user_id: Str, make_edit: fn(edit State)) -> Text {
  var after = copy before
  var tx = saved_state.fake_tx(user_id, noon, role_of(user_id).rank())
  make_edit(edit after)
  sign_new_steps(before, edit after, user_id)
  saved_state.run_rules(before, after, edit tx)
  if tx.broken_rule is some(rule) { "{rule.text()}" } else { "" }
}

test "only an admin sets a name" {
  expect broken_by("admin", db => db.names.put("luna", "Luna")) == ""
  expect broken_by(each("luna", "kai", "mori"), db => db.names.put("luna", "Luna"))
    == "only an admin sets a name"
}

test "nobody is given a name that another account has" {
  var before = sample_state()
  for (id, name) in [("admin", "Admin"), ("luna", "Luna"), ("kai", "Luna"), ("mori", "Mori")] {
    before.names.put(id, name)
  }

  expect broken_from(before, "admin", db => db.names.put("mori", "MORI")) == ""
  expect broken_from(before, "admin", db => db.names.put("kai", each("Luna", "Kai"))) == ""
  expect broken_from(before, "admin", db => db.names.put(each("admin", "kai", "new"), " luna "))
    == "nobody is given a name that another account has"
}

test "only a performer changes their own limit" {
  rule = "only a performer changes their own limit"
  expect broken_by("luna", db => db.limits.put("luna", 20)) == ""
  expect broken_by(each("kai", "mori", "admin"), db => db.limits.put("luna", 20)) == rule
  expect broken_by("admin", db => db.limits.remove("luna")) == rule
  expect broken_by("mori", db => db.limits.put("mori", 20)) == rule
}

test "only a performer changes their own days off" {
  rule = "only a performer changes their own days off"
  expect broken_by("luna", db => take_off(edit db, 20)) == ""
  expect broken_by(each("kai", "mori", "admin"), db => take_off(edit db, 20)) == rule
  expect broken_by("mori", db => db.days_off.remove(("luna", 15))) == rule
  expect broken_by("luna", db => db.days_off.put(("luna", 20), Private("kai", DayOff { note: "" })))
    == rule
}

test "only an admin chooses the time zone" {
  expect broken_by("admin", db => db.time_zone = "Asia/Tokyo") == ""
  expect broken_by(each("luna", "mori"), db => db.time_zone = "Asia/Tokyo")
    == "only an admin chooses the time zone"
}

test "no job is accepted that takes three days in a row over the limit" {
  expect broken_by_accepting(each(8, 9, 10, 11, 12), 4) == ""
  expect broken_by_accepting(each(7, 13), 10) == ""
  expect broken_by_accepting(each(8, 9, 10, 11, 12), 5)
    == "no job is accepted that takes three days in a row over the limit"
}

test "nobody has an accepted job on a day off" {
  rule = "nobody has an accepted job on a day off"
  expect broken_by_accepting(15, 1) == rule
  expect broken_by("luna", db => take_off(edit db, 10)) == rule
}

test "only its performer answers a job, and only as it was proposed" {
  rule = "only its performer answers a job, and only as it was proposed"
  answered = job_on(20, each(Status.accepted, Status.declined))
  expect broken_by("luna", db => force(edit db, "open", answered)) == ""
  expect broken_by(each("kai", "mori", "admin"), db => force(edit db, "open", answered)) == rule
  expect broken_by("luna", db => force(edit db, "new", answered)) == rule
  expect broken_by("luna", db => force(edit db, "open", job_on(21, :accepted))) == rule
  expect broken_by("mori", db => force(edit db, "accepted", job_on(11, :accepted))) == rule
  expect broken_by("mori", db => force(edit db, "accepted", job_on(10, :withdrawn, points: 6)))
    == rule
}

test "only its manager or an admin proposes, changes or cancels a job" {
  rule = "only its manager or an admin proposes, changes or cancels a job"
  changed = job_on(21, each(Status.proposed, Status.canceled))
  expect broken_by(each("mori", "admin"), db => force(edit db, "open", changed)) == ""
  expect broken_by(each("sato", "luna"), db => force(edit db, "open", changed)) == rule
  expect broken_by("admin", db => force(edit db, "new", changed)) == rule
}

test "a job is never deleted, handed to someone else or brought back" {
  rule = "a job is never deleted, handed to someone else or brought back once it's canceled"
  open = job_on(20, :proposed)
  expect broken_by("admin", db => db.jobs.remove("open")) == rule
  expect broken_by("mori", db => force(edit db, "open", Job { ..open, performer_id: "kai" }))
    == rule
  expect broken_by("sato", db => force(edit db, "open", Job { ..open, manager_id: "sato" })) == rule
  expect broken_by("mori", db => force(edit db, "canceled", open)) == rule
}

test "a job is scored by its terms" {
  expect broken_by("mori", db => force(edit db, "new", Job { ..job_on(20, :proposed), points: 1 }))
    == "a job is scored by its terms"
}

test "the past isn't changed" {
  rule = "the past isn't changed"
  expect broken_by("mori", db => force(edit db, "new", job_on(5, :proposed))) == ""
  expect broken_by("mori", db => force(edit db, "new", job_on(4, :proposed))) == rule
  expect broken_by("mori", db => force(edit db, "done", job_on(4, :canceled))) == rule
  expect broken_by("luna", db => force(edit db, "done", job_on(4, :withdrawn))) == rule
  expect broken_by_accepting(4, 1) == rule
}

test "work that has begun only stops counting if its performer withdraws that day" {
  var before = sample_state()
  force(edit before, "today", job_on(5, :accepted))
  force(edit before, "tomorrow", job_on(6, :accepted))
  (boss, status) = (each("mori", "admin"), each(Status.proposed, Status.canceled))
  expect broken_from(before, "luna", db => force(edit db, "today", job_on(5, :withdrawn))) == ""
  expect broken_from(before, boss, db => force(edit db, "tomorrow", job_on(6, status))) == ""
  expect broken_from(before, boss, db => force(edit db, "today", job_on(each(5, 9), status)))
    == "work that has begun only stops counting if its performer withdraws that day"
}

test "a change of time zone doesn't change which work has begun or is done" {
  rule = "a change of time zone doesn't change which work has begun or is done"

  // At noon in UTC, it's day 6 in Etc/GMT-14, which is 14 hours ahead.
  for (day, status, is_allowed) in [
    (5, Status.accepted, false),
    (5, Status.proposed, true),
    (6, Status.accepted, false),
    (6, Status.proposed, true),
    (7, Status.accepted, true),
  ] {
    for (zone, new_zone) in [("UTC", "Etc/GMT-14"), ("Etc/GMT-14", "UTC")] {
      var before = sample_state()
      before.time_zone = zone
      force(edit before, "new", job_on(day, status))
      expect broken_from(before, "admin", db => db.time_zone = new_zone)
        == if is_allowed { "" } else { rule }
    }
  }
}

test "each step is recorded for good" {
  rule = "each step is recorded for good"
  expect broken_by("mori", db => db.jobs.put("open", job_on(20, :canceled))) == rule
  expect broken_by("admin", db => db.history.remove(("luna", "0"))) == rule
}

// The same, for Mori's canceling the open job, with a step that `falsify` has changed.
fn broken_by_step(owner: Str, falsify: fn(edit Step)) -> Text {
  broken_by("mori", db => {
    canceled = job_on(20, :canceled)
    var step = step_to(db, "open", canceled)
    falsify(edit step)
    db.history.insert(("luna", "new"), Private(owner, step))
    db.jobs.put("open", canceled)
  })
}

test "a step is never rewritten, and each job that's changed gets its own" {
  rewritten = Private("luna", step_to(sample_state(), "open", job_on(20, :proposed)))
  expect broken_by("admin", db => db.history.put(("luna", "2"), rewritten))
    == "each step is recorded for good"
  expect broken_by_step("luna", step => step.job_id = "accepted")
    == "each job that's changed gets a step of its own"
}

test "a step is true, and is private to its job's performer" {
  expect broken_by_step("luna", step => step.note = "Sorry") == ""
  expect broken_by_step(each("mori", "kai"), _ => {}) == "a step is private to its job's performer"
  expect broken_by(
    "mori",
    db => add_step(edit db, "kai", step_to(db, "open", job_on(20, :proposed))),
  ) == "a step is private to its job's performer"
  expect broken_by_step("luna", step => step.actor_id = "sato")
    == "a step says who took it, and when"
  expect broken_by_step("luna", step => step.at = noon - 1h) == "a step says who took it, and when"
  expect broken_by_step("luna", step => step.points = 5) == "a step has its job's date and points"
  expect broken_by_step("luna", step => step.date = Date.from_day_number(21))
    == "a step has its job's date and points"
  expect broken_by_step("luna", step => step.action = :decline)
    == "a step says what became of its job"
  first_step = step_to(State {}, "open", job_on(20, :proposed))
  expect broken_by("mori", db => add_step(edit db, "luna", first_step))
    == "a step says what became of its job"
}

test "a day's points are the sum of its accepted jobs" {
  expect broken_by("luna", db => db.booked.put(("luna", 10), 0))
    == "a day's points are the sum of its accepted jobs"
}

// ## Own work

fn entry_on(day: time.DayNumber, points: Int) -> Entry {
  date = Date.from_day_number(day)
  Entry {
    terms: EntryTerms { title: "Scales", date, kind: :chat, hours: points, extra: 0 },
    points,
  }
}

// Saves or removes an entry with its totals, and without any of the mutations' checks.
fn force_entry(edit db: State, id: Str, entry: Entry?, owner: Str = "luna") {
  if db.own_work.get(id) is some(row) {
    was = rules.entry_in(row) else never
    add_own_points(edit db, row.owner, was.day(), -was.points)
    db.own_work.remove(id)
  }

  saved = entry else return
  add_own_points(edit db, owner, saved.day(), saved.points)
  db.own_work.put(id, Private(owner, saved))
}

fn add_own_points(edit db: State, owner: Str, day: Int, points: Int) {
  db.own_points.put((owner, day), (db.own_points.get((owner, day)) else 0) + points)
}

// The rule that's broken when someone puts `entry` in place of Luna's entry `was`.
fn broken_by_entry(user_id: Str, was: Entry?, entry: Entry?, owner: Str = "luna") -> Text {
  var before = sample_state()
  force_entry(edit before, "own", was)
  broken_from(before, user_id, db => force_entry(edit db, "own", entry, owner: owner))
}

test "only its performer adds, changes or removes own work" {
  rule = "only its performer adds, changes or removes own work"
  (one, two) = (some(entry_on(5, 1)), some(entry_on(5, 2)))
  changes: List<(Entry?, Entry?)> = [(none, one), (one, two), (two, none)]
  for (was, entry) in changes {
    expect broken_by_entry("luna", was, entry) == ""
    for other in ["kai", "mori", "admin"] { expect broken_by_entry(other, was, entry) == rule }
  }

  expect broken_by_entry(each("luna", "kai"), one, one, owner: "kai") == rule
  expect broken_by_entry("mori", none, one, owner: "mori") == rule
}

test "own work is only added to a day after today if that day has room" {
  rule = "own work is only added to a day after today if that day has room"
  for day in 8..=12 {
    expect broken_by_entry("luna", none, entry_on(day, 4)) == ""
    expect broken_by_entry("luna", none, entry_on(day, 5)) == rule
  }

  expect broken_by_entry("luna", none, entry_on(15, 1)) == rule
  expect broken_by_entry("luna", none, entry_on(5, 20)) == ""
  expect broken_by_entry("luna", none, entry_on(6, 7)) == rule
  expect broken_by_entry("luna", entry_on(30, 20), entry_on(30, 19)) == ""
  expect broken_by_entry("luna", entry_on(30, 20), entry_on(each(30, 31), 21)) == rule
}

test "a day after today isn't marked off while it has own work" {
  var before = sample_state()
  for day in [5, 6] { force_entry(edit before, "own {day}", entry_on(day, 1)) }
  expect broken_from(before, "luna", db => take_off(edit db, each(5, 7))) == ""
  expect broken_from(before, "luna", db => take_off(edit db, 6))
    == "a day after today isn't marked off while it has own work"
}

test "own work counts against a job that's accepted" {
  var before = sample_state()
  force_entry(edit before, "own", entry_on(each(18, 20, 22), 7))
  expect broken_from(before, "luna", db => force(edit db, "open", job_on(20, :accepted)))
    == "no job is accepted that takes three days in a row over the limit"
}

test "own work is scored by its terms" {
  expect broken_by_entry("luna", none, Entry { ..entry_on(30, 4), points: 1 })
    == "own work is scored by its terms"
}

test "own work that's over two days past isn't changed" {
  (late, old_one) = (some(entry_on(3, 1)), some(entry_on(2, 1)))
  expect broken_by_entry("luna", none, late) == "" and broken_by_entry("luna", late, none) == ""
  changes: List<(Entry?, Entry?)> = [
    (none, old_one),
    (old_one, none),
    (old_one, late),
    (late, old_one),
  ]
  for (was, entry) in changes {
    expect broken_by_entry("luna", was, entry) == "own work that's over two days past isn't changed"
  }
}

test "a day's own points are the sum of its entries" {
  expect broken_by("luna", db => db.own_points.put(("luna", 5), 1))
    == "a day's own points are the sum of its entries"
}
