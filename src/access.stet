// Who may see and do what. Queries and mutations get their rows from these functions, and don't
// test the user themselves.
import calls
import time { DayNumber }
import server/backend { User }
import server/members
import server/private_rows
import ./account
import ./calendar
import ./entry { Entry }
import ./job { Action, Job, Stage, Step }
import ./roles
import ./rules
import ./state { Limit, State }

// ## Roles

pub fn check_is_performer(user: User) {
  if not roles.is_performer(user.role) {
    fail calls.forbidden(
      "Only performers have a limit, days off and own work, and each sets their own."
    )
  }
}

pub fn check_may_answer(user: User) {
  if not roles.is_performer(user.role) { fail calls.forbidden("Only performers answer jobs.") }
}

pub fn check_is_manager(user: User) {
  if not roles.is_manager(user.role) { fail calls.forbidden("That's only for managers.") }
}

fn may_see_work_of(user: User, performer_id: Str) -> Bool {
  user.id == performer_id or roles.is_manager(user.role)
}

// Someone has left while they're disabled, or while their role doesn't let them do their part.
pub fn has_performer_left(accounts: members.Members, id: Str) -> Bool {
  accounts.get(id) is not some(member) or not is_active_performer(member)
}

pub fn has_manager_left(accounts: members.Members, id: Str) -> Bool {
  accounts.get(id) is not some(member) or member.disabled or not roles.is_manager(member.role)
}

// ## Performers

// The ids of the agency's performers, in the order of their names.
pub fn roster(db: State, accounts: members.Members, user: User) -> List<Text> {
  check_is_manager(user)
  ids = accounts.list().items.filter(member => is_active_performer(member)).map(member => member.id)
  ids.sorted_by(id => account.name_of(db, id).lower_ascii())
}

fn is_active_performer(member: members.Member) -> Bool {
  roles.is_performer(member.role) and not member.disabled
}

// A performer whom the user may not see, or who has no limit yet, looks as if they didn't exist.
pub fn limit_of(db: State, user: User, performer_id: Str) -> Limit {
  if not may_see_work_of(user, performer_id) { fail no_such_performer() }
  db.limits.get(performer_id) else fail no_such_performer()
}

fn no_such_performer() -> calls.CallError { calls.not_found("There's no such performer.") }

// ## Jobs

// Another performer's job looks just like one that doesn't exist.
pub fn job(db: State, user: User, id: Str) -> Job {
  claim if succeeds {
    db.jobs.row(id) == some(result) and (result.performer_id == user.id or user.role >= 1)
  }

  if db.jobs.get(id) is some(found) and may_see_work_of(user, found.performer_id) { return found }
  fail calls.not_found("There's no such job.")
}

// A performer's jobs on those days, each with its id, in the order of their days.
pub fn jobs_of(
  db: State,
  user: User,
  performer_id: Str,
  first: Int,
  last: Int,
) -> List<(Text, Job)> {
  claim if succeeds {
    (performer_id == user.id or user.role >= 1) and every (id, saved) in result {
      db.jobs.row(id) == some(saved)
        and saved.performer_id == performer_id
        and first <= saved.day() <= last
    }
  }

  claim if succeeds {
    every id: Text {
      if db.jobs.row(id) is some(saved)
          and saved.performer_id == performer_id
          and first <= saved.day() <= last {
        result.any(found => found.0 == id)
      }
    }
  }

  if not may_see_work_of(user, performer_id) { fail no_such_performer() }
  by_day = db.jobs.all_by(it => it.performer_and_day)
  by_day.from((performer_id, first)).through((performer_id, last)).to_list()
}

// The same for all the performers whom the user may see. It gives only the ids, since a whole
// agency's briefs may not fit in a request's memory.
pub fn visible_job_ids(db: State, user: User, first: Int, last: Int) -> List<Text> {
  claim every id in result {
    db.jobs.row(id) is some(saved) and (saved.performer_id == user.id or user.role >= 1)
  }

  claim every id: Text {
    if db.jobs.row(id) is some(saved)
        and (saved.performer_id == user.id or user.role >= 1)
        and first <= saved.day() <= last {
      result.has(id)
    }
  }

  if roles.is_manager(user.role) {
    return db.jobs.all_by(it => it.day).from(first).through(last).keys()
  }

  by_day = db.jobs.all_by(it => it.performer_and_day)
  by_day.from((user.id, first)).through((user.id, last)).keys()
}

// The ids of the jobs that this manager looks after, for `first` or later, in the order of their
// days. Those are their own, and for an admin also those of every manager who has left.
pub fn job_ids_managed_by(
  db: State,
  accounts: members.Members,
  user: User,
  first: Int,
) -> List<Text> {
  claim succeeds == (user.role >= 1)
  claim if succeeds {
    every id in result {
      db.jobs.row(id) is some(saved) and saved.day() >= first and looks_after(accounts, user, saved)
    }
  }

  claim if succeeds {
    every id: Text {
      if db.jobs.row(id) is some(saved)
          and saved.day() >= first
          and looks_after(accounts, user, saved) {
        result.has(id)
      }
    }
  }

  check_is_manager(user)
  db.jobs.all_by(it => it.day).from(first).keys().filter(id => {
    manager_id = db.jobs.get(id)?.manager_id else return false
    manager_id == user.id or (roles.is_admin(user.role) and has_manager_left(accounts, manager_id))
  })
}

// A job is its manager's to look after, and every admin's while its manager can't sign in as one.
pub spec fn looks_after(accounts: members.Members, user: User, saved: Job) -> Bool {
  is_manager_here =
    accounts.get(saved.manager_id) is some(manager) and not manager.disabled and manager.role >= 1
  user.id == saved.manager_id or (user.role >= 5 and not is_manager_here)
}

// Returns the job if `user` may do `action` to it now. Otherwise the page shows why they may not.
pub fn job_to(db: State, user: User, id: Str, action: Action, today: DayNumber) -> Job {
  found = job(db, user, id)
  if refusal(user, found, action, today) is some(reason) { fail calls.forbidden(reason) }
  found
}

// The page offers just these. A change may still be refused, as when the performer has left.
pub fn allowed_actions(user: User, saved: Job, today: DayNumber) -> List<Action> {
  Action.all.filter(action => refusal(user, saved, action, today) is none)
}

fn refusal(user: User, saved: Job, action: Action, today: DayNumber) -> Str? {
  is_performer = user.id == saved.performer_id and roles.is_performer(user.role)
  is_in_charge =
    roles.is_admin(user.role) or (user.id == saved.manager_id and roles.is_manager(user.role))
  if who_may(action, is_performer, is_in_charge) is some(reason) { return reason }
  if action is :change | :cancel and saved.is_under_way(today) {
    return "This job's day has begun. If it's off, its performer has to withdraw."
  }

  when_they_may(action, saved.stage(today))
}

// In each table, the first row that matches wins.
table who_may(action: Action, is_performer: Bool, is_in_charge: Bool) -> Str? {
  :accept or :decline or :withdraw | true | _    => none
  :accept or :decline or :withdraw | _    | _    => "Only its performer can answer a job."
  :change or :cancel               | _    | true => none
  :change or :cancel               | _    | _    => "Only its manager or an admin can change a job."
  :propose                         | _    | _    => "This job has been proposed already."
}

table when_they_may(action: Action, stage: Stage) -> Str? {
  _                   | :canceled => "This job has been canceled."
  _                   | :done     => "This job's day has passed, so it can't be changed."
  :change or :cancel  | _         => none
  _                   | :missed   => "This job's day has passed. Ask its manager for a new date."
  :accept or :decline | :waiting  => none
  :withdraw           | :accepted => none
  _                   | :waiting  => "You haven't accepted this job as it now stands."
  _                   | :accepted => "You've already accepted this job."
  _                   | _         => "You've already turned this job down."
}

// ## Private rows

// A job's history, oldest step first.
pub fn steps_of(db: State, user: User, job_id: Str) -> List<Step> {
  db.history.all_with_key(it => it.job, job_id).values().filter_map(row => open_step(user, row))
}

// The steps in all of the user's own jobs, newest first.
pub fn steps_since(db: State, user: User, since: Moment) -> List<Step> {
  var steps = List<Step>()
  for row in db.history.all().under(user.id).reversed() {
    step = open_step(user, row.value()) else continue
    if step.at < since { break }
    steps.push(step)
  }

  steps
}

pub fn open_step(user: User, stored: private_rows.Private<Step>) -> Step? {
  claim if result is not none { stored.owner == user.id or user.role >= 1 }

  if not may_see_work_of(user, stored.owner) { return none }
  copy try stored.read(private_rows.read_as(stored.owner))
}

// Only its writer gets the note on a day off. Anyone else gets none.
pub fn day_off_note(db: State, user: User, performer_id: Str, day: Int) -> Text? {
  claim if result is not none { db.days_off.row((performer_id, day))?.owner == user.id }

  stored = try db.days_off.get((performer_id, day))
  stored.read(private_rows.read_as(user.id))?.note
}

// ## Own work

// A performer's entries on that day, each with its id, oldest first. Anyone else gets none.
pub fn entries_on(db: State, user: User, performer_id: Str, day: Int) -> List<(Text, Entry)> {
  if user.id != performer_id { return [] }
  entry_ids_on(db, user, day).map(id => (id, entry(db, user, id)))
}

// The ids of the user's own entries on that day.
pub fn entry_ids_on(db: State, user: User, day: Int) -> List<Text> {
  claim every id in result {
    own_entry(db, user, id) is some(saved) and saved.day() == day
  }

  claim every id: Text {
    if own_entry(db, user, id) is some(saved) and saved.day() == day { result.has(id) }
  }

  db.own_work.all_with_key(it => it.performer_and_day, (user.id, day)).keys()
}

// The ids of the user's own entries in that series.
pub fn entry_ids_in_series(db: State, user: User, series_id: Text) -> List<Text> {
  claim every id in result {
    own_entry(db, user, id) is some(saved) and saved.series_id == series_id
  }

  claim every id: Text {
    if own_entry(db, user, id) is some(saved) and saved.series_id == series_id { result.has(id) }
  }

  db.own_work.all_with_key(it => it.performer_and_series, (user.id, series_id)).keys()
}

// Someone else's entry looks just like one that doesn't exist.
pub fn entry(db: State, user: User, id: Str) -> Entry {
  find_entry(db, user, id) else fail calls.not_found("There's no such entry.")
}

pub fn find_entry(db: State, user: User, id: Str) -> Entry? {
  claim result == own_entry(db, user, id)

  open_entry(user, try db.own_work.get(id))
}

// The entry that has this id, if it's the user's.
pub spec fn own_entry(db: State, user: User, id: Str) -> Entry? {
  row = try db.own_work.row(id)
  if row.owner == user.id { rules.entry_in(row) } else { none }
}

// Returns the entry if `user` may change or remove it now.
pub fn entry_to_change(db: State, user: User, id: Str, today: DayNumber) -> Entry {
  check_is_performer(user)
  found = entry(db, user, id)
  if not may_change_entry(user, found, today) {
    fail calls.forbidden("This entry is over two days past, so it can't be changed or removed.")
  }

  found
}

// `own` is one of the user's own entries.
pub fn may_change_entry(user: User, own: Entry, today: DayNumber) -> Bool {
  roles.is_performer(user.role) and own.day() >= today - calendar.days_back
}

pub fn open_entry(user: User, stored: private_rows.Private<Entry>) -> Entry? {
  claim (result is not none) == (stored.owner == user.id)

  copy try stored.read(private_rows.read_as(user.id))
}
