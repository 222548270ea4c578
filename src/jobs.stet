// Jobs as the page is shown them.
import time { Date }
import server/backend { Now, User }
import ./access
import ./account
import ./calendar
import ./calendar { OpenDays }
import ./fit { Fit }
import ./fit_spec
import ./job { Job, Status }
import ./state { database, State }

pub type Terms = job.Terms
pub type Stage = job.Stage
pub type Action = job.Action

// A job as it stands, whatever its history. The page sends this back in place of an id, and a
// mutation refuses if the job now differs. answers.Reading holds a performer to the history too.
pub data Offer { key id: Text, terms: Terms, points: Int, status: Status }

pub fn Offer.new(id: Str, saved: Job) -> Offer {
  claim shows(result, id, saved)

  Offer { id, terms: saved.terms, points: saved.points, status: saved.status }
}

// The claims go by this, and not by `Offer.new`, which could leave out the same part on both sides.
pub spec fn shows(offer: Offer, id: Str, saved: Job) -> Bool {
  offer.id == id
    and offer.terms == saved.terms
    and offer.points == saved.points
    and offer.status == saved.status
}

// Every change to a job adds a step to its history, so a job with as many steps hasn't changed.
pub fn step_count(db: State, id: Str) -> Int { db.history.count_by(it => it.job, id) }

// `steps` is the length of the job's history, and `actions` are those that this user may take. Only
// a job that waits for an answer has a `fit`.
pub data JobCard {
  offer: Offer,
  steps: Int,
  performer_id: Text,
  performer: Text,
  manager: Text,
  stage: Stage,
  is_under_way: Bool,
  asked_date: Date?,
  actions: List<Action>,
  fit: Fit?,
}

pub fn card(db: State, user: User, open: OpenDays, id: Str, saved: Job) -> JobCard {
  proved require open.last == open.today + 365
  claim if succeeds { is_card_of(result, db, open.today, id, saved) }

  stage = saved.stage(open.today)
  JobCard {
    offer: Offer(id, saved),
    steps: step_count(db, id),
    performer_id: saved.performer_id,
    performer: account.name_of(db, saved.performer_id),
    manager: account.name_of(db, saved.manager_id),
    stage,
    is_under_way: saved.is_under_way(open.today),
    asked_date: if saved.asked_date is some(date) and open.has(date) { date } else { none },
    actions: access.allowed_actions(user, saved, open.today),
    fit: if stage == :waiting { fit.of_job(db, user, open, saved) } else { none },
  }
}

pub spec fn is_card_of(shown: JobCard, db: State, today: Int, id: Str, saved: Job) -> Bool {
  shows(shown.offer, id, saved)
    and shown.steps == db.history.count_by(it => it.job, id)
    and shown.performer_id == saved.performer_id
    and (shown.stage is :accepted | :done) == (saved.status == :accepted)
    and (shown.fit is not none) == (saved.status == :proposed and saved.day() >= today)
    and if shown.fit is some(fit) {
      fit_spec.is_told_truly(fit, db, saved.performer_id, none, today, saved.day(), saved.points)
    }
}

pub data Event {
  job_id: Text,
  actor: Text,
  at: Moment,
  action: Action,
  date: Date,
  points: Int,
  note: Text,
}

pub fn event(db: State, step: job.Step) -> Event {
  job.Step { job_id, actor_id, at, action, date, points, note } = step
  Event { job_id, actor: account.name_of(db, actor_id), at, action, date, points, note }
}

export query one(user: User, db: State, now: Now, id: Text) -> JobCard {
  claim if succeeds {
    db.jobs.row(id) is some(saved)
      and is_card_of(result, db, calendar.today(db.time_zone, now), id, saved)
  }

  card(db, user, calendar.open_days(db.time_zone, now), id, access.job(db, user, id))
}

// `one` takes the State, so it can't read the accounts.
export query has_performer_left(user: User, id: Text) -> Bool {
  saved = access.job(database.state(), user, id)
  access.has_performer_left(database.members(), saved.performer_id)
}

export query history(user: User, db: State, id: Text) -> List<Event> {
  _ = access.job(db, user, id)
  access.steps_of(db, user, id).map(step => event(db, step))
}
