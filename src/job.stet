// A job as it's saved, and the steps in its history.
import time { Date, DayNumber }
import ../share/scoring { Extra, Hours, Kind, Points }
import ./state { Note }

pub type Title = Text
  where not it.is_blank() and it.char_count() <= 80, "Enter a title of up to 80 characters."

pub type Brief = Text where it.char_count() <= 2_000, "Keep the brief to 2,000 characters."

// All that a manager proposes, and that a performer agrees to by accepting.
pub data Terms { title: Title, date: Date, kind: Kind, hours: Hours, extra: Extra, brief: Brief }

pub fn Terms.points(self) -> Points { scoring.points(@kind, @hours, @extra) }

// A performer declines a job before accepting it, and withdraws from it afterward.
pub type Status = proposed | accepted | declined | withdrawn | canceled

// `points` is saved so that a change to the rates can't alter what was agreed. `asked_date` is one
// that the performer asked for when they turned the job down.
pub data Job {
  performer_id: Text,
  manager_id: Text,
  terms: Terms,
  points: Points,
  status: Status = :proposed,
  asked_date: Date? = none,
}

pub fn Job.day(self) -> DayNumber { @terms.date.day_number() }

// The rules and the mutations both go by `day` and `points`, so they'd share a mistake in either.
pub proof fn follows_its_terms(job: Job) {
  claim Date.from_day_number(job.day()) == job.terms.date
  claim job.terms.points() == job.terms.kind.rate * job.terms.hours + job.terms.extra
}

// What the job counts for against its performer's limit.
pub fn Job.booked_points(self) -> Int {
  claim result == if @status == :accepted { @points } else { 0 }

  match @status {
    :accepted => @points
    :proposed | :declined | :withdrawn | :canceled => 0
  }
}

// A job's status as people are shown it, which also depends on whether its day has passed.
pub type Stage = waiting | missed | accepted | done | declined | withdrawn | canceled

pub fn Job.stage(self, today: DayNumber) -> Stage { stage_of(@status, has_passed: @day() < today) }

// It's accepted for today, and so may have been sung already.
pub fn Job.is_under_way(self, today: DayNumber) -> Bool { @status == :accepted and @day() == today }

table stage_of(status: Status, has_passed: Bool) -> Stage {
  :proposed  | false => :waiting
  :proposed  | true  => :missed
  :accepted  | false => :accepted
  :accepted  | true  => :done
  :declined  | _     => :declined
  :withdrawn | _     => :withdrawn
  :canceled  | _     => :canceled
}

pub type Action = propose | change | cancel | accept | decline | withdraw

// One step in a job's history, with the date and the points that the job then had.
pub data Step {
  job_id: Text,
  actor_id: Text,
  at: Moment,
  action: Action,
  date: Date,
  points: Points,
  note: Note,
}
