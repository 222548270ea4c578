// One performer's days, as the board and their calendar show them.
import fields
import time { Date, DayNumber }
import server/backend { User }
import ../share/scoring { Kind }
import ./access
import ./account
import ./job { Job }
import ./schedule { Schedule }
import ./state { State }

// A proposal that wouldn't be accepted as things stand is `blocked`.
pub type Standing = accepted | waiting | blocked

pub data DayJob {
  key id: Text,
  title: Text,
  kind: Kind,
  points: Int,
  manager: Text,
  standing: Standing,
}

// `rolling` is the points in the stretch that ends on this day, and `fullest` those in the fullest
// stretch that it's in. `note` is only for the performer's own eyes.
pub data Day {
  key date: Date,
  booked: Int,
  rolling: Int,
  fullest: Int,
  room: Int,
  is_off: Bool,
  note: Text,
  jobs: List<DayJob>,
}

pub data Lane { key id: Text, name: Text, limit: Int, days: List<Day> }

pub Lane is fields.Fields

pub data Span { today: DayNumber, first: DayNumber, last: DayNumber }

// Whole weeks, starting with the one that's `offset` weeks from now.
pub fn Span.new(today: DayNumber, offset: WeekOffset, weeks: Int) -> Span {
  first = Date.from_day_number(today).monday().day_number() + 7 * offset
  Span { today, first, last: first + 7 * weeks - 1 }
}

// About fifty years each way, which keeps every date that's shown a valid one.
pub type WeekOffset = Int where -2_600 <= it <= 2_600

pub fn Lane.new(db: State, user: User, performer_id: Str, span: Span) -> Lane {
  schedule = access.schedule(db, user, performer_id, span.first, span.last)
  var days = List<Day>()
  for day in span.first..=span.last {
    days.push(Day {
      date: Date.from_day_number(day),
      booked: schedule.booked_on(day),
      rolling: schedule.stretch_from(day - 2),
      fullest: schedule.fullest_around(day),
      room: schedule.room_on(day),
      is_off: schedule.days_off.has(day),
      note: access.day_off_note(db, user, performer_id, day) else "",
      jobs: [],
    })
  }

  for (id, saved) in access.jobs_of(db, user, performer_id, span.first, span.last) {
    standing = standing_of(saved, schedule, span.today) else continue
    days[saved.day() - span.first].jobs.push(DayJob {
      id,
      title: saved.terms.title,
      kind: saved.terms.kind,
      points: saved.points,
      manager: account.name_of(db, saved.manager_id),
      standing,
    })
  }

  Lane { id: performer_id, name: account.name_of(db, performer_id), limit: schedule.limit, days }
}

// It's none for a job that isn't going to happen, which takes no place in a calendar.
fn standing_of(saved: Job, schedule: Schedule, today: DayNumber) -> Standing? {
  proved require schedule.covers(saved.day())

  match saved.stage(today) {
    :accepted | :done => :accepted
    :waiting => if schedule.fits(saved.day(), saved.points) { :waiting } else { :blocked }
    :missed | :declined | :withdrawn | :canceled => none
  }
}
