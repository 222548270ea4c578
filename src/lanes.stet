// One performer's days, as the board and their calendar show them.
import fields
import time { Date, DayNumber }
import server/backend { User }
import ../share/scoring { Kind, Points }
import ./access
import ./account
import ./calendar { OpenDays }
import ./fit_spec
import ./job { Job }
import ./loads
import ./schedule { Schedule }
import ./state { State }

// A proposal that wouldn't be accepted as things stand is `blocked`.
pub type Standing = accepted | waiting | blocked

pub data DayJob {
  key id: Text,
  title: Text,
  kind: Kind,
  points: Int,
  manager: Text,
  standing: Standing,
}

pub data DayEntry { key id: Text, title: Text, kind: Kind, points: Int }

// `load` is `own_points` and the accepted jobs' points. `rolling` is the points in the stretch that
// ends on this day, and `fullest` those in the fullest stretch that it's in. `note` and `entries`
// are only for the performer's own eyes. A job or a day off can only be put on a day that
// `is_open`.
pub data Day {
  key date: Date,
  load: Int,
  own_points: Int,
  rolling: Int,
  fullest: Int,
  room: Int,
  is_open: Bool,
  is_off: Bool,
  note: Text,
  jobs: List<DayJob>,
  entries: List<DayEntry>,
}

pub data Lane { key id: Text, name: Text, limit: Int, days: List<Day> }

pub Lane is fields.Fields

pub data Span { open: OpenDays, first: DayNumber, last: DayNumber }

// Whole weeks, starting with the one that's `offset` weeks from now.
pub fn Span.new(open: OpenDays, offset: WeekOffset, weeks: Int) -> Span {
  first = Date.from_day_number(open.today).monday().day_number() + 7 * offset
  Span { open, first, last: first + 7 * weeks - 1 }
}

// About fifty years each way, which keeps every date that's shown a valid one.
pub type WeekOffset = Int where -2_600 <= it <= 2_600

pub fn Lane.new(db: State, user: User, performer_id: Str, span: Span) -> Lane {
  claim if succeeds {
    (performer_id == user.id or user.role >= 1)
      and db.limits.row(performer_id) == some(result.limit)
      and result.days.size == max(0, span.last - span.first + 1)
      and every i in 0..result.days.size {
        is_true_of(result.days[i], db, user, performer_id, span.first + i)
      }
  }

  schedule = loads.schedule_of(db, user, performer_id, span.first, span.last)
  var days = List<Day>()
  for day in span.first..=span.last {
    invariant days.size == day - span.first
    invariant every i in 0..days.size {
      is_true_of(days[i], db, user, performer_id, span.first + i)
    }

    days.push(Day {
      date: Date.from_day_number(day),
      load: schedule.load_on(day),
      own_points: db.own_points.get((performer_id, day)) else 0,
      rolling: schedule.stretch_from(day - 2),
      fullest: schedule.fullest_around(day),
      room: schedule.room_on(day),
      is_open: span.open.has(Date.from_day_number(day)),
      is_off: schedule.days_off.has(day),
      note: access.day_off_note(db, user, performer_id, day) else "",
      jobs: [],
      entries: entries_on(db, user, performer_id, day),
    })
  }

  for (id, saved) in access.jobs_of(db, user, performer_id, span.first, span.last) {
    invariant days.size == max(0, span.last - span.first + 1)
    invariant every i in 0..days.size {
      is_true_of(days[i], db, user, performer_id, span.first + i)
    }

    standing = standing_of(saved, schedule, span.open.today) else continue
    days[saved.day() - span.first].jobs.push(DayJob {
      id,
      title: saved.terms.title,
      kind: saved.terms.kind,
      points: saved.points,
      manager: account.name_of(db, saved.manager_id),
      standing,
    })
  }

  Lane { id: performer_id, name: account.name_of(db, performer_id), limit: schedule.limit, days }
}

fn entries_on(db: State, user: User, performer_id: Str, day: Int) -> List<DayEntry> {
  access.entries_on(db, user, performer_id, day).map(((id, saved)) => DayEntry {
    id,
    title: saved.terms.title,
    kind: saved.terms.kind,
    points: saved.points,
  })
}

// A day's figures are those of the saved rows, and its note and its entries are only there for
// whoever wrote them.
spec fn is_true_of(shown: Day, db: State, user: User, performer_id: Str, day: Int) -> Bool {
  shown.date.day_number() == day
    and shown.load == fit_spec.load_on(db, performer_id, none, day)
    and shown.own_points == fit_spec.own_work_on(db, performer_id, day)
    and (shown.entries.is_empty() or performer_id == user.id)
    and shown.rolling == fit_spec.three_days_from(db, performer_id, none, day - 2)
    and shown.fullest == max(
      shown.rolling,
      max(
        fit_spec.three_days_from(db, performer_id, none, day - 1),
        fit_spec.three_days_from(db, performer_id, none, day),
      ),
    )
    and shown.is_off == fit_spec.is_off(db, performer_id, day)
    and (shown.note == "" or db.days_off.row((performer_id, day))?.owner == user.id)
    and every points: Points {
      (points <= shown.room) == fit_spec.has_room(db, performer_id, none, day, points)
    }
}

// It's none for a job that isn't going to happen, which takes no place in a calendar.
fn standing_of(saved: Job, schedule: Schedule, today: DayNumber) -> Standing? {
  proved require schedule.covers(saved.day())

  match saved.stage(today) {
    :accepted | :done => :accepted
    :waiting => if schedule.fits(saved.day(), saved.points) { :waiting } else { :blocked }
    :missed | :declined | :withdrawn | :canceled => none
  }
}
