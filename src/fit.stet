// Whether work fits, which stretches it would overload, and the nearest date on which it wouldn't.
import time { Date, DayNumber }
import server/backend { Now, User }
import ../share/scoring { Points }
import ./access
import ./calendar
import ./calendar { OpenDays }
import ./fit_spec
import ./job { Job }
import ./loads
import ./schedule { Schedule }
import ./state { State }

// `load` leaves the job out, and `total` counts it.
pub data NearbyDay { date: Date, load: Int, is_off: Bool }
pub data Stretch { first: Date, last: Date, total: Int }

pub type Verdict = fits | day_off | overloads

// `days` are the five around the job's, and `stretches` the three that it's in. `nearest` is only
// looked for if it doesn't fit.
pub data Fit {
  verdict: Verdict,
  date: Date,
  points: Int,
  limit: Int,
  days: List<NearbyDay>,
  stretches: List<Stretch>,
  nearest: Date?,
}

fn Fit.new(schedule: Schedule, open: OpenDays, day: DayNumber, points: Points) -> Fit {
  proved require schedule.covers(open.today) and schedule.covers(open.last) and schedule.covers(day)
  claim (result.verdict == :fits) == schedule.fits(day, points)
  claim (result.verdict == :day_off) == schedule.days_off.has(day)
  claim (result.date.day_number(), result.points, result.limit) == (day, points, schedule.limit)
  claim result.days.size == 5 and every i in 0..5 {
    result.days[i].date.day_number() == day - 2 + i
      and result.days[i].load == (schedule.loads.get(day - 2 + i) else 0)
      and result.days[i].is_off == schedule.days_off.has(day - 2 + i)
  }

  claim result.stretches.size == 3 and every i in 0..3 {
    result.stretches[i].first.day_number() == day - 2 + i
      and result.stretches[i].last.day_number() == day + i
      and result.stretches[i].total == schedule.total_with(day - 2 + i, day, points)
  }

  claim result.nearest.map(date => date.day_number())
    == if result.verdict == :fits {
      none
    } else {
      schedule.nearest_fit(day, points, open.today, open.last)
    }

  verdict: Verdict = if schedule.fits(day, points) {
    :fits
  } else if schedule.days_off.has(day) {
    :day_off
  } else {
    :overloads
  }

  nearest = if verdict == :fits {
    none
  } else {
    schedule.nearest_fit(day, points, open.today, open.last)
  }

  Fit {
    verdict,
    date: Date.from_day_number(day),
    points,
    limit: schedule.limit,
    days: List.filled_by(5, i => nearby_day(schedule, day - 2 + i)),
    stretches: List.filled_by(3, i => stretch_with(schedule, day - 2 + i, points)),
    nearest: nearest.map(found => Date.from_day_number(found)),
  }
}

// The job or the entry that's being changed, whose points are free again.
pub data OldWork { day: Int, points: Int }

// How a job or own work would fit the performer's saved days, once `replaced` had gone.
pub fn of_work(
  db: State,
  user: User,
  open: OpenDays,
  performer_id: Str,
  day: DayNumber,
  points: Points,
  replaced: OldWork? = none,
) -> Fit {
  proved require open.last == open.today + 365
  spec left_out = if replaced is some(was) {
    fit_spec.Replaced { day: was.day, points: was.points }
  } else {
    none
  }

  claim succeeds
    == ((performer_id == user.id or user.role >= 1) and db.limits.row(performer_id) is not none)
  claim if succeeds {
    fit_spec.is_told_truly(result, db, performer_id, left_out, open.today, day, points)
  }

  // Own work may be for a day that has passed, and a new time zone may put any work past the last.
  var schedule =
    loads.schedule_of(db, user, performer_id, min(day, open.today), max(day, open.last))
  if replaced is some(was) { schedule.leave_out(was.day, was.points) }
  prove every other in schedule.first - 2..schedule.last + 3 {
    (schedule.loads.get(other) else 0) == fit_spec.load_on(db, performer_id, left_out, other)
      and schedule.days_off.has(other) == fit_spec.is_off(db, performer_id, other)
  }

  prove every other in schedule.first..=schedule.last {
    schedule.fits(other, points) == fit_spec.has_room(db, performer_id, left_out, other, points)
  }

  Fit(schedule, open, day, points)
}

pub fn of_job(db: State, user: User, open: OpenDays, proposal: Job) -> Fit {
  proved require open.last == open.today + 365

  of_work(db, user, open, proposal.performer_id, proposal.day(), proposal.points)
}

fn nearby_day(schedule: Schedule, day: DayNumber) -> NearbyDay {
  NearbyDay {
    date: Date.from_day_number(day),
    load: schedule.load_on(day),
    is_off: schedule.days_off.has(day),
  }
}

fn stretch_with(schedule: Schedule, first: DayNumber, points: Points) -> Stretch {
  Stretch {
    first: Date.from_day_number(first),
    last: Date.from_day_number(first + 2),
    total: schedule.stretch_from(first) + points,
  }
}

// Says why a performer can't accept a job, or plan own work, that doesn't fit.
pub fn Fit.refusal(self) -> Text {
  worst = @stretches.max_by(stretch => stretch.total) else panic("there are three")
  reason: Text = if @verdict == :day_off {
    "{calendar.words_for(@date)} is one of your days off."
  } else {
    (first, last) = (calendar.words_for(worst.first), calendar.words_for(worst.last))
    "That would make {worst.total} points from {first} to {last}, and your limit is {@limit}."
  }

  nearest = @nearest else return "{reason} No day in the next year has room for it."
  "{reason} The nearest day with room is {calendar.words_for(nearest)}."
}

// For a job that a manager is still writing. If it takes the place of one that's accepted, that
// one's points are free again. It's none for a date on which no job can be put.
export query preview(
  user: User,
  db: State,
  now: Now,
  performer_id: Text,
  date: Date,
  points: Points,
  replaced_id: Text?,
) -> Fit? {
  spec left_out = if replaced_id is some(id) {
    fit_spec.replaced_job(performer_id, db.jobs.row(id))
  } else {
    none
  }

  claim if succeeds {
    today = calendar.today(db.time_zone, now)
    (result is not none) == (today <= date.day_number() <= today + 365)
      and if result is some(shown) {
        fit_spec.is_told_truly(shown, db, performer_id, left_out, today, date.day_number(), points)
      }
  }

  access.check_is_manager(user)
  open = calendar.open_days(db.time_zone, now)
  if not open.has(date) { return none }
  _ = access.limit_of(db, user, performer_id)  // An unknown performer is refused before a job is.
  replaced = if replaced_id is some(id) {
    old_work_in(access.job(db, user, id), performer_id)
  } else {
    none
  }

  of_work(db, user, open, performer_id, date.day_number(), points, replaced: replaced)
}

fn old_work_in(saved: Job, performer_id: Str) -> OldWork? {
  if saved.performer_id != performer_id or saved.status != :accepted { return none }
  OldWork { day: saved.day(), points: saved.points }
}
