// What people have to be told about how a job or own work fits, in terms of the saved rows. Only
// claims use this. It does its own sums, and not by schedule.stet, so that a mistake there can't
// get past it.
import ./entry { Entry }
import ./fit { Fit }
import ./job { Job }
import ./state { State }

// Work that doesn't count, since the new work would take its place.
pub spec data Replaced { day: Int, points: Int }

pub spec fn replaced_job(performer_id: Str, saved: Job?) -> Replaced? {
  job = try saved
  if job.status != :accepted or job.performer_id != performer_id { return none }
  Replaced { day: job.day(), points: job.points }
}

pub spec fn replaced_entry(saved: Entry?) -> Replaced? {
  entry = try saved
  Replaced { day: entry.day(), points: entry.points }
}

pub spec fn is_told_truly(
  fit: Fit,
  db: State,
  performer_id: Str,
  replaced: Replaced?,
  today: Int,
  day: Int,
  points: Int,
) -> Bool {
  (fit.date.day_number(), fit.points) == (day, points)
    and db.limits.row(performer_id) == some(fit.limit)
    and (fit.verdict == :fits) == has_room(db, performer_id, replaced, day, points)
    and (fit.verdict == :day_off) == is_off(db, performer_id, day)
    and shows_days_around(fit, db, performer_id, replaced, day, points)
    and if fit.verdict == :fits {
      fit.nearest is none
    } else {
      offers_nearest(fit, db, performer_id, replaced, today, day, points)
    }
}

pub spec fn has_room(
  db: State,
  performer_id: Str,
  replaced: Replaced?,
  day: Int,
  points: Int,
) -> Bool {
  db.limits.row(performer_id) is some(limit)
    and not is_off(db, performer_id, day)
    and three_days_from(db, performer_id, replaced, day - 2) + points <= limit
    and three_days_from(db, performer_id, replaced, day - 1) + points <= limit
    and three_days_from(db, performer_id, replaced, day) + points <= limit
}

spec fn shows_days_around(
  fit: Fit,
  db: State,
  performer_id: Str,
  replaced: Replaced?,
  day: Int,
  points: Int,
) -> Bool {
  has_days = fit.days.size == 5 and every i in 0..5 {
    fit.days[i].date.day_number() == day - 2 + i
      and fit.days[i].load == load_on(db, performer_id, replaced, day - 2 + i)
      and fit.days[i].is_off == is_off(db, performer_id, day - 2 + i)
  }

  has_days and fit.stretches.size == 3 and every i in 0..3 {
    fit.stretches[i].first.day_number() == day - 2 + i
      and fit.stretches[i].last.day_number() == day + i
      and fit.stretches[i].total
        == three_days_from(db, performer_id, replaced, day - 2 + i) + points
  }
}

// No day in the next year that has room is nearer than the one that's offered, or as near and
// later.
spec fn offers_nearest(
  fit: Fit,
  db: State,
  performer_id: Str,
  replaced: Replaced?,
  today: Int,
  day: Int,
  points: Int,
) -> Bool {
  date = fit.nearest else return every other in today..=today + 365 {
    not has_room(db, performer_id, replaced, other, points)
  }

  offered = date.day_number()
  today <= offered <= today + 365
    and has_room(db, performer_id, replaced, offered, points)
    and every other in today..=today + 365 {
      if has_room(db, performer_id, replaced, other, points) {
        (offered - day).abs() < (other - day).abs()
          or ((offered - day).abs() == (other - day).abs() and offered >= other)
      }
    }
}

pub spec fn is_off(db: State, performer_id: Str, day: Int) -> Bool {
  db.days_off.row((performer_id, day)) is not none
}

pub spec fn three_days_from(db: State, performer_id: Str, replaced: Replaced?, first: Int) -> Int {
  load_on(db, performer_id, replaced, first)
    + load_on(db, performer_id, replaced, first + 1)
    + load_on(db, performer_id, replaced, first + 2)
}

pub spec fn load_on(db: State, performer_id: Str, replaced: Replaced?, day: Int) -> Int {
  total = (db.booked.row((performer_id, day)) else 0) + own_work_on(db, performer_id, day)
  if replaced is some(work) and work.day == day { total - work.points } else { total }
}

pub spec fn own_work_on(db: State, performer_id: Str, day: Int) -> Int {
  db.own_points.row((performer_id, day)) else 0
}
