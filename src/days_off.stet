// A performer's own days off. As with limits, no export takes a performer's id.
import calls
import time { Date }
import server/backend { Now, User }
import server/private_rows { Private }
import ./access
import ./calendar
import ./entries
import ./fit_spec { is_off }
import ./state { DayOff, State }

pub type Note = state.Note

// Marks every day from `first` to `last`. One that has a note keeps it, unless it's marked alone
// with a new one. Today's own work may have been sung, so it stays, and isn't in the way.
export mutation mark(
  user: User,
  edit db: State,
  now: Now,
  first: Date,
  last: Date,
  note: Note,
  removes_own_work: Bool = false,
) {
  spec today = calendar.today((old db).time_zone, now)
  claim succeeds
    == (user.role == 0
      and today <= first.day_number() <= last.day_number() <= today + 365
      and every day in first.day_number()..=last.day_number() {
        ((old db).booked.row((user.id, day)) else 0) == 0
          and (removes_own_work or day == today or fit_spec.own_work_on(old db, user.id, day) == 0)
      })

  claim if succeeds {
    every day: Int {
      is_off(db, user.id, day)
        == (is_off(old db, user.id, day) or first.day_number() <= day <= last.day_number())
    }
  }

  // The harm to avoid: losing a note, unless a new one was written for that very day.
  claim if succeeds {
    every day: Int {
      note_on(old db, user, day).is_blank()
        or note_on(db, user, day) == note_on(old db, user, day)
        or (first.day_number() == day and last.day_number() == day and not note.is_blank())
    }
  }

  claim if succeeds and not note.is_blank() {
    every day in first.day_number()..=last.day_number() {
      if first == last or note_on(old db, user, day).is_blank() { note_on(db, user, day) == note }
    }
  }

  // Own work is only removed if the box is ticked, and then just from the marked days after today.
  claim if succeeds {
    every id: Text {
      goes = removes_own_work
        and access.own_entry(old db, user, id) is some(saved)
        and saved.day() > today
        and first.day_number() <= saved.day() <= last.day_number()
      identical(db.own_work.row(id), if goes { none } else { (old db).own_work.row(id) })
    }
  }

  claim identical(db.limits, (old db).limits) and identical(db.jobs, (old db).jobs)

  access.check_is_performer(user)
  open = calendar.open_days(db.time_zone, now)
  open.check(first, "first")
  open.check(last, "last")
  if last < first {
    fail calls.invalid("The last day can't be before the first.", field: "last")
  }

  if removes_own_work {
    planned =
      entries.ids_between(db, user, max(first.day_number(), open.today + 1), last.day_number())
    entries.remove_all(edit db, user, planned)
  }

  for day in first.day_number()..=last.day_number() {
    invariant every key: (Text, Int) {
      identical(db.days_off.row(key), (old db).days_off.row(key))
        or (key.0 == user.id
          and db.days_off.row(key)?.owner == user.id
          and (db.booked.row(key) else 0) == 0
          and (key.1 == today or (db.own_points.row(key) else 0) == 0))
    }

    invariant every later: Int {
      if later >= day { note_on(db, user, later) == note_on(old db, user, later) }
    }

    invariant every done in first.day_number()..day {
      if not note.is_blank() and (first == last or note_on(old db, user, done).is_blank()) {
        note_on(db, user, done) == note
      }
    }

    if (db.booked.get((user.id, day)) else 0) > 0 {
      date = calendar.words_for(Date.from_day_number(day))
      fail calls.invalid(
        "You've accepted a job on {date}. Withdraw from it first, so that its manager knows."
      )
    }

    if day > open.today and (db.own_points.get((user.id, day)) else 0) > 0 {
      if removes_own_work {
        panic("a day's total is the sum of its entries, which are gone")
      }

      date = calendar.words_for(Date.from_day_number(day))
      fail calls.invalid("You have own work on {date}. Move it, or tick the box to remove it.")
    }

    takes_note = not note.is_blank() and (first == last or note_on(db, user, day).is_blank())
    if db.days_off.has((user.id, day)) and not takes_note { continue }
    db.days_off.put((user.id, day), Private(user.id, DayOff { note }))
    prove note_on(db, user, day) == note
  }
}

fn note_on(db: State, user: User, day: Int) -> Text {
  access.day_off_note(db, user, user.id, day) else ""
}

export mutation clear(user: User, edit db: State, now: Now, date: Date) {
  claim succeeds
    == (user.role == 0 and 0 <= date.day_number() - calendar.today((old db).time_zone, now) <= 365)
  claim if succeeds {
    every day: Int {
      is_off(db, user.id, day) == (is_off(old db, user.id, day) and day != date.day_number())
    }
  }

  claim db.days_off.differs_only_at((old db).days_off, (user.id, date.day_number()))
  claim identical(db.limits, (old db).limits) and identical(db.jobs, (old db).jobs)
  claim identical(db.own_work, (old db).own_work)

  access.check_is_performer(user)
  calendar.open_days(db.time_zone, now).check(date, "date")
  db.days_off.remove((user.id, date.day_number()))
}
