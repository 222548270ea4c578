// What's waiting for each person.
import server/backend { Now, User }
import server/members { Members }
import ./access
import ./calendar
import ./calendar { OpenDays }
import ./fit_spec
import ./job { Job }
import ./jobs { Event, JobCard }
import ./state { database, State }

// A performer's proposals, soonest first.
export query waiting(user: User, db: State, now: Now) -> List<JobCard> {
  claim if succeeds {
    every card in result {
      db.jobs.row(card.offer.id) is some(saved)
        and (saved.performer_id, saved.status) == (user.id, :proposed)
        and saved.day() >= calendar.today(db.time_zone, now)
        and jobs.is_card_of(card, db, calendar.today(db.time_zone, now), card.offer.id, saved)
    }
  }

  claim if succeeds {
    every id: Text {
      if db.jobs.row(id) is some(saved)
          and (saved.performer_id, saved.status) == (user.id, :proposed)
          and saved.day() >= calendar.today(db.time_zone, now) {
        result.any(card => card.offer.id == id)
      }
    }
  }

  access.check_is_performer(user)
  open = calendar.open_days(db.time_zone, now)
  var cards = List<JobCard>()
  upcoming = access.jobs_of(db, user, user.id, open.today, Int.max_value())
  for at, (id, saved) in upcoming {
    invariant every i in 0..at {
      upcoming[i].1.status != :proposed or cards.any(card => card.offer.id == upcoming[i].0)
    }

    if saved.status == :proposed { cards.push(jobs.card(db, user, open, id, saved)) }
  }

  cards
}

pub data News { title: Text, event: Event }

const news_lasts = 24h * 7

// What managers have lately changed or canceled for a performer, newest first. Without this, a
// canceled job would just vanish from their calendar.
export query news(user: User, db: State, now: Now) -> List<News> {
  access.check_is_performer(user)
  var found = List<News>()
  for step in access.steps_since(db, user, now - news_lasts) {
    if step.action is not (:change | :cancel) { continue }
    title = access.job(db, user, step.job_id).terms.title
    found.push(News { title, event: jobs.event(db, step) })
  }

  found
}

// `note` is what the performer wrote when they turned the job down. A job is stranded if it's
// waiting or accepted, and its performer has left.
pub data FollowUp { card: JobCard, note: Text, is_stranded: Bool, has_manager_left: Bool }

const days_to_follow_up = 7

// The jobs that a manager looks after, and that won't happen as things stand, soonest first.
export query follow_ups(user: User, now: Now) -> List<FollowUp> {
  db = database.state()
  follow_ups_for(db, database.members(), user, calendar.open_days(db.time_zone, now))
}

fn follow_ups_for(db: State, accounts: Members, user: User, open: OpenDays) -> List<FollowUp> {
  proved require open.last == open.today + 365

  // The harm to avoid: a job that isn't going to happen, and that nobody who can sign in is shown.
  claim if succeeds {
    every id: Text {
      if db.jobs.row(id) is some(saved)
          and access.looks_after(accounts, user, saved)
          and saved.day() >= open.today - 7
          and wont_happen(db, accounts, saved, open.today) {
        result.any(item => item.card.offer.id == id)
      }
    }
  }

  claim if succeeds {
    every item in result {
      db.jobs.row(item.card.offer.id) is some(saved)
        and access.looks_after(accounts, user, saved)
        and saved.day() >= open.today - 7
        and wont_happen(db, accounts, saved, open.today)
        and item.is_stranded == lacks_performer(accounts, saved, open.today)
    }
  }

  var found = List<FollowUp>()
  ids = access.job_ids_managed_by(db, accounts, user, open.today - days_to_follow_up)
  for at, id in ids {
    invariant every i in 0..at {
      if db.jobs.row(ids[i]) is some(saved) and wont_happen(db, accounts, saved, open.today) {
        found.any(item => item.card.offer.id == ids[i])
      }
    }

    if follow_up(db, accounts, user, open, id) is some(item) { found.push(item) }
  }

  found
}

// It's none for a job that needs nothing.
fn follow_up(db: State, accounts: Members, user: User, open: OpenDays, id: Str) -> FollowUp? {
  proved require open.last == open.today + 365
  claim if succeeds {
    db.jobs.row(id) is some(saved)
      and (result is not none) == wont_happen(db, accounts, saved, open.today)
      and if result is some(item) {
        item.card.offer.id == id
          and item.is_stranded == lacks_performer(accounts, saved, open.today)
      }
  }

  saved = access.job(db, user, id)
  is_stranded = saved.stage(open.today) is :waiting | :accepted
    and access.has_performer_left(accounts, saved.performer_id)
  if saved.status is :accepted | :canceled and not is_stranded { return none }
  var card = jobs.card(db, user, open, id, saved)
  if card.fit?.verdict == :fits and not is_stranded { return none }

  // Nothing can be proposed to someone who has left.
  if is_stranded { card.actions.retain(action => action != :change) }
  FollowUp {
    card,
    note: access.steps_of(db, user, id).last()?.note else "",
    is_stranded,
    has_manager_left: access.has_manager_left(accounts, saved.manager_id),
  }
}

// It was turned down or never answered, or it doesn't fit, or its performer has left.
spec fn wont_happen(db: State, accounts: Members, saved: Job, today: Int) -> Bool {
  cannot_be_accepted = saved.day() < today
    or not fit_spec.has_room(db, saved.performer_id, none, saved.day(), saved.points)
  saved.status is :declined | :withdrawn
    or (saved.status == :proposed and cannot_be_accepted)
    or lacks_performer(accounts, saved, today)
}

// It's waiting or accepted, for today or later, and its performer has left.
spec fn lacks_performer(accounts: Members, saved: Job, today: Int) -> Bool {
  is_performer_here = accounts.get(saved.performer_id) is some(performer)
    and (performer.role, performer.disabled) == (0, false)
  saved.status is :proposed | :accepted and saved.day() >= today and not is_performer_here
}
