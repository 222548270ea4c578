// What's waiting for each person.
import server/backend { Now, User }
import server/members { Members }
import ./access
import ./calendar
import ./calendar { OpenDays }
import ./job { Job }
import ./jobs { Event, JobCard }
import ./state { database, State }

// A performer's proposals, soonest first.
export query waiting(user: User, db: State, now: Now) -> List<JobCard> {
  claim if succeeds {
    every card in result {
      db.jobs.row(card.offer.id) is some(saved)
        and (saved.performer_id, saved.status) == (user.id, :proposed)
        and saved.day() >= calendar.today(db.time_zone, now)
        and jobs.is_card_of(card, db, calendar.today(db.time_zone, now), card.offer.id, saved)
    }
  }

  claim if succeeds {
    every id: Text {
      if db.jobs.row(id) is some(saved)
          and (saved.performer_id, saved.status) == (user.id, :proposed)
          and saved.day() >= calendar.today(db.time_zone, now) {
        result.any(card => card.offer.id == id)
      }
    }
  }

  access.check_is_performer(user)
  open = calendar.open_days(db.time_zone, now)
  var cards = List<JobCard>()
  upcoming = access.jobs_of(db, user, user.id, open.today, Int.max_value())
  for at, (id, saved) in upcoming {
    invariant every i in 0..at {
      upcoming[i].1.status != :proposed or cards.any(card => card.offer.id == upcoming[i].0)
    }

    if saved.status == :proposed { cards.push(jobs.card(db, user, open, id, saved)) }
  }

  cards
}

pub data News { title: Text, event: Event }

const news_lasts = 24h * 7

// What managers have lately changed or canceled for a performer, newest first. Without this, a
// canceled job would just vanish from their calendar.
export query news(user: User, db: State, now: Now) -> List<News> {
  access.check_is_performer(user)
  var found = List<News>()
  for step in access.own_steps_since(db, user, now - news_lasts) {
    if step.action is not (:change | :cancel) { continue }
    title = access.job(db, user, step.job_id).terms.title
    found.push(News { title, event: jobs.event(db, step) })
  }

  found
}

// `note` is what the performer wrote when they turned the job down.
pub data FollowUp { card: JobCard, note: Text }

const days_to_follow_up = 7

// A manager's own jobs that won't happen unless they do something, soonest first.
export query follow_ups(user: User, now: Now) -> List<FollowUp> {
  db = database.state()
  follow_ups_for(db, database.members(), user, calendar.open_days(db.time_zone, now))
}

fn follow_ups_for(db: State, accounts: Members, user: User, open: OpenDays) -> List<FollowUp> {
  proved require open.last == open.today + 365

  // The harm to avoid: a job that isn't going to happen, and that nobody who can sign in is shown.
  claim if succeeds {
    every id: Text {
      if db.jobs.row(id) is some(saved)
          and is_responsible(accounts, user, saved)
          and (is_stranded(accounts, saved, open.today) or has_fallen_through(saved, open.today)) {
        result.any(item => item.card.offer.id == id)
      }
    }
  }

  var found = List<FollowUp>()
  for id in access.job_ids_managed_by(db, user, open.today - days_to_follow_up) {
    saved = access.job(db, user, id)
    if saved.status is :accepted | :canceled { continue }
    card = jobs.card(db, user, open, id, saved)
    if card.fit?.verdict == :fits { continue }
    found.push(FollowUp { card, note: access.steps_of(db, user, id).last()?.note else "" })
  }

  found
}

// That's its manager while they can sign in as one, and otherwise every admin.
spec fn is_responsible(accounts: Members, user: User, saved: Job) -> Bool {
  is_manager_here =
    accounts.get(saved.manager_id) is some(manager) and not manager.disabled and manager.role >= 1
  user.id == saved.manager_id or (user.role >= 5 and not is_manager_here)
}

// It's waiting or accepted, for today or later, and its performer has left.
spec fn is_stranded(accounts: Members, saved: Job, today: Int) -> Bool {
  is_performer_here = accounts.get(saved.performer_id) is some(performer)
    and (performer.role, performer.disabled) == (0, false)
  saved.status is :proposed | :accepted and saved.day() >= today and not is_performer_here
}

// It was turned down or never answered, and its date is at most a week ago.
spec fn has_fallen_through(saved: Job, today: Int) -> Bool {
  saved.day() >= today - 7
    and (saved.status is :declined | :withdrawn
      or (saved.status == :proposed and saved.day() < today))
}
