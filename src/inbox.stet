// What's waiting for each person.
import server/backend { Now, User }
import ./access
import ./calendar
import ./jobs { Event, JobCard }
import ./state { State }

// A performer's proposals, soonest first.
export query waiting(user: User, db: State, now: Now) -> List<JobCard> {
  claim if succeeds {
    every card in result {
      db.jobs.row(card.offer.id) is some(saved)
        and (saved.performer_id, saved.status) == (user.id, :proposed)
        and saved.day() >= calendar.today(db.time_zone, now)
        and jobs.is_card_of(card, db, calendar.today(db.time_zone, now), card.offer.id, saved)
    }
  }

  claim if succeeds {
    every id: Text {
      if db.jobs.row(id) is some(saved)
          and (saved.performer_id, saved.status) == (user.id, :proposed)
          and saved.day() >= calendar.today(db.time_zone, now) {
        result.any(card => card.offer.id == id)
      }
    }
  }

  access.check_is_performer(user)
  open = calendar.open_days(db.time_zone, now)
  var cards = List<JobCard>()
  upcoming = access.jobs_of(db, user, user.id, open.today, Int.max_value())
  for at, (id, saved) in upcoming {
    invariant every i in 0..at {
      upcoming[i].1.status != :proposed or cards.any(card => card.offer.id == upcoming[i].0)
    }

    if saved.status == :proposed { cards.push(jobs.card(db, user, open, id, saved)) }
  }

  cards
}

pub data News { title: Text, event: Event }

const news_lasts = 24h * 7

// What managers have lately changed or canceled for a performer, newest first. Without this, a
// canceled job would just vanish from their calendar.
export query news(user: User, db: State, now: Now) -> List<News> {
  access.check_is_performer(user)
  var found = List<News>()
  for step in access.own_steps_since(db, user, now - news_lasts) {
    if step.action is not (:change | :cancel) { continue }
    title = access.job(db, user, step.job_id).terms.title
    found.push(News { title, event: jobs.event(db, step) })
  }

  found
}

// `note` is what the performer wrote when they turned the job down.
pub data FollowUp { card: JobCard, note: Text }

const days_to_follow_up = 7

// A manager's own jobs that won't happen unless they do something, soonest first.
export query follow_ups(user: User, db: State, now: Now) -> List<FollowUp> {
  open = calendar.open_days(db.time_zone, now)
  var found = List<FollowUp>()
  for id in access.job_ids_managed_by(db, user, open.today - days_to_follow_up) {
    saved = access.job(db, user, id)
    if saved.status is :accepted | :canceled { continue }
    card = jobs.card(db, user, open, id, saved)
    if card.fit?.verdict == :fits { continue }
    found.push(FollowUp { card, note: access.steps_of(db, user, id).last()?.note else "" })
  }

  found
}
