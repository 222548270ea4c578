// Every job that the user may see, a page at a time.
import fields
import text_search
import time { Date }
import extra/data_table { Query, ServerPage }
import server/backend { Now, User }
import ../share/scoring { Kind }
import ./access
import ./account
import ./calendar
import ./job { Job, Stage }
import ./state { State }

pub type Period = upcoming | past

pub data JobRow {
  id: Text,
  title: Text,
  date: Date,
  performer: Text,
  manager: Text,
  kind: Kind,
  points: Int,
  stage: Stage,
}

pub JobRow is fields.Fields

export query find(
  user: User,
  db: State,
  now: Now,
  period: Period,
  query: Query,
) -> ServerPage<JobRow> {
  claim before Query.search_words(asked) { asked.search.size <= 8_000 }
  claim before Query.filter_values(asked, _) { asked.filter.size <= 8_000 }
  claim before Query.order(asked, _) { asked.sort.size <= 8_000 }

  today = calendar.today(db.time_zone, now)
  (first, last) = if period == :upcoming { (Int(today), Int.max_value()) } else { (0, today - 1) }
  var rows =
    access.visible_jobs(db, user, first, last).map(((id, saved)) => row_of(db, id, saved, today))
  (words, stages, kinds) =
    (query.search_words(), query.filter_values("stage"), query.filter_values("kind"))
  rows.retain(row => is_ticked(stages, row.stage.name) and is_ticked(kinds, row.kind.name))
  rows.retain(row => words.all(word => mentions(row, word)))

  // They come in the order of their dates.
  order = query.order(if period == :upcoming { "date" } else { "-date" })
  if order.field == "points" { rows.sort_by(row => row.points) }
  if order.is_descending { rows.reverse() }
  query.page_of(rows)
}

fn row_of(db: State, id: Str, saved: Job, today: time.DayNumber) -> JobRow {
  JobRow {
    id,
    title: saved.terms.title,
    date: saved.terms.date,
    performer: account.name_of(db, saved.performer_id),
    manager: account.name_of(db, saved.manager_id),
    kind: saved.terms.kind,
    points: saved.points,
    stage: saved.stage(today),
  }
}

// A filter with nothing ticked lets everything through.
fn is_ticked(ticked: [Text], name: Str) -> Bool { ticked.is_empty() or ticked.has(name) }

fn mentions(row: JobRow, word: Str) -> Bool {
  text_search.contains("{row.title} {row.performer} {row.manager}", word)
}
