// Every job that the user may see, a page at a time.
import fields
import text_search
import time { Date }
import extra/data_table { Query, ServerPage, Sort }
import server/backend { Now, User }
import ../share/scoring { Kind }
import ./access
import ./account
import ./calendar
import ./job { Job, Stage }
import ./searches
import ./state { State }

pub type Period = upcoming | past

pub data JobRow {
  id: Text,
  title: Text,
  date: Date,
  performer: Text,
  manager: Text,
  kind: Kind,
  points: Int,
  stage: Stage,
}

pub JobRow is fields.Fields

export query find(
  user: User,
  db: State,
  now: Now,
  period: Period,
  query: Query,
) -> ServerPage<JobRow> {
  searches.check_is_short(query.search)
  searches.check_is_short(query.filter)
  searches.check_is_short(query.sort)
  Wanted { words, stages, kinds, order } =
    read_query(query, default_sort: if period == :upcoming { "date" } else { "-date" })
  today = calendar.today(db.time_zone, now)
  (first, last) = if period == :upcoming { (Int(today), Int.max_value()) } else { (0, today - 1) }
  ids = access.visible_job_ids(db, user, first, last)
  var rows = ids.map(id => row_of(db, id, access.job(db, user, id), today))
  rows.retain(row => is_ticked(stages, row.stage.name) and is_ticked(kinds, row.kind.name))
  if not words.is_empty() { rows.retain(row => mentions_all(row, words)) }

  // They come in the order of their dates.
  if order.field == "points" { rows.sort_by(row => row.points) }
  if order.is_descending { rows.reverse() }
  query.page_of(rows)
}

data Wanted { words: List<Text>, stages: List<Text>, kinds: List<Text>, order: Sort }

fn read_query(query: Query, default_sort: Str) -> Wanted {
  proved require query.search.size <= 8_000
    and query.filter.size <= 8_000
    and query.sort.size <= 8_000

  Wanted {
    words: query.search_words(),
    stages: query.filter_values("stage"),
    kinds: query.filter_values("kind"),
    order: query.order(default_sort),
  }
}

fn row_of(db: State, id: Str, saved: Job, today: time.DayNumber) -> JobRow {
  JobRow {
    id,
    title: saved.terms.title,
    date: saved.terms.date,
    performer: account.name_of(db, saved.performer_id),
    manager: account.name_of(db, saved.manager_id),
    kind: saved.terms.kind,
    points: saved.points,
    stage: saved.stage(today),
  }
}

// A filter with nothing ticked lets everything through.
fn is_ticked(ticked: [Text], name: Str) -> Bool { ticked.is_empty() or ticked.has(name) }

// The words come folded, so the row is folded once, and not again for each of them.
fn mentions_all(row: JobRow, words: [Text]) -> Bool {
  text = text_search.fold("{row.title} {row.performer} {row.manager}")
  words.all(word => text.contains(word))
}
