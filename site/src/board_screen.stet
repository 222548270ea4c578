// The managers' board: a row for each performer, and a column for each day of the week.
import avatar { Avatar }
import icons { Icon }
import locale
import time { Date }
import extra/data_table
import ../../src/board { Board }
import ../../src/inbox
import ../../src/lanes { Lane, WeekOffset }
import ./day_cell { DayCell, Legend, ProposeLink }
import ./inbox_views { FollowUps }
import ./layout { Shell }
import ./week_nav { WeekNav }
import ./words

view BoardScreen(edit week: WeekOffset = 0) at "/board" in Shell {
  live shown = await Server.board.week(@week)
  live follow_ups = await Server.inbox.follow_ups()
  live columns = columns_of(@shown)
  live table = data_table.table(@shown.lanes, lane => lane.id, @columns, default_sort: "name")
  var has_searched = false

  // The box then stays, so that it's there to clear, and doesn't go as its last letter is deleted.
  task keep_search {
    run while not @table.shown_query.search.is_empty()

    @has_searched = true
  }

  <title>"Board"</title>
  <header>
    <hgroup>
      <h1>"Board"</h1>
      <p>{words.date_range(@shown.dates[0], @shown.dates[6])}</p>
    </hgroup>
    if not @follow_ups.is_empty() {
      <a class="badge warning" href="#follow-ups">
        {@follow_ups.size.with_noun("job needs you", "jobs need you")}
      </a>
    }
    <WeekNav offset={edit @week} step={1}/>
    <a class="button primary" href="/propose"><Icon name={icons.plus}/>"Propose a job"</a>
  </header>
  if @shown.lanes.size > 8 or @has_searched {
    <data_table.Search table={@table} label="Find a performer"/>
  }
  if not @shown.lanes.is_empty() {
    <p class="board-hint">
      "The week goes on to {words.short_day(@shown.dates[6])}. Scroll sideways"
      <Icon name={icons.arrow_right}/>
    </p>
  }
  <data_table.Table
    table={@table}
    label="Board"
    class="board pin-first"
    cards={false}
    empty="Performers appear here once an admin has invited them and they've chosen a limit."
  >
    view cell(lane, field) {
      if lane.days.first_where(day => "{day.date}" == field) is some(day) {
        <DayCell day={day} limit={lane.limit} today={@shown.today}>
          <ProposeLink performer_id={lane.id} performer={lane.name} date={day.date}/>
        </DayCell>
      } else {
        <PerformerCell lane={lane}/>
      }
    }
  </data_table.Table>
  if @table.page_count > 1 { <data_table.Footer table={@table}/> }
  <Legend/>
  if not @shown.newcomers.is_empty() {
    <p class="muted">"Still to choose a limit: {locale.list(@shown.newcomers)}."</p>
  }
  if not @follow_ups.is_empty() { <FollowUps items={@follow_ups}/> }
}

fn columns_of(shown: Board) -> List<data_table.Column> {
  var columns: List<data_table.Column> = [data_table.column("name", "Performer")]
  for date in shown.dates { columns.push(day_column(date, shown.today)) }
  columns
}

fn day_column(date: Date, today: Date) -> data_table.Column {
  label: Text = if date == today {
    "{words.short_day(date)} · Today"
  } else {
    words.short_day(date)
  }

  data_table.column(
    "{date}",
    label,
    cell_class: if date == today { "today" } else { none },
    has_data: false,
  )
}

view PerformerCell(lane: Lane) {
  <a class="performer" href="/performers/{lane.id}" aria-label="{lane.name}'s calendar">
    <Avatar name={lane.name}/>
    <span><b>{lane.name}</b><small>"Limit {lane.limit}"</small></span>
  </a>
}
