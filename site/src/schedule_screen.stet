// A performer's own screen.
import icons { Icon }
import time { Date }
import ../../share/scoring { Kind }
import ../../src/board
import ../../src/inbox
import ../../src/lanes { WeekOffset }
import ./calendar_view { CalendarView }
import ./inbox_views { Proposals, RecentChanges }
import ./job_parts { KindLabel }
import ./layout { Shell }
import ./limit_form { LimitForm }
import ./time_off { DayOffButton, TimeOffDialog }
import ./words

view ScheduleScreen(edit week: WeekOffset = 0) at "/schedule" in Shell {
  live weeks = await Server.board.own_weeks(@week)
  live waiting = await Server.inbox.waiting()
  live news = await Server.inbox.news()
  var time_off_from: Date? = none

  <title>"Your schedule"</title>
  if @weeks is some(calendar) {
    <header>
      <h1>"Your schedule"</h1>
      <button on.click={@time_off_from = calendar.today}>
        <Icon name={icons.moon}/>"Take time off"
      </button>
      <a class="button" href="/own-work"><Icon name={icons.plus}/>"Add own work"</a>
    </header>
    <div class="desk">
      <Proposals cards={@waiting}/>
      <aside class="stack">
        <LimitCard limit={calendar.lane.limit}/>
        if not @news.is_empty() { <RecentChanges news={@news}/> }
      </aside>
    </div>
    <CalendarView calendar={calendar} week={edit @week}>
      view corner(day) {
        <DayOffButton day={day} on.mark={@time_off_from = day.date}/>
      }
    </CalendarView>
    if @time_off_from is some(date) {
      <TimeOffDialog date={date} on.close={@time_off_from = none}/>
    }
  } else {
    <FirstLimit/>
  }
}

view LimitCard(limit: Int) {
  <div class="card stack">
    <h2>"Your limit"</h2>
    <LimitForm limit={limit}/>
    <small class="muted">
      "Only you can change it. Lowering it keeps the jobs that you've accepted."
    </small>
  </div>
}

view FirstLimit() {
  <div class="card stack narrow-column">
    <h1>"How much can your voice take?"</h1>
    <p>
      "Every job has a score in effort points. Choose the most that you'll take on in any three days in a row, from all your managers together. Only you can change it, and you can at any time."
    </p>
    <ul class="list">
      for kind in Kind.all {
        <li><div><KindLabel kind={kind}/></div>"{words.points(kind.rate)} an hour"</li>
      }
    </ul>
    <p class="muted">"Managers can propose jobs to you once you've chosen."</p>
    <LimitForm limit={none}/>
  </div>
}
