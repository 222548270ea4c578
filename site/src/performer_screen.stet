// One performer's calendar, as a manager sees it.
import ../../src/account
import ../../src/board
import ../../src/lanes { WeekOffset }
import ./calendar_view { CalendarView }
import ./day_cell { ProposeLink }
import ./layout { Shell }
import ./words

view PerformerScreen(id: Text, edit week: WeekOffset = 0) at "/performers/{id}" in Shell {
  live me = await Server.account.me()
  live shown = await Server.board.four_weeks(id, @week)
  live name = @shown.lane.name
  live may_propose = @me.role is not :performer

  <title>{@name}</title>
  <header>
    <hgroup>
      <h1>{@name}</h1>
      <p>"Has chosen a limit of {words.points(@shown.lane.limit)} in any three days."</p>
    </hgroup>
    if @may_propose {
      <a class="button primary" href="/propose?performer={id}">"Propose a job"</a>
    }
  </header>
  <CalendarView calendar={@shown} week={edit @week}>
    view corner(day) {
      if @may_propose {
        <ProposeLink performer_id={id} performer={@name} date={day.date}/>
      }
    }
  </CalendarView>
}
