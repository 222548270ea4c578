// Four weeks of one performer's days, as a chart and as a calendar.
import ../../src/board { Calendar }
import ../../src/lanes { Day, WeekOffset }
import ./day_cell { DayCell, Legend }
import ./load_chart { LoadChart }
import ./week_nav { WeekNav }
import ./words

// `corner` draws the button on each day from today to a year ahead.
pub view CalendarView(calendar: Calendar, edit week: WeekOffset, corner: view(Day)) {
  live days = calendar.lane.days

  <section>
    <header>
      <h2>{words.date_range(@days[0].date, @days[@days.size - 1].date)}</h2>
      <WeekNav offset={edit @week} step={4}/>
    </header>
    <LoadChart lane={calendar.lane} today={calendar.today}/>
    <ol class="calendar">
      for day in @days {
        <li class.today={day.date == calendar.today}>
          <p class="date">{words.day(day.date)}</p>
          <DayCell day={day} limit={calendar.lane.limit} today={calendar.today}>
            corner(day)
          </DayCell>
        </li>
      }
    </ol>
    <Legend/>
  </section>
}
