// A bar for each day, as tall as the three days that end on it, under a line for the limit.
import time { Date }
import ../../src/lanes { Day, Lane }
import ./words

pub view LoadChart(lane: Lane, today: Date) {
  live tallest = max(lane.limit, lane.days.map(day => day.rolling).max() else 0)

  <figure>
    <div class="chart">
      <div class="limit-line" style.bottom="{words.percent(lane.limit, @tallest)}%">
        <span>"Limit {lane.limit}"</span>
      </div>
      for day in lane.days {
        <Bar day={day} limit={lane.limit} tallest={@tallest} today={today}/>
      }
    </div>
    <figcaption>
      <span>"Each bar is the three days that end on its date."</span>
      <span><i class="load"></i>"Accepted jobs and own work that day"</span>
      <span><i></i>"Carried from the two days before"</span>
    </figcaption>
  </figure>
}

// A stretch that has ended isn't marked as over, since the limit may have been higher then.
view Bar(day: Day, limit: Int, tallest: Int, today: Date) {
  live summary = "{words.points(day.rolling)} in the three days to {words.day(day.date)}"

  <div
    class="slot"
    class.off={day.is_off}
    class.today={day.date == today}
    class.over={day.rolling > limit and day.date >= today}
    role="img"
    aria-label={@summary}
    data-tip={@summary}
  >
    <div class="bar" style.height="{words.percent(day.rolling, tallest)}%">
      if day.rolling > 0 { <b>"{day.rolling}"</b> }
      <i class="load" style.height="{words.percent(day.load, day.rolling)}%"></i>
    </div>
    <small>"{day.date.day}"</small>
  </div>
}
