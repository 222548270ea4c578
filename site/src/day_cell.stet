// One day of one performer's, on the board or in their calendar.
import icons { Icon }
import time { Date }
import ../../src/lanes { Day, DayEntry, DayJob }
import ./kind_icon { KindIcon }
import ./words

// `children` is the button or link in its corner.
pub view DayCell(day: Day, limit: Int, today: Date, children: view()) {
  <div class="day" class.off={day.is_off} class.past={day.date < today}>
    for job in day.jobs { <JobChip job={job}/> }
    for entry in day.entries { <EntryChip entry={entry}/> }
    if day.entries.is_empty() and day.own_points > 0 {
      <div class="job-chip is-own">
        <span class="job-meta">
          <span class="job-title">"Own work"</span><b>"{day.own_points}"</b>
        </span>
      </div>
    }
    if not day.note.is_blank() { <p class="day-note">{day.note}</p> }
    <div class="day-foot">
      if day.is_off {
        <span class="room"><Icon name={icons.moon}/>"Day off"</span>
      } else if day.is_open {
        <Room day={day} limit={limit}/>
      }
      if day.is_open { children() }
    </div>
  </div>
}

view Room(day: Day, limit: Int) {
  <span class="room" class.full={day.room == 0} class.over={day.fullest > limit}>
    if day.fullest > limit {
      "Over by {day.fullest - limit}"
    } else if day.room == 0 {
      "No room"
    } else {
      "Room for {day.room}"
    }
    <span class="meter"><span style.width="{words.percent(day.fullest, limit)}%"></span></span>
  </span>
}

view JobChip(job: DayJob) {
  <a
    class="job-chip is-{job.standing.name}"
    class.singing={job.kind.is_singing}
    href="/jobs/{job.id}"
  >
    <span class="job-title">{job.title}</span>
    <span class="job-meta">
      <KindIcon kind={job.kind}/>
      <span>
        match job.standing {
          :accepted => "{job.manager}"
          :waiting => "Proposed"
          :blocked => "Won't fit"
        }
      </span>
      <b>"{job.points}"</b>
    </span>
    if job.standing != :accepted { <span class="job-from">"from {job.manager}"</span> }
  </a>
}

view EntryChip(entry: DayEntry) {
  <a class="job-chip is-own" href="/own-work/{entry.id}">
    <span class="job-title">{entry.title}</span>
    <span class="job-meta">
      <KindIcon kind={entry.kind}/>
      <span>"Own work"</span>
      <b>"{entry.points}"</b>
    </span>
  </a>
}

pub view ProposeLink(performer_id: Str, performer: Str, date: Date) {
  <a
    class="button ghost icon small"
    href="/propose?performer={performer_id}&date={date}"
    aria-label="Propose to {performer} on {words.day(date)}"
    data-tip="Propose a job"
  >
    <Icon name={icons.plus}/>
  </a>
}

pub view Legend() {
  <p class="legend">
    <span><i class="job-chip is-accepted"></i>"Talking"</span>
    <span><i class="job-chip is-accepted singing"></i>"Singing"</span>
    <span><i class="job-chip is-own"></i>"Own work"</span>
    <span><i class="job-chip is-waiting"></i>"Proposed, and not counted yet"</span>
    <span>"“Room for 4” means that a job of up to 4 points fits that day."</span>
  </p>
}
