// How a performer marks and clears their days off.
import icons { Icon }
import time { Date }
import widgets/dialog
import ../../src/days_off
import ../../src/lanes { Day }
import ./layout { Field }
import ./words

// A day with an accepted job has no button, since the job has to be withdrawn from first.
pub view DayOffButton(day: Day, on.mark) {
  if day.is_off {
    <button
      class="ghost icon small"
      aria-label="Clear the day off on {words.day(day.date)}"
      data-tip="Clear this day off"
      on.click={await Server.days_off.clear(day.date)}
    >
      <Icon name={icons.x}/>
    </button>
  } else if day.jobs.all(job => job.standing != :accepted) {
    <button
      class="ghost icon small"
      aria-label="Take {words.day(day.date)} off"
      data-tip="Take this day off"
      on.click={on.mark()}
    >
      <Icon name={icons.moon}/>
    </button>
  }
}

pub view TimeOffDialog(date: Date, on.close) {
  action mark(first: Date, last: Date?, note: days_off.Note, removes_own_work: Bool) {
    skip if running

    await Server.days_off.mark(first, last else first, note, removes_own_work: removes_own_work)
    await on.close()
  }

  <dialog.Dialog aria-label="Take time off" on.close={on.close()}>
    <form key={date} on.submit={mark(form)}>
      <h2>"Take time off"</h2>
      <Field label="First day" name="first" type="date" value={date} required/>
      <Field label="Last day (if it's more than one)" name="last" type="date"/>
      <Field
        label="Note to yourself (optional)"
        name="note"
        autocomplete="off"
        data-never-store=""
      />
      <p class="muted">
        "Managers see that you're off, but never your note. A day that has a note keeps it, unless you mark that day alone with a new one."
      </p>
      <label>
        <input name="removes_own_work" type="checkbox" data-never-store=""/>
        "Remove my own work on these days"
      </label>
      <footer>
        <button type="button" on.click={on.close()}>"Back"</button>
        <button class="primary">"Mark as off"</button>
      </footer>
    </form>
  </dialog.Dialog>
}
