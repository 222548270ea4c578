// The parts of the forms in which a manager writes a job, or a performer their own work.
import editing { Draft }
import time
import ../../share/scoring { Extra, Hours, Kind, Points }
import ../../src/fit { Fit }
import ../../src/jobs { Terms }
import ./fit_view { FitDiagram, FitSummary }
import ./kind_icon { KindIcon }
import ./layout { Field }
import ./words

pub view JobFields(edit draft: Draft<Terms>) {
  <Field label="Title" value={edit @draft.title} required autocomplete="off"/>
  <EffortFields
    kind={edit @draft.kind}
    date={edit @draft.date}
    hours={edit @draft.hours}
    extra={edit @draft.extra}
  />
  <div>
    <label>"Brief (optional)" <textarea rows="3" value={edit @draft.brief}></textarea></label>
  </div>
}

pub view EffortFields(
  edit kind: Draft<Kind>,
  edit date: Draft<time.Date>,
  edit hours: Draft<Hours>,
  edit extra: Draft<Extra>,
) {
  <fieldset class="kinds">
    <legend>"Kind of work"</legend>
    for choice in Kind.all {
      <label class="kind" class.singing={choice.is_singing}>
        <input type="radio" aria-label={choice.label} value={choice.name} checked={edit @kind}/>
        <KindIcon kind={choice}/>
        <span>{choice.label}<small>"{words.points(choice.rate)} an hour"</small></span>
      </label>
    }
  </fieldset>
  <div class="figures">
    <Field label="Date" type="date" value={edit @date} required/>
    <Field label="Hours" type="number" min="1" value={edit @hours} required/>
    <Field label="Extra points" type="number" min="0" value={edit @extra} required/>
  </div>
  <small class="muted">
    "Add extra points for screaming, high notes or a demanding character voice."
  </small>
}

// The job's score and how it would fit, which follow the form as it's filled in.
pub view Preview(edit draft: Draft<Terms>, performer_id: Str, replaced_id: Text? = none) {
  live points = points_of(@draft)

  <aside class="card stack" aria-label="Effort">
    if @points is some(points) { <Score points={points}/> }
    if @points is some(points)
        and @draft.date.value() is some(date)
        and not performer_id.is_empty() {
      <FitPreview
        performer_id={performer_id}
        date={date}
        points={points}
        replaced_id={replaced_id}
        on.pick={@draft.date.set(value)}
      />
    } else {
      <p class="muted">"Choose a performer, a date and the hours, to see whether the job fits."</p>
    }
  </aside>
}

pub view Score(points: Points) {
  <p class="score">
    <b>"{points}"</b>{if points == 1 { "effort point" } else { "effort points" }}
  </p>
}

fn points_of(draft: Draft<Terms>) -> Points? {
  scoring.points(try draft.kind.value(), try draft.hours.value(), try draft.extra.value())
}

view FitPreview(
  performer_id: Str,
  date: time.Date,
  points: Points,
  replaced_id: Text?,
  on.pick: time.Date,
) {
  // The last answer isn't kept while the next is awaited, since it would be about another job.
  live answer = Server.fit.preview(performer_id, date, points, replaced_id)
  live fit = @answer else none

  if @answer is some(none) {
    <p class="muted">"Choose a date from today to a year ahead."</p>
  } else {
    <FitDetails fit={@fit} on.pick={on.pick(value)}/>
  }
}

// `fit` and `leeway` are as in FitSummary.
pub view FitDetails(fit: read Fit?, leeway: Text? = none, on.pick: time.Date) {
  <div class="stack fit-preview">
    <FitSummary fit={fit} leeway={leeway}>
      if fit?.nearest is some(nearest) and leeway is none {
        <button type="button" class="small" on.click={on.pick(nearest)}>
          "Use {words.day(nearest)}"
        </button>
      }
    </FitSummary>
    if fit is some(shown) {
      <FitDiagram fit={shown}/>
      <small class="muted">"This counts own work, and the jobs accepted from every manager."</small>
    }
  </div>
}
