// What the forms for a job and for own work share.
import editing { Draft }
import time { Date }
import ../../share/scoring { Extra, Hours, Kind, Points }
import ../../src/fit { Fit }
import ./fit_view { FitDiagram, FitSummary }
import ./kind_icon { KindIcon }
import ./layout { Field }
import ./words

pub view EffortFields(
  edit kind: Draft<Kind>,
  edit date: Draft<Date>,
  edit hours: Draft<Hours>,
  edit extra: Draft<Extra>,
) {
  <fieldset class="kinds">
    <legend>"Kind of work"</legend>
    for choice in Kind.all {
      <label class="kind" class.singing={choice.is_singing}>
        <input type="radio" aria-label={choice.label} value={choice.name} checked={edit @kind}/>
        <KindIcon kind={choice}/>
        <span>{choice.label}<small>"{words.points(choice.rate)} an hour"</small></span>
      </label>
    }
  </fieldset>
  <div class="figures">
    <Field label="Date" type="date" value={edit @date} required/>
    <Field label="Hours" type="number" min="1" value={edit @hours} required/>
    <Field label="Extra points" type="number" min="0" value={edit @extra} required/>
  </div>
  <small class="muted">
    "Add extra points for screaming, high notes or a demanding character voice."
  </small>
}

pub fn points_of(kind: Draft<Kind>, hours: Draft<Hours>, extra: Draft<Extra>) -> Points? {
  scoring.points(try kind.value(), try hours.value(), try extra.value())
}

// The work's score and how it would fit, which follow the form as it's filled in. `prompt` stands
// in for `verdict` until there are points and a date, and the rest of the form `is_ready`.
pub view EffortPreview(
  points: Points?,
  date: Date?,
  prompt: Str,
  is_ready: Bool = true,
  verdict: view(Date, Points),
) {
  <aside class="card stack" aria-label="Effort">
    if points is some(score) {
      <p class="score">
        <b>"{score}"</b>{if score == 1 { "effort point" } else { "effort points" }}
      </p>
    }
    if points is some(score) and date is some(chosen) and is_ready {
      verdict(chosen, score)
    } else {
      <p class="muted">{prompt}</p>
    }
  </aside>
}

// `answer` is none while it's awaited, since the last one would be about other work. It holds none
// for a date that's before `earliest` or too far ahead. `leeway` is as in FitSummary.
pub view FitAnswer(answer: Fit??, earliest: Str, leeway: Text? = none, on.pick: Date) {
  live fit = answer else none

  if answer is some(none) {
    <p class="muted">"Choose a date from {earliest} to a year ahead."</p>
  } else {
    <div class="stack fit-preview">
      <FitSummary fit={@fit} leeway={leeway}>
        if @fit?.nearest is some(nearest) and leeway is none {
          <button type="button" class="small" on.click={on.pick(nearest)}>
            "Use {words.day(nearest)}"
          </button>
        }
      </FitSummary>
      if @fit is some(shown) {
        <FitDiagram fit={shown}/>
        <small class="muted">
          "This counts own work, and the jobs accepted from every manager."
        </small>
      }
    </div>
  }
}
