// The parts of the form in which a performer writes their own work.
import editing { Draft }
import time { Date }
import ../../share/scoring { Points }
import ../../src/own_work { Leeway, Terms }
import ./effort_form { EffortFields, EffortPreview, FitAnswer }
import ./fit_view { FitList }
import ./layout { Field }

pub view EntryFields(edit draft: Draft<Terms>) {
  <p class="muted">
    "Managers see each day's total of own work, but never its titles, kinds or hours."
  </p>
  <Field label="Title" value={edit @draft.title} required autocomplete="off"/>
  <EffortFields
    kind={edit @draft.kind}
    date={edit @draft.date}
    hours={edit @draft.hours}
    extra={edit @draft.extra}
  />
}

// `until` is given for an entry that repeats weekly.
pub view EntryPreview(edit draft: Draft<Terms>, replaced_id: Text? = none, until: Date? = none) {
  <EffortPreview
    points={effort_form.points_of(@draft.kind, @draft.hours, @draft.extra)}
    date={@draft.date.value()}
    prompt="Choose a date and the hours, to see whether it fits."
  >
    view verdict(date, points) {
      if until is some(last) {
        <WeeklyFits first={date} until={last} points={points}/>
      } else {
        <EntryFit
          date={date}
          points={points}
          replaced_id={replaced_id}
          on.pick={@draft.date.set(value)}
        />
      }
    }
  </EffortPreview>
}

view WeeklyFits(first: Date, until: Date, points: Points) {
  live answer = Server.own_work.preview_weekly(first, until, points)

  if @answer is not some(fits) {
    <p class="muted">"Checking which dates fit…"</p>
  } else if fits.is_empty() {
    <p class="muted">
      "To repeat, start tomorrow or later, and end between then and a year from now."
    </p>
  } else {
    count = fits.count(fit => fit.verdict == :fits)
    <p role="status"><b>"{count} of {fits.size.with_noun("date", "dates")} will be saved."</b></p>
    <FitList fits={fits}/>
  }
}

view EntryFit(date: Date, points: Points, replaced_id: Text?, on.pick: Date) {
  live answer = Server.own_work.preview(date, points, replaced_id)
  live leeway = (@answer else none)?.leeway

  <FitAnswer
    answer={@answer.map(preview => preview?.fit)}
    earliest="two days ago"
    leeway={@leeway.map(reason => words_for(reason))}
    on.pick={on.pick(value)}
  />
}

table words_for(leeway: Leeway) -> Text {
  :may_be_sung  => "You can still save it, since it may have been sung already."
  :adds_nothing => "You can still save it, since it adds no points to that day."
}
