// The parts of the form in which a manager writes a job.
import editing { Draft }
import time { Date }
import ../../share/scoring { Points }
import ../../src/fit
import ../../src/jobs { Terms }
import ./effort_form { EffortFields, EffortPreview, FitAnswer }
import ./layout { Field }

pub view JobFields(edit draft: Draft<Terms>) {
  <Field label="Title" value={edit @draft.title} required autocomplete="off"/>
  <EffortFields
    kind={edit @draft.kind}
    date={edit @draft.date}
    hours={edit @draft.hours}
    extra={edit @draft.extra}
  />
  <div>
    <label>"Brief (optional)" <textarea rows="3" value={edit @draft.brief}></textarea></label>
  </div>
}

pub view JobPreview(edit draft: Draft<Terms>, performer_id: Str, replaced_id: Text? = none) {
  <EffortPreview
    points={effort_form.points_of(@draft.kind, @draft.hours, @draft.extra)}
    date={@draft.date.value()}
    is_ready={not performer_id.is_empty()}
    prompt="Choose a performer, a date and the hours, to see whether the job fits."
  >
    view verdict(date, points) {
      <JobFit
        performer_id={performer_id}
        date={date}
        points={points}
        replaced_id={replaced_id}
        on.pick={@draft.date.set(value)}
      />
    }
  </EffortPreview>
}

view JobFit(performer_id: Str, date: Date, points: Points, replaced_id: Text?, on.pick: Date) {
  live answer = Server.fit.preview(performer_id, date, points, replaced_id)

  <FitAnswer answer={@answer} earliest="today" on.pick={on.pick(value)}/>
}
