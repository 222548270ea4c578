import editing { Draft }
import router
import time { Date }
import widgets/toasts
import ../../src/account
import ../../src/board
import ../../src/jobs { Terms }
import ../../src/proposals
import ./job_fields { JobFields, JobPreview }
import ./layout { Shell }

view ProposeScreen(edit performer: Text = "", date: Date? = none) at "/propose" in Shell {
  live me = await Server.account.me()
  live performers = await Server.board.performers()
  live chosen_id = @performers.first_where(one => one.id == @performer)?.id else ""
  var draft = Draft<Terms>.blank().preset((edit new) => {
    new.date.set(date else @me.today)
    new.kind.set(:chat)
    new.hours.set(2)
    new.extra.set(0)
  })

  <title>"Propose a job"</title>
  <h1>"Propose a job"</h1>
  <form
    class="job-form"
    edits={edit @draft}
    key={1}
    on.submit={
      id = await Server.proposals.propose(@chosen_id, form)
      toasts.show("Your proposal has been sent.", kind: :success)
      router.replace("/jobs/{id}")
    }
  >
    <div class="stack">
      <label>
        "Performer"
        <select value={edit @performer} required>
          <option value="">"Choose a performer"</option>
          for one in @performers { <option value={one.id}>{one.name}</option> }
        </select>
      </label>
      <JobFields draft={edit @draft}/>
    </div>
    <JobPreview draft={edit @draft} performer_id={@chosen_id}/>
    <div class="row">
      <button class="primary">"Send proposal"</button>
      <button type="button" on.click={router.return_to("/board")}>"Cancel"</button>
    </div>
  </form>
}
