import calls
import editing { Draft }
import router
import ../../src/jobs { JobCard }
import ../../src/proposals
import ./job_fields { JobFields, JobPreview }
import ./layout { Shell }

view EditScreen(id: Text) at "/jobs/{id}/edit" in Shell {
  live card = await Server.jobs.one(id)
  live has_left = await Server.jobs.has_performer_left(id)

  <title>"Change a job"</title>
  <h1>"Change {@card.performer}'s job"</h1>
  if @card.actions.has(:change) and not @has_left {
    <Editor card={@card}/>
  } else {
    <p>"You can't change this job. " <a href="/jobs/{id}">"See how it stands."</a></p>
  }
}

view Editor(card: JobCard) {
  live id = card.offer.id
  live decision = calls.deciding_on(card.offer.status)
  var draft = Draft.of(card.offer.terms)

  if card.stage == :accepted {
    <p class="alert warning">
      "{card.performer} has accepted this job. If you change it, it's a proposal until they accept it again."
    </p>
  }
  <form
    class="job-form"
    edits={edit @draft}
    key={@id}
    on.submit={
      await Server.proposals.change(@id, @decision.seen, form)
      router.return_to("/jobs/{@id}")
    }
  >
    <div class="stack"><JobFields draft={edit @draft}/></div>
    <JobPreview draft={edit @draft} performer_id={card.performer_id} replaced_id={@id}/>
    <div class="row">
      <button class="primary">"Propose again"</button>
      <button type="button" on.click={router.return_to("/jobs/{@id}")}>"Back"</button>
    </div>
  </form>
}
