// The buttons for a job. Each sends the job as the person saw it, so it does nothing to one that
// has changed since.
import calls
import time { Date }
import widgets/dialog
import widgets/toasts
import ../../src/answers
import ../../src/jobs { JobCard }
import ../../src/proposals { ShownOffer }
import ./layout { Field }
import ./reading
import ./words

// A screen that only managers see needs no `answering`.
pub view JobActions(card: JobCard, answering: reading.answering? = none) {
  <div class="row">
    if card.actions.has(:accept) and answering is some(it) { <Answer card={card} answering={it}/> }
    if card.actions.has(:withdraw) { <Withdraw card={card}/> }

    // An answer starts these afresh, since the manager's next press is a reply to it.
    if card.actions.has(:cancel) { <Manage key={card.offer.status} card={card}/> }
  </div>
}

view Answer(card: JobCard, answering: reading.answering) {
  live title = card.offer.terms.title
  var is_declining = false

  if card.fit?.verdict == :fits {
    <button
      class="primary"
      aria-label="Accept {@title}"
      on.click={
        message: Text = "You've accepted “{@title}”."
        await answering.accept(card)
        toasts.show(message, kind: :success)
      }
    >
      "Accept"
    </button>
  } else if card.fit?.nearest is some(date) {
    <button on.click={await answering.decline(card, date, "")}>"Ask for {words.day(date)}"</button>
  }
  <button aria-label="Decline {@title}" on.click={@is_declining = true}>"Decline"</button>
  if @is_declining {
    <dialog.Dialog aria-label="Decline this job" on.close={@is_declining = false}>
      // allow(unchecked-edit): The fields start blank, and `answering` sends the job as it was read.
      <form on.submit={await answering.decline(card, form)}>
        <h2>"Decline “{@title}”?"</h2>
        <ReplyFields manager={card.manager}/>
        <footer>
          <button type="button" on.click={@is_declining = false}>"Back"</button>
          <button class="primary">"Decline job"</button>
        </footer>
      </form>
    </dialog.Dialog>
  }
}

view Withdraw(card: JobCard) {
  live decision = calls.deciding_on(reading.of_card(card))
  var is_asking = false

  <button on.click={@is_asking = true}>"Withdraw"</button>
  if @is_asking {
    <dialog.Dialog aria-label="Withdraw from this job" on.close={@is_asking = false}>
      <form on.submit={await Server.answers.withdraw(@decision.seen, form)}>
        <h2>"Withdraw from “{card.offer.terms.title}”?"</h2>
        <ReplyFields manager={card.manager}/>
        <footer>
          <button type="button" on.click={@is_asking = false}>"Back"</button>
          <button class="danger">"Withdraw from job"</button>
        </footer>
      </form>
    </dialog.Dialog>
  }
}

view ReplyFields(manager: Str) {
  <p class="muted">"{manager} will see this on the board. You don't have to give a reason."</p>
  <Field label="Ask for another date (optional)" name="asked_date" type="date"/>
  <div>
    <label>"Note for the managers (optional)" <textarea name="note" rows="2"></textarea></label>
  </div>
}

view Manage(card: JobCard) {
  live decision = calls.deciding_on(ShownOffer { offer: card.offer, page_steps: card.steps })
  live title = card.offer.terms.title
  var is_canceling = false

  if card.actions.has(:change) {
    if better_date(card) is some(date) {
      <button class="primary" on.click={await Server.proposals.move(@decision.seen, date)}>
        "Propose for {words.day(date)}"
      </button>
    }
    <a class="button" href="/jobs/{card.offer.id}/edit" aria-label="Change {@title}">"Change"</a>
  }
  <button class="ghost" aria-label="Cancel {@title}" on.click={@is_canceling = true}>
    "Cancel job"
  </button>
  if @is_canceling {
    <dialog.Dialog aria-label="Cancel this job" on.close={@is_canceling = false}>
      <form on.submit={await Server.proposals.cancel(@decision.seen, form)}>
        <h2>"Cancel “{@title}”?"</h2>
        <p class="muted">"This can't be undone."</p>
        <div>
          <label>
            "Note for {card.performer} (optional)" <textarea name="note" rows="2"></textarea>
          </label>
        </div>
        <footer>
          <button type="button" on.click={@is_canceling = false}>"Keep it"</button>
          <button class="danger">"Cancel it"</button>
        </footer>
      </form>
    </dialog.Dialog>
  }
}

// The date that the performer asked for, or else the nearest one for a job that doesn't fit.
fn better_date(card: JobCard) -> Date? {
  if card.asked_date is not none { card.asked_date } else { card.fit?.nearest }
}
