// A performer's answers to their proposals. One that a manager has changed on their screen is sent
// as it was before that, so the server refuses it, and the refusal is what tells them.
//
// `calls.deciding_on` isn't enough here. It lets through a button that the change has brought, a
// change that came during one of their own saves, and one that's over ten minutes old.
import calls { CallError, Seen }
import time { Date }
import ../../src/answers
import ../../src/days_off { Note }
import ../../src/jobs { JobCard, Offer }

// The jobs whose changes they haven't been told of, by id. These last from one screen to the next.
var before_change = Map<Text, JobCard>()

// Draw this wherever the job can be answered. Only a manager's step leaves a job waiting.
pub view NoticeChanges(card: JobCard) {
  var last = card

  task follow {
    restart on card

    had_buttons = @last.actions.has(:accept) or @last.actions.has(:withdraw)
    if had_buttons and card.stage == :waiting and card.revision != @last.revision {
      @before_change[card.offer.id] = @last
    }

    @last = card
  }
}

pub fn as_read(card: JobCard) -> JobCard { @before_change.get(card.offer.id) else card }

// allow(unchecked-edit): `as_read` undoes what a refresh has changed.
fn seen_offer(card: JobCard) -> Seen<Offer> { Seen.of(as_read(card).offer) }

pub fn accept(card: JobCard) {
  await Server.answers.accept(seen_offer(card)) catch error {
    await note_refusal(error, card)
    fail error
  }
}

pub fn decline(card: JobCard, asked_date: Date?, note: Note) {
  await Server.answers.decline(seen_offer(card), asked_date, note) catch error {
    await note_refusal(error, card)
    fail error
  }
}

fn note_refusal(error: CallError, card: JobCard) {
  if error.code != "changed_elsewhere" { return }
  await next_draw()  // The refusal may have brought the change with it.
  _ = @before_change.swap_remove(card.offer.id)
}
