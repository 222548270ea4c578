// A performer's answers to their proposals. One that a manager has changed on their screen is sent
// as it was before that, so the server refuses it, and the refusal is what tells them.
//
// `calls.deciding_on` isn't enough here. It lets through a button that the change has brought, a
// change that came during one of their own saves, and one that's over ten minutes old.
import calls { CallError, Seen }
import time { Date }
import ../../share/refusals
import ../../src/answers { ListedJob, Reading, Tally }
import ../../src/days_off { Note }
import ../../src/jobs { JobCard }

// The jobs whose changes they haven't been told of, by id. These last from one screen to the next.
var before_change = Map<Text, JobCard>()

// Follows the jobs that a screen shows, and answers them.
pub helper answering(cards: [JobCard]) {
  var shown = by_id(cards)
  var appeared = Set<Text>()
  pub live fitting = cards.filter(card => fits(card))

  // Only a manager's step leaves a job waiting.
  task follow {
    restart on cards

    for card in cards {
      was = @shown.get(card.offer.id) else {
        @appeared.add(card.offer.id)
        continue
      }

      had_buttons = was.actions.has(:accept) or was.actions.has(:withdraw)
      if had_buttons and card.stage == :waiting and card.steps != was.steps {
        @before_change[card.offer.id] = was
      }
    }

    @shown = by_id(cards)
  }

  // This catches what else can change the list, such as a job that's canceled. It comes after
  // `follow`, so that it isn't given a change which that is about to hide.
  live decision = calls.deciding_on(@fitting.map(card => listed(card)))

  pub fn as_read(card: JobCard) -> JobCard { @before_change.get(card.offer.id) else card }

  // allow(unchecked-edit): `as_read` undoes what a refresh has changed.
  fn seen(card: JobCard) -> Seen<Reading> { Seen.of(of_card(as_read(card))) }

  fn listed(card: JobCard) -> ListedJob {
    id = card.offer.id
    ListedJob { id, steps: if @appeared.has(id) { none } else { as_read(card).steps } }
  }

  pub fn accept(card: JobCard) {
    await Server.answers.accept(seen(card)) catch error {
      if await is_about_change(error) { note_telling(card.offer.id) }
      fail error
    }
  }

  pub fn decline(card: JobCard, asked_date: Date?, note: Note) {
    await Server.answers.decline(seen(card), asked_date, note) catch error {
      if await is_about_change(error) { note_telling(card.offer.id) }
      fail error
    }
  }

  pub fn accept_all() -> Tally {
    await Server.answers.accept_all(@decision.seen) catch error {
      if not await is_about_change(error) { fail error }
      for id, card in @shown {
        if fits(card) { note_telling(id) }
      }

      fail refusals.proposals_changed()
    }
  }

  fn note_telling(id: Str) {
    _ = @before_change.swap_remove(id)
    _ = @appeared.swap_remove(id)
  }
}

pub fn of_card(card: JobCard) -> Reading { Reading { offer: card.offer, steps: card.steps } }

// A refusal may bring the change with it, so this waits until `follow` has seen that.
fn is_about_change(error: CallError) -> Bool {
  await next_draw()
  error.code == "changed_elsewhere"
}

fn fits(card: JobCard) -> Bool { card.fit?.verdict == :fits }
fn by_id(cards: [JobCard]) -> Map<Text, JobCard> { Map.of(cards, card => (card.offer.id, card)) }
