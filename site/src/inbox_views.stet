// What's waiting for a performer's answer, or for a manager's next step.
import widgets/relative_time { RelativeTime }
import widgets/toasts
import ../../src/inbox { FollowUp, News }
import ../../src/jobs { JobCard }
import ./fit_view { FitSummary }
import ./job_actions { JobActions }
import ./job_parts { JobFacts }
import ./reading
import ./words

pub view Proposals(cards: [JobCard]) {
  live answering = reading.answering(cards)

  fn accept_all() {
    sent = @answering.fitting.size
    accepted = await @answering.accept_all()
    message: Text =
      "Accepted {accepted.jobs.with_noun("job", "jobs")}, {words.points(accepted.points)}."
    if accepted.jobs == sent {
      toasts.show(message, kind: :success)
    } else {
      left = sent - accepted.jobs
      others = left.with_noun("other no longer fits, and is", "others no longer fit, and are")
      toasts.show("{message} {others} still waiting.", kind: :warning, duration: 10s)
    }
  }

  <div class="stack">
    <div class="row heading">
      <h2>"Waiting for your answer"</h2>
      if @answering.fitting.size >= 2 {
        <button on.click={await accept_all()}>"Accept all that fit"</button>
      }
    </div>
    if cards.is_empty() {
      <p class="empty">"Nothing is waiting. New proposals will appear here."</p>
    }
    for card in cards key card.offer.id { <Proposal card={card} answering={@answering}/> }
  </div>
}

// The brief is shown whole, since accepting agrees to it.
view Proposal(card: JobCard, answering: reading.answering) {
  live terms = card.offer.terms

  <article class="card proposal">
    <div>
      <h3>
        <a href="/jobs/{card.offer.id}">{@terms.title}</a> <small>" from {card.manager}"</small>
      </h3>
      <JobFacts card={card}/>
    </div>
    if not @terms.brief.is_blank() { <p class="brief">{@terms.brief}</p> }
    if card.fit is some(fit) {
      <FitSummary fit={fit}><JobActions card={card} answering={answering}/></FitSummary>
    }
  </article>
}

pub view RecentChanges(news: [News]) {
  <div class="card stack">
    <h2>"Changed this week"</h2>
    <ul class="news">
      for i, item in news key i {
        <li>
          <a href="/jobs/{item.event.job_id}">{item.title}</a>
          <p>{job_parts.event_text(item.event)}</p>
          <small class="muted"><RelativeTime at={item.event.at} is_past={true}/></small>
        </li>
      }
    </ul>
  </div>
}

pub view FollowUps(items: [FollowUp]) {
  <section id="follow-ups">
    <h2>"Needs your attention"</h2>
    <div class="follow-ups">
      for item in items key item.card.offer.id {
        <article class="card proposal">
          <div>
            <h3>
              <a href="/jobs/{item.card.offer.id}">{item.card.offer.terms.title}</a>
              <small>
                " for {item.card.performer}"
                if item.has_manager_left { ", from {item.card.manager}, who has left" }
              </small>
            </h3>
            <JobFacts card={item.card}/>
          </div>
          if item.is_stranded {
            <p class="reply">
              <b>"{item.card.performer} has left."</b>
              if item.card.is_under_way {
                <span>"Its day has begun, so it can't be canceled."</span>
              }
            </p>
          } else if item.card.fit is some(fit) {
            <FitSummary fit={fit}/>
          } else {
            <p class="reply">
              <b>{what_happened(item.card)}</b>
              if not item.note.is_blank() { <q>{item.note}</q> }
            </p>
          }
          <JobActions card={item.card}/>
        </article>
      }
    </div>
  </section>
}

fn what_happened(card: JobCard) -> Text {
  if card.stage == :missed { return "The day passed with no answer." }
  verb = if card.stage == :withdrawn { "withdrew" } else { "declined" }
  date = card.asked_date else return "{card.performer} {verb}."
  "{card.performer} {verb}, and asked for {words.day(date)}."
}
