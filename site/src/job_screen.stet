// One job, with its history.
import widgets/relative_time { RelativeTime }
import ../../src/jobs { Event, JobCard }
import ./fit_view { FitDiagram, FitSummary }
import ./job_actions { JobActions }
import ./job_parts { JobFacts, StageBadge }
import ./layout { Shell }
import ./reading
import ./words

view JobScreen(id: Text) at "/jobs/{id}" in Shell {
  live card = await Server.jobs.one(id)
  live history = await Server.jobs.history(id)
  live has_left = await Server.jobs.has_performer_left(id)
  live terms = @card.offer.terms
  live answering = reading.answering([@card])

  <title>{@terms.title}</title>
  <div class="job-page">
    <article class="stack">
      <div class="row"><h1>{@terms.title}</h1><StageBadge stage={@card.stage}/></div>
      <JobFacts card={@card}/>
      <p>
        "For "
        <a href="/performers/{@card.performer_id}">{@card.performer}</a>
        ", from {@card.manager}."
        if @terms.extra > 0 {
          " The score includes {words.points(@terms.extra)} for extra effort."
        }
      </p>
      if not @terms.brief.is_blank() { <p class="brief">{@terms.brief}</p> }
      if @card.asked_date is some(date) {
        <p class="alert warning">"{@card.performer} has asked for {words.day(date)} instead."</p>
      }
      if @has_left {
        <p class="alert warning">
          "{@card.performer} has left."
          if @card.is_under_way { " This job's day has begun, so it can't be canceled." }
        </p>
      } else if @card.is_under_way {
        <p class="muted">
          "This job's day has begun, so it can't be changed or canceled. If it's off, {@card.performer} has to withdraw before midnight."
        </p>
      }
      <JobActions
        card={if @has_left { without_change(@card) } else { @card }}
        answering={@answering}
      />
      <h2>"History"</h2>
      <ol class="history">
        for i, event in @history key i { <HistoryRow event={event}/> }
      </ol>
    </article>
    if @card.fit is some(fit) {
      <aside class="card stack"><FitSummary fit={fit}/><FitDiagram fit={fit}/></aside>
    }
  </div>
}

// Nothing can be proposed to someone who has left.
fn without_change(card: JobCard) -> JobCard {
  JobCard { ..card, actions: card.actions.filter(action => action != :change) }
}

view HistoryRow(event: Event) {
  <li>
    <p>{job_parts.event_text(event)}</p>
    if not event.note.is_blank() { <q>{event.note}</q> }
    <small class="muted"><RelativeTime at={event.at} is_past={true}/></small>
  </li>
}
