// The pieces that show a job, wherever it appears.
import time { Date }
import ../../share/scoring { Kind }
import ../../src/job { Stage }
import ../../src/jobs { Event, JobCard }
import ./kind_icon { KindIcon }
import ./words

pub table stage_label(stage: Stage) -> Str {
  :waiting   => "Proposed"
  :missed    => "Not answered"
  :accepted  => "Accepted"
  :done      => "Done"
  :declined  => "Declined"
  :withdrawn => "Withdrawn"
  :canceled  => "Canceled"
}

table stage_tone(stage: Stage) -> Literal {
  :waiting                => "primary"
  :accepted               => "success"
  :declined or :withdrawn => "warning"
  else                    => ""
}

pub view StageBadge(stage: Stage) {
  <span class="badge {stage_tone(stage)}">{stage_label(stage)}</span>
}

pub view KindLabel(kind: Kind) {
  <span class="kind" class.singing={kind.is_singing}><KindIcon kind={kind}/>{kind.label}</span>
}

// The kind, date, length and points of a job or of own work, to go on one line.
pub view WorkFacts(kind: Kind, date: Date, hours: Int, points: Int) {
  <KindLabel kind={kind}/>
  <span>{words.full_day(date)}</span>
  <span>{hours.with_noun("hour", "hours")}</span>
  <b>{words.points(points)}</b>
}

pub view JobFacts(card: JobCard) {
  live terms = card.offer.terms

  <p class="facts">
    <WorkFacts
      kind={@terms.kind}
      date={@terms.date}
      hours={@terms.hours}
      points={card.offer.points}
    />
  </p>
}

pub fn event_text(event: Event) -> Text {
  terms: Text = "{words.day(event.date)}, at {words.points(event.points)}"
  match event.action {
    :propose => "{event.actor} proposed it for {terms}"
    :change => "{event.actor} proposed it again for {terms}"
    :cancel => "{event.actor} canceled it"
    :accept => "{event.actor} accepted it"
    :decline => "{event.actor} declined it"
    :withdraw => "{event.actor} withdrew from it"
  }
}
