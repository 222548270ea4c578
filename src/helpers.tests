// What the scenes share.
import calls { Edit, Seen }
import time { Date }
import server/scenarios { TestClient }
import ../share/scoring { Kind }
import ./account { signed_in }
import ./answers { ListedJob, Reading }
import ./entry { EntryTerms }
import ./job
import ./jobs { JobCard, Terms }
import ./limits { set_limit }
import ./main { march }
import ./own_work
import ./people { invited }
import ./proposals { ShownOffer }

pub fn new_performer(name: Str, limit: Int) -> TestClient {
  (performer, _) = invited(name)
  set_limit(performer, limit)
  performer
}

pub fn new_manager(name: Str) -> TestClient { invited(name, :manager).0 }
pub fn id_of(person: TestClient) -> Text { person.send(Server.account.me()).id }

pub fn rename(person: TestClient, name: Str) {
  me = person.send(Server.account.me())
  _ = signed_in("admin").send(Server.people.rename(me.id, Edit.of(me.name, name)))
}

// A chat stream scores a point an hour.
pub fn chat(day: Int, points: Int, title: Str = "Chat") -> Terms {
  job.Terms { title, date: march(day), kind: :chat, hours: points, extra: 0, brief: "" }
}

// `chat(4, 2)` with each of its terms changed in turn. All but the last keep its 2 points.
pub fn rewritten_chats() -> List<Terms> {
  terms = chat(4, 2)
  [
    job.Terms { ..terms, title: "Sponsored chat" },
    job.Terms { ..terms, brief: "Read the sponsor's script in a growl." },
    job.Terms { ..terms, date: march(5) },
    job.Terms { ..terms, kind: :gaming, hours: 1 },
    job.Terms { ..terms, hours: 1, extra: 1 },
    job.Terms { ..terms, hours: 9 },
  ]
}

// Changes a job from how it now stands.
pub fn rewrite(manager: TestClient, id: Str, terms: Terms) {
  offer = manager.send(Server.jobs.one(id)).offer
  _ = manager.send(Server.proposals.change(id, Seen.of(offer.status), Edit.of(offer.terms, terms)))
}

// Proposes a job on that day of March, and returns its id.
pub fn offer_job(
  manager: TestClient,
  performer: TestClient,
  day: Int,
  points: Int,
  title: Str = "Chat",
) -> Text {
  manager.send(Server.proposals.propose(id_of(performer), chat(day, points, title: title)))
}

// The same, for any date.
pub fn offer_on(manager: TestClient, performer: TestClient, date: Date, points: Int) -> Text {
  manager.send(Server.proposals.propose(id_of(performer), job.Terms { ..chat(1, points), date }))
}

pub fn accept_job(performer: TestClient, id: Str) {
  performer.send(Server.answers.accept(read_by(performer, id)))
}

// Proposes a job and accepts it.
pub fn book(
  manager: TestClient,
  performer: TestClient,
  day: Int,
  points: Int,
  title: Str = "Chat",
) -> Text {
  id = offer_job(manager, performer, day, points, title: title)
  accept_job(performer, id)
  id
}

pub fn card_of(person: TestClient, id: Str) -> JobCard { person.send(Server.jobs.one(id)) }

// The job as it now stands, for a performer's answer.
pub fn read_by(person: TestClient, id: Str) -> Seen<Reading> {
  card = card_of(person, id)
  Seen.of(Reading { offer: card.offer, steps: card.steps })
}

// The same for several jobs, to accept them all at once.
pub fn read_together(person: TestClient, ids: [Text]) -> Seen<List<ListedJob>> {
  Seen.of(ids.map(id => ListedJob { id, steps: card_of(person, id).steps }))
}

// The job as it now stands, for a manager's move or cancel.
pub fn shown_to(person: TestClient, id: Str) -> Seen<ShownOffer> {
  Seen.of(ShownOffer { offer: card_of(person, id).offer })
}

pub fn stage_of(person: TestClient, id: Str) -> job.Stage { person.send(Server.jobs.one(id)).stage }

// Own work. Unless it's of another kind, it scores a point an hour.
pub fn own(date: Date, hours: Int, kind: Kind = :chat, title: Str = "Practice") -> EntryTerms {
  EntryTerms { title, date, kind, hours, extra: 0 }
}

// Adds own work on that day of March, and returns its id.
pub fn add_own(performer: TestClient, day: Int, points: Int, title: Str = "Practice") -> Text {
  performer.send(Server.own_work.add(own(march(day), points, title: title)))
}

pub fn seen_entry(performer: TestClient, id: Str) -> Seen<own_work.EntryCard> {
  Seen.of(performer.send(Server.own_work.one(id)))
}

// Changes an entry from how it now stands.
pub fn change_own(performer: TestClient, id: Str, terms: EntryTerms) {
  saved = seen_entry(performer, id).value
  _ = performer.send(Server.own_work.change(id, Edit.of(saved.terms, terms)))
}
