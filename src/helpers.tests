// What the scenes share.
import calls { Seen }
import server/scenarios { TestClient }
import ./account
import ./answers
import ./job
import ./jobs { Offer, Terms }
import ./limits { set_limit }
import ./main { march }
import ./people { invited }
import ./proposals

pub fn new_performer(name: Str, limit: Int) -> TestClient {
  (performer, _) = invited(name)
  set_limit(performer, limit)
  performer
}

pub fn new_manager(name: Str) -> TestClient { invited(name, :manager).0 }
pub fn id_of(person: TestClient) -> Text { person.send(Server.account.me()).id }

// A chat stream scores a point an hour.
pub fn chat(day: Int, points: Int, title: Str = "Chat") -> Terms {
  job.Terms { title, date: march(day), kind: :chat, hours: points, extra: 0, brief: "" }
}

// Proposes a job on that day of March, and returns its id.
pub fn offer_job(
  manager: TestClient,
  performer: TestClient,
  day: Int,
  points: Int,
  title: Str = "Chat",
) -> Text {
  manager.send(Server.proposals.propose(id_of(performer), chat(day, points, title: title)))
}

pub fn accept_job(performer: TestClient, id: Str) {
  performer.send(Server.answers.accept(seen_by(performer, id)))
}

// Proposes a job and accepts it.
pub fn book(
  manager: TestClient,
  performer: TestClient,
  day: Int,
  points: Int,
  title: Str = "Chat",
) -> Text {
  id = offer_job(manager, performer, day, points, title: title)
  accept_job(performer, id)
  id
}

pub fn seen_by(person: TestClient, id: Str) -> Seen<Offer> {
  Seen.of(person.send(Server.jobs.one(id)).offer)
}

pub fn stage_of(person: TestClient, id: Str) -> job.Stage { person.send(Server.jobs.one(id)).stage }
