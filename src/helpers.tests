// The steps that scenes share. `Server.FILE.NAME(…)` makes the call that the page would. A client's
// `send` returns its result, or fails as it would on the page, and `post_call` returns the reply.
import calls { Edit, Seen }
import test_tabs { BrowserTab, css }
import time { Date }
import server/scenarios {
  Checkpoint, TestClient, anonymous, as_user, becomes_true, checkpoint, last_as_reply,
}
import ../share/scoring { Kind }
import ./account
import ./answers { ListedJob, Reading, Tally }
import ./board
import ./entry { EntryTerms }
import ./job { Action, Stage }
import ./jobs { JobCard, Terms }
import ./lanes { Day }
import ./limits { Limit }
import ./own_work
import ./people
import ./proposals { ShownOffer }
import ./reset
import ./roles { Role }

// ## Dates

// Every scene starts on Monday, March 1, 2027, just after 09:00 UTC.
pub fn march(day: Int) -> Date { Date.of(2027, 3, day) else panic("it's not in March") }

// That many days after a scene's first. The last that's open then is 365, or February 29, 2028.
pub fn ahead(days: Int) -> Date { march(1).plus_days(days) else panic("that's too far") }

// A job's `day` is counted from March 1, which is 1. This gives it for a date in a later month.
pub fn day_of(date: Date) -> Int { date.day_number() - march(1).day_number() + 1 }

// ## People

// Returns the code in the newest mail to them, whose first line is a link that ends in it.
pub fn mailed_code(name: Str, since: Checkpoint) -> Text {
  to_them: Text = "MAIL {name.lower_ascii()}@example.com"
  expect becomes_true(20s, () => not since.outgoing_calls(to_them).is_empty())
  line = copy last_as_reply(since.outgoing_calls(to_them)).body.lines()[0]
  Text(line.cut('#').1 else panic("it has no link"))
}

// The settings in main.tests add an admin, who is `signed_in("admin")`.
pub fn signed_in(name: Str) -> TestClient {
  signing_in = Server.account.sign_in("{name}@example.com", "a-password")
  as_user(name).with_login(anonymous().post_call(signing_in))
}

pub fn sign_in_by_form(tab: BrowserTab, name: Str, password: Str) {
  tab.type("Email", "{name}@example.com")
  tab.type("Password", password)
  tab.click("Sign in")
}

// Returns someone whom the admin has invited, and their account's id.
pub fn invited(name: Str, role: Role = :performer) -> (TestClient, Text) {
  (admin, since) = (signed_in("admin"), checkpoint())
  admin.send(Server.people.invite(name, "{name.lower_ascii()}@example.com", role))
  anonymous().send(Server.reset.set_password(mailed_code(name, since), "a-password"))
  (signed_in(name), listed_id(admin, name.lower_ascii()))
}

pub fn new_performer(name: Str, limit: Int) -> TestClient {
  (performer, _) = invited(name)
  set_limit(performer, limit)
  performer
}

pub fn new_manager(name: Str) -> TestClient { invited(name, :manager).0 }
pub fn id_of(person: TestClient) -> Text { person.send(Server.account.me()).id }

// The id that People lists for NAME@example.com, who needn't be able to sign in.
pub fn listed_id(admin: TestClient, name: Str) -> Text {
  everyone = admin.send(Server.people.list())
  copy (everyone.first_where(it => it.email == "{name}@example.com") else panic("not listed")).id
}

pub fn rename(person: TestClient, name: Str) {
  me = person.send(Server.account.me())
  _ = signed_in("admin").send(Server.people.rename(me.id, Edit.of(me.name, name)))
}

// ## Limits and days

pub fn limit_of(performer: TestClient) -> Limit? {
  performer.send(Server.board.own_weeks(0))?.lane.limit
}

pub fn set_limit(performer: TestClient, limit: Limit) {
  _ = performer.send(Server.limits.set(Edit.of(limit_of(performer), some(limit))))
}

// Four weeks of days on a performer's own schedule. Week 0 starts on this week's Monday.
pub fn days_of(performer: TestClient, week: Int = 0) -> List<Day> {
  performer.send(Server.board.own_weeks(week))?.lane.days else panic("they have a limit")
}

// The same days, on the calendar that `viewer` gets by the performer's id.
pub fn days_seen_by(viewer: TestClient, performer: TestClient) -> List<Day> {
  viewer.send(Server.board.four_weeks(id_of(performer), 0)).lane.days
}

// ## Jobs

// A chat stream scores a point an hour.
pub fn chat(day: Int, hours: Int, title: Str = "Chat") -> Terms {
  job.Terms { title, date: ahead(day - 1), kind: :chat, hours, extra: 0, brief: "" }
}

// `chat(4, 2)` with each of its terms changed in turn. All but the last keep its 2 points.
pub fn rewritten_chats() -> List<Terms> {
  terms = chat(4, 2)
  [
    job.Terms { ..terms, title: "Sponsored chat" },
    job.Terms { ..terms, brief: "Read the sponsor's script in a growl." },
    job.Terms { ..terms, date: march(5) },
    job.Terms { ..terms, kind: :gaming, hours: 1 },
    job.Terms { ..terms, hours: 1, extra: 1 },
    job.Terms { ..terms, hours: 9 },
  ]
}

// Proposes a job, and returns its id.
pub fn offer_job(
  manager: TestClient,
  performer: TestClient,
  day: Int,
  hours: Int,
  kind: Kind = :chat,
  title: Str = "Chat",
) -> Text {
  terms = job.Terms { ..chat(day, hours, title: title), kind }
  manager.send(Server.proposals.propose(id_of(performer), terms))
}

// Proposes a job and accepts it.
pub fn book(
  manager: TestClient,
  performer: TestClient,
  day: Int,
  hours: Int,
  kind: Kind = :chat,
  title: Str = "Chat",
) -> Text {
  id = offer_job(manager, performer, day, hours, kind: kind, title: title)
  accept_job(performer, id)
  id
}

// Changes a job from how it now stands.
pub fn rewrite(manager: TestClient, id: Str, terms: Terms) {
  offer = card_of(manager, id).offer
  _ = manager.send(Server.proposals.change(id, Seen.of(offer.status), Edit.of(offer.terms, terms)))
}

pub fn accept_job(performer: TestClient, id: Str) {
  performer.send(Server.answers.accept(read_by(performer, id)))
}

pub fn accept_together(performer: TestClient, ids: [Text]) -> Tally {
  performer.send(Server.answers.accept_all(read_together(performer, ids)))
}

pub fn card_of(person: TestClient, id: Str) -> JobCard { person.send(Server.jobs.one(id)) }

// The job as it now stands, for a performer's answer.
pub fn read_by(person: TestClient, id: Str) -> Seen<Reading> {
  card = card_of(person, id)
  Seen.of(Reading { offer: card.offer, steps: card.steps })
}

// The same for several jobs, to accept them all at once.
pub fn read_together(person: TestClient, ids: [Text]) -> Seen<List<ListedJob>> {
  Seen.of(ids.map(id => ListedJob { id, steps: card_of(person, id).steps }))
}

// The job as it now stands, for a manager's move or cancel.
pub fn shown_to(person: TestClient, id: Str) -> Seen<ShownOffer> {
  Seen.of(ShownOffer { offer: card_of(person, id).offer })
}

pub fn stage_of(person: TestClient, id: Str) -> Stage { card_of(person, id).stage }

pub fn stages_of(person: TestClient, ids: [Text]) -> List<Stage> {
  ids.map(id => stage_of(person, id))
}

pub fn steps_of(person: TestClient, id: Str) -> List<Action> {
  person.send(Server.jobs.history(id)).map(event => event.action)
}

// The sentences in which a screen says whether work fits.
pub fn verdict_in(tab: BrowserTab) -> List<Text> { tab.texts(css(".verdict p > *")) }

// ## Own work

// Unless it's of another kind, an entry scores a point an hour.
pub fn own(date: Date, hours: Int, kind: Kind = :chat, title: Str = "Practice") -> EntryTerms {
  EntryTerms { title, date, kind, hours, extra: 0 }
}

// Adds own work on that day of March, and returns its id.
pub fn add_own(performer: TestClient, day: Int, points: Int, title: Str = "Practice") -> Text {
  performer.send(Server.own_work.add(own(march(day), points, title: title)))
}

pub fn seen_entry(performer: TestClient, id: Str) -> Seen<own_work.EntryCard> {
  Seen.of(performer.send(Server.own_work.one(id)))
}

// Changes an entry from how it now stands.
pub fn change_own(performer: TestClient, id: Str, terms: EntryTerms) {
  saved = seen_entry(performer, id).value
  _ = performer.send(Server.own_work.change(id, Edit.of(saved.terms, terms)))
}
