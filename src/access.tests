import calls { Edit, Seen }
import server/access_test { Customer }
import server/scenarios { Reply, TestClient, anonymous, as_user }
import server/two_worlds
import ./answers
import ./days_off
import ./fit
import ./helpers {
  add_own, book, card_of, change_own, chat, id_of, invited, march, new_manager, new_performer,
  offer_job, own, read_by, read_together, seen_entry, set_limit, shown_to, signed_in,
}
import ./main { play }
import ./own_work
import ./people
import ./proposals

// This fails if a user can see or change what's another's, or use what's only for staff. It finds
// each export by itself.
test "each route keeps users apart" with scenarios {
  set_time_limit(5m)
  access_test.run(play, set_up_users, [
    :shared("/_calls/account/join"),
    :shared("/_calls/reset/*"),
  ])
}

// The test above lets a `:shared` route send anything. This one plays a scene twice, changing only
// a secret, and fails if any route then sends an outsider something different.
test "only an admin can tell what a member's email address is" with scenarios {
  set_time_limit(5m)
  two_worlds.run(play, worlds => {
    (admin, bo, luna) = (signed_in("admin"), new_manager("bo"), new_performer("luna", 10))
    _ = worlds.secretly_either(
      owner: admin,
      outsiders: [bo, luna, anonymous()],
      () => admin.post_call(Server.people.invite("Ann", "ann@example.com", :performer)),
      () => admin.post_call(Server.people.invite("Ann", "amy@example.com", :performer)),
    )

    ask_about(bo, luna)
    ann_id = admin.send(Server.people.list()).first_where(it => it.name == "Ann")?.id else never
    answer_as([bo, luna, anonymous()], bo, offer_job(bo, luna, 4, 1))
    preview_as([bo, luna, anonymous()], ann_id, none)
  })
}

test "nobody but its writer can tell what the note on a day off says" with scenarios {
  set_time_limit(5m)
  two_worlds.run(play, worlds => {
    (mori, luna) = (new_manager("mori"), new_performer("luna", 10))
    outsiders = [copy mori, signed_in("admin"), new_performer("kai", 10)]
    _ = worlds.secretly_either(
      owner: luna,
      outsiders: outsiders,
      () => luna.post_call(Server.days_off.mark(march(4), march(4), "Throat clinic")),
      () => luna.post_call(Server.days_off.mark(march(4), march(4), "An audition")),
    )

    ask_about(mori, luna)
    id = offer_job(mori, luna, 4, 1)
    answer_as(outsiders, mori, id)
    preview_as(outsiders, id_of(luna), id)
  })
}

test "a performer can't tell anything about another's work" with scenarios {
  set_time_limit(5m)
  two_worlds.run(play, worlds => {
    (mori, luna, kai) = (new_manager("mori"), new_performer("luna", 10), new_performer("kai", 10))
    _ = offer_job(mori, kai, 4, 6)
    proposal = read_by(luna, offer_job(mori, luna, 4, 6, title: "Secret debut"))
    listed = read_together(luna, [proposal.value.offer.id])
    _ = worlds.secretly(owner: luna, outsiders: [kai, anonymous()], () => {
      set_limit(luna, 7)
      luna.send(Server.days_off.mark(march(5), march(5), ""))
      luna.post_call(Server.answers.accept(proposal))
    })

    expect kai.send(Server.answers.accept(proposal)) fails e and e.kind is :not_found
    expect kai.send(Server.answers.accept_all(listed)) fails e and e.kind is :not_found
    id = copy proposal.value.offer.id
    expect kai.send(Server.fit.preview(id_of(luna), march(4), 2, id)) fails e
      and e.kind is :forbidden
    changing = Server.proposals.change(id, Seen.of(:proposed), Edit.of(chat(4, 6), chat(4, 1)))
    expect kai.send(changing) fails e and e.kind is :forbidden
    for performer in [luna, kai] { preview_as([kai, anonymous()], id_of(performer), id) }
    answer_as([kai, anonymous()], mori, offer_job(mori, kai, 5, 1))
  })
}

test "a performer can't tell that another was offered a job, even by their own jobs' ids"
    with scenarios {
  set_time_limit(5m)
  two_worlds.run(play, worlds => {
    (mori, luna, kai) = (new_manager("mori"), new_performer("luna", 10), new_performer("kai", 10))
    kais_id = offer_job(mori, kai, 4, 6)
    _ = worlds.secretly(owner: luna, outsiders: [kai, anonymous()], () => {
      seen = read_by(luna, offer_job(mori, luna, 4, 6, title: "Secret debut"))
      luna.post_call(Server.answers.decline(seen, march(5), "I'm seeing a doctor"))
    })

    _ = book(mori, kai, 5, 4)
    changing = Server.proposals.change(kais_id, Seen.of(:proposed), Edit.of(chat(4, 6), chat(4, 1)))
    expect kai.send(changing) fails e and e.kind is :forbidden
    for performer in [luna, kai] { preview_as([kai, anonymous()], id_of(performer), kais_id) }
    accepting = Server.answers.accept_all(read_together(kai, [kais_id]))
    for outsider in [kai, anonymous()] { _ = outsider.post_call(accepting) }
  })
}

test "managers and admins can't tell two entries of own work from one with the same total"
    with scenarios {
  set_time_limit(5m)
  two_worlds.run(play, worlds => {
    (mori, luna) = (renewed(new_manager("mori"), "mori"), new_performer("luna", 14))
    outsiders = [copy mori, signed_in("admin")]
    _ = worlds.secretly_either(
      owner: luna,
      outsiders: outsiders,
      () => add_audition_and_therapy(luna),
      () => luna.post_call(Server.own_work.add(own(march(3), 3, kind: :gaming))),
    )

    ask_about(mori, luna)
    id = offer_job(mori, luna, 4, 9)
    answer_as(outsiders, mori, id)
    preview_as(outsiders, id_of(luna), id)
  })
}

test "managers and admins can't tell a weekly series from entries that were added one by one"
    with scenarios {
  set_time_limit(5m)
  two_worlds.run(play, worlds => {
    (mori, luna) = (renewed(new_manager("mori"), "mori"), new_performer("luna", 14))
    outsiders = [copy mori, signed_in("admin")]
    _ = worlds.secretly_either(
      owner: luna,
      outsiders: outsiders,
      () => {
        _ = add_own(luna, 10, 2)
        luna.post_call(Server.own_work.add(own(march(3), 2)))
      },
      () => luna.post_call(Server.own_work.add_weekly(own(march(3), 2), march(10))),
    )

    ask_about(mori, luna)
    id = offer_job(mori, luna, 4, 13)
    answer_as(outsiders, mori, id)
    preview_as(outsiders, id_of(luna), id)
  })
}

test "a performer can't tell that another has own work" with scenarios {
  set_time_limit(5m)
  two_worlds.run(play, worlds => {
    (mori, luna, kai) = (new_manager("mori"), new_performer("luna", 14), new_performer("kai", 10))
    _ = worlds.secretly(
      owner: luna,
      outsiders: [kai, anonymous()],
      () => add_audition_and_therapy(luna),
    )
    _ = add_own(kai, 3, 2)
    ask_about(mori, kai)
    answer_as([kai, anonymous()], mori, offer_job(mori, kai, 4, 1))
    for performer in [luna, kai] { preview_as([kai, anonymous()], id_of(performer), none) }
  })
}

// They come to 6 points on March 3.
fn add_audition_and_therapy(performer: TestClient) -> Reply {
  _ = add_own(performer, 3, 1, title: "Voice therapy")
  performer.post_call(Server.own_work.add(own(march(3), 1, kind: :song, title: "Audition")))
}

// Sends the calls whose arguments two_worlds can't make up.
fn ask_about(manager: TestClient, performer: TestClient) {
  _ = manager.send(Server.fit.preview(id_of(performer), march(4), 2, none))
  id = manager.send(Server.proposals.propose(id_of(performer), chat(4, 2)))
  _ = manager.send(Server.proposals.change(id, Seen.of(:proposed), Edit.of(chat(4, 2), chat(4, 3))))
}

// two_worlds can't try all of a preview's or a series' arguments together. These are the ones near
// the secrets.
fn preview_as(outsiders: [TestClient], performer_id: Str, job_id: Text?) {
  for outsider in outsiders {
    for day in 3..=5 {
      for (points, replaced_id) in [(2, none), (11, none), (2, copy job_id)] {
        _ = outsider.post_call(Server.fit.preview(performer_id, march(day), points, replaced_id))
      }

      _ = outsider.post_call(Server.own_work.preview_weekly(march(day), march(12), 2))
      _ = outsider.post_call(Server.own_work.add_weekly(own(march(day), 2), march(12)))
    }
  }
}

// An answer has to agree with how its job stands, and two_worlds doesn't always find one that does.
// The job's own performer would use it up, so the last two answers each get a copy of it.
fn answer_as(outsiders: [TestClient], manager: TestClient, id: Str) {
  card = card_of(manager, id)
  proposing = Server.proposals.propose(card.performer_id, card.offer.terms)
  (to_decline, to_list) = (manager.send(proposing), manager.send(proposing))
  for outsider in outsiders {
    _ = outsider.post_call(Server.answers.accept(read_by(manager, id)))
    _ = outsider.post_call(Server.answers.withdraw(read_by(manager, id), none, ""))
    _ = outsider.post_call(Server.answers.decline(read_by(manager, to_decline), none, ""))
    _ = outsider.post_call(Server.answers.accept_all(read_together(manager, [to_list])))
  }
}

// Shows two_worlds how a password is changed, which starts a new session.
fn renewed(person: TestClient, name: Str) -> TestClient {
  changing = Server.account.change_password("a-password", "a-password")
  as_user(name).with_login(person.post_call(changing))
}

const not_for_managers = "/_calls/people/* /_calls/limits/* /_calls/days_off/* /_calls/agency/* /_calls/answers/* /_calls/own_work/*"

// This is called for each of two performers, on one server. A request that only works once is tried
// first by each role that the set-up has finished with. So the manager proposes from a second
// device, and the performer has given every answer before a job is canceled.
fn set_up_users(name: Str) -> Customer {
  changed = invited(name).0.post_call(Server.account.change_password("a-password", "a-password"))
  performer = as_user(name).with_login(changed)
  (signed_out, admin) = (invited("old-{name}").0, signed_in("admin"))
  expect signed_out.post("/_calls/sign_out", "").status() == 204
  (manager, (leaver, leaver_id)) = (new_manager("manager-{name}"), invited("left-{name}", :admin))
  fill_schedule(second_device("manager-{name}"), performer, name)
  Customer {
    people: [performer],
    staff: [copy admin, copy manager],  // They may see every performer's work.
    staff_only: [
      "/_calls/people/*", "/_calls/agency/*", "/_calls/proposals/*", "/_calls/fit/*",
      "/_calls/inbox/follow_ups", "/_calls/board/week", "/_calls/board/performers",
    ],
    refused: [(signed_out, "/_calls/account/me"), (manager, not_for_managers)],
    leavers: [(leaver, admin.new_call(Server.people.set_disabled(leaver_id, true)))],
  }
}

fn second_device(name: Str) -> TestClient {
  signing_in = Server.account.sign_in("{name}@example.com", "a-password")
  as_user("{name}-phone").with_login(anonymous().post_call(signing_in))
}

// Leaves a day off, own work, and a job with each status.
fn fill_schedule(manager: TestClient, performer: TestClient, name: Str) {
  set_limit(performer, 999)
  performer.send(Server.days_off.mark(march(9), march(9), "{name} rests"))
  entry_id = add_own(performer, 1, 2, title: "{name} practices")
  change_own(performer, entry_id, own(march(1), 1, title: "{name} hums"))
  performer.send(Server.own_work.remove(seen_entry(performer, add_own(performer, 20, 1))))
  _ = performer.send(
    Server.own_work.add_weekly(own(march(21), 1, title: "{name} trains"), march(28))
  )
  moved_id = offer_job(manager, performer, 3, 3, title: "{name} sings")
  manager.send(Server.proposals.move(shown_to(manager, moved_id), march(4)))
  _ = book(manager, performer, 6, 3, title: "{name} talks")
  together = [17, 18].map(day => offer_job(manager, performer, day, 3, title: "{name} duets"))
  _ = performer.send(Server.answers.accept_all(read_together(performer, together)))
  declined_id = offer_job(manager, performer, 12, 3, title: "{name} plays")
  performer.send(Server.answers.decline(read_by(performer, declined_id), none, "{name} is ill"))
  withdrawn_id = book(manager, performer, 16, 3, title: "{name} reads")
  performer.send(
    Server.answers.withdraw(read_by(performer, withdrawn_id), none, "{name} is hoarse")
  )
  canceled_id = offer_job(manager, performer, 14, 3, title: "{name} records")
  manager.send(Server.proposals.cancel(shown_to(manager, canceled_id), ""))
}
