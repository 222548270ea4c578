// "Accept all that fit".
import calls { Seen }
import server/scenarios { TestClient, anonymous, wait }
import ./account { signed_in }
import ./answers { Tally }
import ./days_off
import ./helpers {
  accept_job, add_own, book, chat, id_of, new_manager, new_performer, offer_job, rewrite,
  rewritten_chats, seen_by, seen_together, stage_of,
}
import ./job { Action, Stage }
import ./jobs { Revision }
import ./limits { set_limit }
import ./main { march, play }
import ./proposals
import ./inbox

with scenarios

fn accept_together(performer: TestClient, ids: [Text]) -> Tally {
  performer.send(Server.answers.accept_all(seen_together(performer, ids)))
}

fn stages_of(person: TestClient, ids: [Text]) -> List<Stage> { ids.map(id => stage_of(person, id)) }

fn steps_of(person: TestClient, id: Str) -> List<Action> {
  person.send(Server.jobs.history(id)).map(event => event.action)
}

// ## The call

test "of proposals that fit alone but not together, each is accepted if it has room by its turn" {
  play(() => {
    (mori, sato, luna) = (new_manager("Mori"), new_manager("Sato"), new_performer("Luna", 14))
    _ = (book(sato, luna, 3, 1), add_own(luna, 4, 2))
    ids = [(3, 8), (4, 4), (5, 3), (5, 1), (6, 9)].map(
      ((day, points)) => offer_job(mori, luna, day, points)
    )
    expect luna.send(Server.inbox.waiting()).all(card => card.fit?.verdict == :fits)
    expect accept_together(luna, ids) == Tally { jobs: 3, points: 20 }
    expect stages_of(luna, ids) == [:accepted, :waiting, :accepted, :waiting, :accepted]
    expect steps_of(luna, ids[1]) == [:propose] and steps_of(luna, ids[2]) == [:propose, :accept]
  })
}

test "one that has lost its room or its day since it was shown goes on waiting" {
  play(() => {
    (mori, luna) = (new_manager("Mori"), new_performer("Luna", 14))
    ids = [(3, 2), (10, 9), (17, 3), (24, 5)].map(
      ((day, points)) => offer_job(mori, luna, day, points)
    )
    as_read = seen_together(luna, ids)
    luna.send(Server.days_off.mark(march(3), march(3), ""))
    set_limit(luna, 8)
    _ = add_own(luna, 19, 6)
    expect luna.send(Server.answers.accept_all(as_read)) == Tally { jobs: 1, points: 5 }
    expect stages_of(luna, ids) == [:waiting, :waiting, :waiting, :accepted]
  })
}

test "nothing is accepted if any one term of any of them has changed since it was read" {
  play(() => {
    (mori, luna) = (new_manager("Mori"), new_performer("Luna", 99))
    for terms in rewritten_chats() {
      ids = [offer_job(mori, luna, 2, 1), offer_job(mori, luna, 4, 2)]
      as_read = seen_together(luna, ids)
      rewrite(mori, ids[1], terms)
      expect luna.send(Server.answers.accept_all(as_read)) fails e and e.code == "changed_elsewhere"
      expect stages_of(luna, ids) == [:waiting, :waiting]
      expect accept_together(luna, ids) == Tally { jobs: 2, points: 1 + terms.points() }
    }
  })
}

type Mishap = canceled | declined | accepted | day_passed

test "nothing is accepted if one of them is no longer waiting, even when it's read again" {
  play(() => {
    (mori, luna) = (new_manager("Mori"), new_performer("Luna", 14))
    (later, first) = (offer_job(mori, luna, 9, 2), offer_job(mori, luna, 1, 2))
    as_read = seen_together(luna, [later, first])
    match each(Mishap.canceled, :declined, :accepted, :day_passed) {
      :canceled => mori.send(Server.proposals.cancel(seen_by(mori, first), ""))
      :declined => luna.send(Server.answers.decline(seen_by(luna, first), none, ""))
      :accepted => accept_job(luna, first)
      :day_passed => wait(24h)
    }

    for seen in [as_read, seen_together(luna, [later, first])] {
      expect luna.send(Server.answers.accept_all(seen)) fails e and e.code == "changed_elsewhere"
    }

    expect stage_of(luna, later) == :waiting
  })
}

test "a job that's listed twice is accepted once, and one that isn't listed goes on waiting" {
  play(() => {
    (mori, luna) = (new_manager("Mori"), new_performer("Luna", 14))
    (listed, unread) = (offer_job(mori, luna, 4, 2), offer_job(mori, luna, 9, 3))
    expect accept_together(luna, []) == Tally { jobs: 0, points: 0 }
    expect accept_together(luna, [listed, listed]) == Tally { jobs: 1, points: 2 }
    expect steps_of(luna, listed) == [:propose, :accept] and steps_of(luna, unread) == [:propose]
  })
}

test "only their performer accepts them all, and another's job looks like one that doesn't exist" {
  play(() => {
    (mori, luna, kai) = (new_manager("Mori"), new_performer("Luna", 14), new_performer("Kai", 10))
    (hers, his) = (offer_job(mori, luna, 4, 2), offer_job(mori, kai, 4, 2))
    for ids in [List<Text>(), [hers]] {
      accepting = Server.answers.accept_all(seen_together(luna, ids))
      for boss in [mori, signed_in("admin")] {
        expect boss.send(accepting) fails e and e.kind is :forbidden
      }

      expect anonymous().send(accepting) fails e and e.kind is :signed_out
    }

    made_up: List<Revision> = [Revision { id: "none", steps: 1 }]
    for seen in [seen_together(mori, [his, hers]), Seen.of(made_up)] {
      expect kai.send(Server.answers.accept_all(seen)) fails e
        and e.message == "There's no such job."
    }

    expect stages_of(mori, [hers, his]) == [:waiting, :waiting]
  })
}

test "they're accepted once, and counted truly, even if the server crashes or its disk fails" {
  play(() => {
    (mori, luna) = (new_manager("Mori"), new_performer("Luna", 14))
    ids = [offer_job(mori, luna, 4, 4), offer_job(mori, luna, 5, 3)]
    accepting = Server.answers.accept_all(seen_together(luna, ids))
    same_call = luna.with_header("idempotency-key", "k1")
    _ = simulate(() => same_call.post_call(accepting))
    expect same_call.send(accepting) == Tally { jobs: 2, points: 7 }
    for id in ids { expect steps_of(luna, id) == [:propose, :accept] }
  })
}
