import server/scenarios { kill, start, wait }
import ./answers
import ./helpers {
  accept_job, book, card_of, chat, id_of, invited, march, new_manager, new_performer, offer_job,
  read_by, rewrite, rewritten_chats, shown_to, signed_in, stage_of, steps_of,
}
import ./inbox
import ./main { play }
import ./people

with scenarios

test "the server scores a proposal, and its performer and every manager can see it" {
  play(() => {
    (mori, sato, luna) = (new_manager("mori"), new_manager("sato"), new_performer("luna", 10))
    terms = job.Terms { ..chat(4, 2), kind: :karaoke, extra: 3 }
    id = mori.send(Server.proposals.propose(id_of(luna), terms))
    for person in [luna, sato] {
      shown = card_of(person, id)
      expect (shown.offer.points, shown.manager, shown.stage) == (11, "mori", :waiting)
    }

    kai = new_performer("kai", 10)
    expect card_of(kai, id) fails e and e.kind is :not_found
    expect kai.send(Server.jobs.history(id)) fails e and e.kind is :not_found
  })
}

test "a job is only proposed by a manager, to a performer who is here and has a limit" {
  play(() => {
    (mori, luna, (kai, _)) = (new_manager("mori"), new_performer("luna", 10), invited("kai"))
    expect offer_job(luna, luna, 4, 1) fails e and e.kind is :forbidden
    expect offer_job(mori, kai, 4, 1) fails e and e.message == "They haven't chosen a limit yet."

    luna_id = id_of(luna)
    signed_in("admin").send(Server.people.set_disabled(luna_id, true))
    for id in [luna_id, id_of(mori), "nobody"] {
      expect mori.send(Server.proposals.propose(id, chat(4, 1))) fails e
        and e.message == "That person isn't one of the agency's performers."
    }
  })
}

test "a job can't be proposed for a day that has passed, or moved to one" {
  play(() => {
    (mori, luna) = (new_manager("mori"), new_performer("luna", 10))
    id = offer_job(mori, luna, 1, 1)
    wait(48h)
    expect stage_of(mori, id) == :missed
    expect offer_job(mori, luna, 2, 1) fails e and e.message == "That day has passed."
    expect mori.send(Server.proposals.move(shown_to(mori, id), march(2))) fails e
      and e.message == "That day has passed."
    mori.send(Server.proposals.move(shown_to(mori, id), march(3)))
    expect stage_of(mori, id) == :waiting
  })
}

test "only its manager or an admin changes or cancels a job, and canceling is final" {
  play(() => {
    (mori, sato, luna) = (new_manager("mori"), new_manager("sato"), new_performer("luna", 10))
    id = offer_job(mori, luna, 4, 1)
    seen = shown_to(mori, id)
    changing = Server.proposals.change(id, Seen.of(:proposed), Edit.of(chat(4, 1), chat(4, 2)))
    for other in [sato, luna] {
      expect other.send(changing) fails e and e.kind is :forbidden
      expect other.send(Server.proposals.move(seen, march(5))) fails e and e.kind is :forbidden
      expect other.send(Server.proposals.cancel(seen, "")) fails e and e.kind is :forbidden
    }

    _ = mori.send(changing)
    admin = signed_in("admin")
    expect admin.send(Server.proposals.cancel(seen, "")) fails e and e.code == "changed_elsewhere"
    admin.send(Server.proposals.cancel(shown_to(admin, id), "The sponsor left"))
    expect mori.send(Server.proposals.move(shown_to(mori, id), march(5))) fails e
      and e.message == "This job has been canceled."
    expect mori.send(Server.jobs.history(id))
        .map(step => "{step.actor} {step.action.name} {step.points}")
      == ["mori propose 1", "mori change 2", "Admin cancel 2"]
  })
}

test "a manager's call is refused while the job differs from what they read, and no longer" {
  play(() => {
    (admin, mori, luna) = (signed_in("admin"), new_manager("Mori"), new_performer("Luna", 14))
    id = offer_job(mori, luna, 5, 2)
    as_read = shown_to(mori, id)
    (canceling, moving) =
      (Server.proposals.cancel(as_read, ""), Server.proposals.move(as_read, march(9)))
    rewrite(admin, id, chat(5, 8))
    for call in [canceling, moving] {
      expect mori.send(call) fails e and e.code == "changed_elsewhere"
    }

    rewrite(admin, id, chat(5, 2))
    is_canceled = each(true, false)
    mori.send(if is_canceled { canceling } else { moving })
    card = card_of(mori, id)
    expect card.stage == if is_canceled { :canceled } else { :waiting }
    expect card.offer.terms == chat(if is_canceled { 5 } else { 9 }, 2)
  })
}

test "a change to any one term of an accepted job makes it a proposal again, and frees its room" {
  play(() => {
    (mori, luna) = (new_manager("mori"), new_performer("luna", 10))
    for terms in rewritten_chats() {
      id = book(mori, luna, 4, 2)
      rewrite(mori, id, terms)
      cards = luna.send(Server.inbox.waiting())
      card = cards.first_where(it => it.offer.id == id) else panic("it isn't waiting")
      expect card.offer.terms == terms
      expect card.fit is some(fit) and fit.days.all(day => day.load == 0)
    }
  })
}

test "nobody changes, moves or cancels accepted work on its own day, so it still counts" {
  play(() => {
    (mori, sato, luna) = (new_manager("Mori"), new_manager("Sato"), new_performer("Luna", 10))
    sung = offer_job(mori, luna, 1, 2, kind: :song, title: "Debut singel")
    accept_job(luna, sung)
    wait(14h)  // It's 23:00.
    seen = shown_to(mori, sung)
    corrected = job.Terms { ..seen.value.offer.terms, title: "Debut single" }
    for boss in [mori, signed_in("admin")] {
      expect rewrite(boss, sung, corrected) fails e and e.kind is :forbidden
      expect boss.send(Server.proposals.move(seen, march(5))) fails e and e.kind is :forbidden
      expect boss.send(Server.proposals.cancel(seen, "")) fails e and e.kind is :forbidden
    }

    expect stage_of(mori, sung) == :accepted
    expect steps_of(mori, sung) == [:propose, :accept]
    expect accept_job(luna, offer_job(sato, luna, 2, 10)) fails e
      and e.message.ends_with("The nearest day with room is March 4.")
  })
}

test "a withdrawal on the day frees the room, and the job can then be canceled or moved" {
  play(() => {
    (mori, sato, luna) = (new_manager("Mori"), new_manager("Sato"), new_performer("Luna", 10))
    (today, tomorrow) = (book(mori, luna, 1, 10), offer_job(sato, luna, 2, 10))
    wait(14h + 30m)  // It's 23:30.
    luna.send(Server.answers.withdraw(read_by(luna, today), none, ""))
    accept_job(luna, tomorrow)
    seen = shown_to(mori, today)
    mori.send(each(Server.proposals.cancel(seen, ""), Server.proposals.move(seen, march(5))))

    rewrite(sato, tomorrow, chat(2, 10, title: "Late chat"))
    expect stage_of(sato, tomorrow) == :waiting
  })
}

test "a proposal for today that nobody has accepted can be changed and canceled" {
  play(() => {
    (mori, luna) = (new_manager("Mori"), new_performer("Luna", 10))
    id = offer_job(mori, luna, 1, 2)
    wait(14h + 30m)
    rewrite(mori, id, chat(1, 3))
    mori.send(Server.proposals.cancel(shown_to(mori, id), ""))
    expect stage_of(mori, id) == :canceled
  })
}

test "a proposal is saved once, even if it's sent again after a restart" {
  play(() => {
    (mori, luna) = (new_manager("mori"), new_performer("luna", 10))
    proposing = Server.proposals.propose(id_of(luna), chat(4, 1))
    same_call = mori.with_header("idempotency-key", "k1")
    id = same_call.send(proposing)
    kill()
    start([])
    expect same_call.send(proposing) == id and stage_of(luna, id) == :waiting
  })
}

test "a new role ends what the old one allowed, and the jobs stay" {
  play(() => {
    (admin, mori, luna) = (signed_in("admin"), new_manager("mori"), new_performer("luna", 10))
    id = offer_job(mori, luna, 4, 1)
    (shown, as_read) = (shown_to(mori, id), read_by(luna, id))
    admin.send(Server.people.set_role(id_of(mori), :performer))
    admin.send(Server.people.set_role(id_of(luna), :manager))
    expect card_of(mori, id) fails e and e.kind is :not_found
    expect mori.send(Server.proposals.cancel(shown, "")) fails e and e.kind is :forbidden
    expect luna.send(Server.answers.accept(as_read)) fails e and e.kind is :forbidden
    expect stage_of(admin, id) == :waiting
  })
}
