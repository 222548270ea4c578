import tasks
import server/scenarios { anonymous, kill, start, wait }
import ./days_off
import ./helpers {
  accept_job, book, chat, id_of, march, new_manager, new_performer, offer_job, read_by, set_limit,
  shown_to, signed_in, stage_of,
}
import ./main { play }
import ./proposals

with scenarios

test "work from every manager counts against one limit" {
  play(() => {
    (mori, sato, luna) = (new_manager("mori"), new_manager("sato"), new_performer("luna", 10))
    _ = book(mori, luna, 3, 4)
    _ = book(sato, luna, 4, 3)
    too_much = offer_job(signed_in("admin"), luna, 5, 4)
    expect accept_job(luna, too_much) fails e
      and e.message
        == "That would make 11 points from March 3 to March 5, and your limit is 10. The nearest day with room is March 6."
    _ = book(mori, luna, 5, 3)
    _ = book(mori, new_performer("kai", 10), 5, 10)
  })
}

test "a job on a day off is refused until the day is cleared" {
  play(() => {
    (mori, luna) = (new_manager("mori"), new_performer("luna", 10))
    id = offer_job(mori, luna, 4, 1)
    luna.send(Server.days_off.mark(march(4), march(6), ""))
    expect accept_job(luna, id) fails e
      and e.message == "March 4 is one of your days off. The nearest day with room is March 3."
    luna.send(Server.days_off.clear(march(4)))
    accept_job(luna, id)
  })
}

test "a day with accepted work is only taken off after withdrawing, and none of a range is" {
  play(() => {
    (mori, luna) = (new_manager("mori"), new_performer("luna", 10))
    id = book(mori, luna, 4, 1)
    marking = Server.days_off.mark(march(3), march(5), "")
    expect luna.send(marking) fails e and e.message.starts_with("You've accepted a job on March 4.")
    other_id = book(mori, luna, 3, 1)
    for job_id in [id, other_id] {
      luna.send(Server.answers.withdraw(read_by(luna, job_id), none, ""))
    }

    luna.send(marking)
  })
}

test "only its performer answers a job" {
  play(() => {
    (mori, luna, kai) = (new_manager("mori"), new_performer("luna", 10), new_performer("kai", 10))
    (open, taken) =
      (read_by(luna, offer_job(mori, luna, 4, 1)), read_by(luna, book(mori, luna, 5, 1)))
    answering = each(
      Server.answers.accept(open),
      Server.answers.decline(open, none, ""),
      Server.answers.withdraw(taken, none, ""),
    )

    for boss in [mori, signed_in("admin")] {
      expect boss.send(answering) fails e and e.message == "Only its performer can answer a job."
    }

    expect kai.send(answering) fails e and e.kind is :not_found
    expect anonymous().send(answering) fails e and e.kind is :signed_out
    luna.send(answering)
  })
}

test "changing an accepted job frees its room and asks again, unless nothing changed" {
  play(() => {
    (mori, luna) = (new_manager("mori"), new_performer("luna", 10))
    id = book(mori, luna, 4, 10)
    longer = calls.Edit.of(chat(4, 10), chat(4, 11))
    expect mori.send(Server.proposals.change(id, Seen.of(:proposed), longer)) fails e
      and e.code == "changed_elsewhere"
    mori.send(Server.proposals.move(shown_to(mori, id), march(4)))
    expect stage_of(luna, id) == :accepted
    _ = mori.send(Server.proposals.change(id, Seen.of(:accepted), longer))
    expect accept_job(luna, id) fails e
      and e.message.ends_with("No day in the next year has room for it.")
    _ = book(mori, luna, 4, 10)
  })
}

test "a lower limit keeps what was accepted, and stops anything more in those stretches" {
  play(() => {
    (mori, luna) = (new_manager("mori"), new_performer("luna", 10))
    (kept, more) = (book(mori, luna, 4, 8), offer_job(mori, luna, 6, 1))
    set_limit(luna, 5)
    expect stage_of(luna, kept) == :accepted
    expect accept_job(luna, more) fails e and e.message.contains("9 points from March 4 to March 6")
    _ = book(mori, luna, 7, 5)
  })
}

test "yesterday's work still counts after a restart, and can't be taken back" {
  play(() => {
    (mori, luna) = (new_manager("mori"), new_performer("luna", 10))
    (done, missed) = (book(mori, luna, 1, 8), offer_job(mori, luna, 2, 1))
    wait(48h)
    kill()
    start([])
    expect accept_job(luna, offer_job(mori, luna, 3, 3)) fails e
      and e.message.contains("11 points from March 1 to March 3")
    expect accept_job(luna, missed) fails e and e.message.starts_with("This job's day has passed.")
    expect luna.send(Server.answers.withdraw(read_by(luna, done), none, "")) fails e
      and e.message == "This job's day has passed, so it can't be changed."
    expect mori.send(Server.proposals.cancel(shown_to(mori, done), "")) fails e
      and e.kind is :forbidden
  })
}

// Each generated `first` is run in another order of the server's tasks.
test "of five jobs that are accepted at once, only as many as fit are booked" (first: u8) {
  set_time_limit(2m)
  play(() => {
    (mori, luna) = (new_manager("mori"), new_performer("luna", 10))
    offers = [3, 4, 4, 5, 5].map(day => read_by(luna, offer_job(mori, luna, day, 4)))
    simulate(only: [], () => {
      replies =
        tasks.map_index(5, i => luna.post_call(Server.answers.accept(offers[(i + first) % 5])))
      expect replies.count(reply => reply.status() == 200) == 2
    })
  })
}

test "an acceptance counts once, even if the server crashes or its disk fails" {
  play(() => {
    (mori, luna) = (new_manager("mori"), new_performer("luna", 10))
    accepting = Server.answers.accept(read_by(luna, offer_job(mori, luna, 4, 4)))
    same_call = luna.with_header("idempotency-key", "k1")
    _ = simulate(() => same_call.post_call(accepting))
    same_call.send(accepting)
    fit = mori.send(Server.fit.preview(id_of(luna), march(4), 1, none)) else never
    expect fit.days.map(day => day.load) == [0, 0, 4, 0, 0]
  })
}
