// "Accept all that fit". What it does about a job that has changed is in reading.tests.
import calls { Seen }
import test_tabs { BrowserTab, css }
import server/scenarios { TestClient, anonymous, becomes_true, wait }
import ./answers { ListedJob, Tally }
import ./days_off
import ./helpers {
  accept_together, add_own, book, days_of, id_of, march, new_manager, new_performer, offer_job,
  read_by, read_together, set_limit, shown_to, signed_in, stages_of, steps_of,
}
import ./inbox
import ./jobs
import ./main { play }
import ./proposals

with scenarios, test_tabs

// ## The call

test "of proposals that fit alone but not together, each is accepted if it has room by its turn" {
  play(() => {
    (mori, sato, luna) = (new_manager("Mori"), new_manager("Sato"), new_performer("Luna", 14))
    _ = (book(sato, luna, 3, 1), add_own(luna, 4, 2))
    ids = [(3, 8), (4, 4), (5, 3), (5, 1), (6, 9)].map(
      ((day, points)) => offer_job(mori, luna, day, points)
    )
    expect luna.send(Server.inbox.waiting()).all(card => card.fit?.verdict == :fits)
    expect accept_together(luna, ids) == Tally { jobs: 3, points: 20 }
    expect stages_of(luna, ids) == [:accepted, :waiting, :accepted, :waiting, :accepted]
    expect steps_of(luna, ids[1]) == [:propose] and steps_of(luna, ids[2]) == [:propose, :accept]
  })
}

test "one that has lost its room or its day since it was shown goes on waiting" {
  play(() => {
    (mori, luna) = (new_manager("Mori"), new_performer("Luna", 14))
    ids = [(3, 2), (10, 9), (17, 3), (24, 5)].map(
      ((day, points)) => offer_job(mori, luna, day, points)
    )
    as_read = read_together(luna, ids)
    luna.send(Server.days_off.mark(march(3), march(3), ""))
    set_limit(luna, 8)
    _ = add_own(luna, 19, 6)
    expect luna.send(Server.answers.accept_all(as_read)) == Tally { jobs: 1, points: 5 }
    expect stages_of(luna, ids) == [:waiting, :waiting, :waiting, :accepted]
  })
}

test "a job that's listed twice is accepted once, and one that isn't listed goes on waiting" {
  play(() => {
    (mori, luna) = (new_manager("Mori"), new_performer("Luna", 14))
    (listed, unread) = (offer_job(mori, luna, 4, 2), offer_job(mori, luna, 9, 3))
    expect accept_together(luna, []) == Tally { jobs: 0, points: 0 }
    expect accept_together(luna, [listed, listed]) == Tally { jobs: 1, points: 2 }
    expect steps_of(luna, listed) == [:propose, :accept] and steps_of(luna, unread) == [:propose]
  })
}

test "only their performer accepts them all, and another's job looks like one that doesn't exist" {
  play(() => {
    (mori, luna, kai) = (new_manager("Mori"), new_performer("Luna", 14), new_performer("Kai", 10))
    (hers, his) = (offer_job(mori, luna, 4, 2), offer_job(mori, kai, 4, 2))
    for ids in [List<Text>(), [hers]] {
      accepting = Server.answers.accept_all(read_together(luna, ids))
      for boss in [mori, signed_in("admin")] {
        expect boss.send(accepting) fails e and e.kind is :forbidden
      }

      expect anonymous().send(accepting) fails e and e.kind is :signed_out
    }

    made_up: List<ListedJob> = [ListedJob { id: "none", steps: 1 }]
    for seen in [read_together(mori, [his, hers]), Seen.of(made_up)] {
      expect kai.send(Server.answers.accept_all(seen)) fails e
        and e.message == "There's no such job."
    }

    expect stages_of(mori, [hers, his]) == [:waiting, :waiting]
  })
}

test "they're accepted once, and counted truly, even if the server crashes or its disk fails" {
  play(() => {
    (mori, luna) = (new_manager("Mori"), new_performer("Luna", 14))
    ids = [offer_job(mori, luna, 4, 4), offer_job(mori, luna, 5, 3)]
    accepting = Server.answers.accept_all(read_together(luna, ids))
    same_call = luna.with_header("idempotency-key", "k1")
    _ = simulate(() => same_call.post_call(accepting))
    expect same_call.send(accepting) == Tally { jobs: 2, points: 7 }
    for id in ids { expect steps_of(luna, id) == [:propose, :accept] }
  })
}

// ## The button

const button = "Accept all that fit"

fn titles_waiting(tab: BrowserTab) -> List<Text> { tab.texts(css(".proposal h3 a")) }

test "one press accepts every manager's proposals, today's too, and each is then an ordinary job" {
  play(() => {
    (mori, sato, luna) = (new_manager("Mori"), new_manager("Sato"), new_performer("Luna", 14))
    ids = [
      offer_job(mori, luna, 1, 2),
      offer_job(mori, luna, 10, 2, kind: :karaoke, title: "Songs"),
      offer_job(sato, luna, 11, 1, kind: :gaming, title: "Games"),
    ]
    tab = luna.open_tab("/")
    tab.click(button)
    expect tab.is_visible("Accepted 3 jobs, 12 points.")
    expect tab.has_text(css("main"), "Nothing is waiting.") and not tab.is_visible(button)
    for id in ids {
      expect mori.send(Server.jobs.history(id))[1..].map(event => (event.actor, event.action))
        == [("Luna", :accept)]
    }

    office = mori.open_tab("/board")
    office.click("Later")
    expect office.texts(css(".room"))[2] == "Room for 4"
    tab.visit("/jobs/{ids[1]}")
    tab.click("Withdraw")
    tab.click("Withdraw from job")
    expect stages_of(luna, ids) == [:accepted, :withdrawn, :accepted]
  })
}

test "proposals that are shown on a day off or as not fitting go on waiting" {
  play(() => {
    (mori, luna) = (new_manager("Mori"), new_performer("Luna", 14))
    luna.send(Server.days_off.mark(march(6), march(6), ""))
    _ = add_own(luna, 16, 10)
    ids = [(2, 4), (6, 4), (17, 8), (25, 5)].map(
      ((day, points)) => offer_job(mori, luna, day, points, title: "March {day}")
    )
    tab = luna.open_tab("/")
    tab.click(button)
    expect tab.is_visible("Accepted 2 jobs, 9 points.") and not tab.is_visible(button)
    expect titles_waiting(tab) == ["March 6", "March 17"]
    expect steps_of(luna, ids[1]) == [:propose] and steps_of(luna, ids[2]) == [:propose]
    expect titles_waiting(mori.open_tab("/board")) == ["March 6", "March 17"]
    days = days_of(luna)
    expect days[5].is_off and days[15].own_points == 10
  })
}

test "the button appears once two fit, and is in sight beside its heading on a phone too" {
  play(() => {
    (mori, luna) = (new_manager("Mori"), new_performer("Luna", 14))
    luna.send(Server.days_off.mark(march(6), march(6), ""))
    _ = (offer_job(mori, luna, 6, 4), offer_job(mori, luna, 20, 4))
    (tab, width) = (luna.open_tab("/"), each(1280, 390))
    tab.resize(width, 800)
    expect not tab.is_visible(button)
    tab.click("Clear the day off on Sat, Mar 6")
    tab.scroll_by(css("html"), 0, -5000)
    (box, heading) = (tab.bounding_box(button), tab.bounding_box(css(".heading h2")))
    expect box.x >= heading.x + heading.width and box.x + box.width <= F64(width)
    expect 0 <= box.y <= heading.y and box.y + box.height <= 800
    tab.click(button)
    expect tab.is_visible("Accepted 2 jobs, 8 points.")
  })
}

test "a press leaves declined and canceled jobs alone, and another performer's" {
  play(() => {
    (mori, luna, kai) = (new_manager("Mori"), new_performer("Luna", 14), new_performer("Kai", 10))
    (declined, canceled) = (offer_job(mori, luna, 3, 3), offer_job(mori, luna, 8, 3))
    luna.send(Server.answers.decline(read_by(luna, declined), none, ""))
    mori.send(Server.proposals.cancel(shown_to(mori, canceled), ""))
    hers = [15, 22].map(day => offer_job(mori, luna, day, 3))
    his = [15, 22].map(day => offer_job(mori, kai, day, 3))
    for boss in [mori, signed_in("admin")] {
      expect accept_together(boss, hers) fails e and e.kind is :forbidden
      office = boss.open_tab("/")
      for address in ["/board", "/performers/{id_of(luna)}", "/schedule"] {
        office.visit(address)
        expect not office.is_visible(button)
      }
    }

    tab = luna.open_tab("/")
    tab.click(button)
    expect tab.is_visible("Accepted 2 jobs, 6 points.")
    expect stages_of(mori, hers + [declined, canceled] + his)
      == [:accepted, :accepted, :declined, :canceled, :waiting, :waiting]
  })
}

test "a year of Tuesdays is accepted once, and counted truly, even if the reply is lost" {
  set_time_limit(2m)
  play(() => {
    (mori, luna) = (new_manager("Mori"), new_performer("Luna", 14))
    ids = List.filled_by(52, week => offer_job(mori, luna, 2 + 7 * week, 2))
    tab = luna.open_tab("/")
    tab.set_network(each(:ok, :lost_reply(1)), only: "accept_all")
    tab.click(button)
    expect becomes_true(20s, () => tab.is_visible("Accepted 52 jobs, 104 points."))
    for id in ids { expect steps_of(luna, id) == [:propose, :accept] }
  })
}

test "the soonest get the room, or on one day the first proposed, and the message counts the rest" {
  play(() => {
    (mori, luna) = (new_manager("Mori"), new_performer("Luna", 14))
    for (day, points, title) in [(5, 9, "Later"), (4, 8, "Sooner"), (4, 7, "Same day")] {
      _ = offer_job(mori, luna, day, points, title: title)
    }

    tab = luna.open_tab("/")
    tab.click(button)
    expect tab.is_visible(
      "Accepted 1 job, 8 points. 2 others no longer fit, and are still waiting."
    )
    expect titles_waiting(tab) == ["Same day", "Later"] and not tab.is_visible(button)

    _ = (offer_job(mori, luna, 20, 1), offer_job(mori, luna, 21, 14))
    tab.reload()
    tab.click(button)
    expect tab.is_visible("Accepted 1 job, 1 point. 1 other no longer fits, and is still waiting.")
  })
}

test "a press that arrives late takes no proposal that has come, or come to fit, since" {
  play(() => {
    (mori, luna) = (new_manager("Mori"), new_performer("Luna", 14))
    _ = (offer_job(mori, luna, 4, 2), offer_job(mori, luna, 11, 2))
    (in_the_way, crowded) = (book(mori, luna, 18, 9), offer_job(mori, luna, 19, 9))
    tab = luna.open_tab("/")
    tab.set_network(:late_request(2s), only: "accept_all")
    tab.click(button)
    mori.send(Server.proposals.cancel(shown_to(mori, in_the_way), ""))
    unread = offer_job(mori, luna, 25, 2)
    wait(3s)
    expect tab.is_visible("Accepted 2 jobs, 4 points.")
    expect stages_of(luna, [crowded, unread]) == [:waiting, :waiting]
  })
}

test "a press is refused if midnight passes one's day on the way, and the next takes the rest" {
  play(() => {
    (mori, luna) = (new_manager("Mori"), new_performer("Luna", 14))
    ids = [1, 4, 11].map(day => offer_job(mori, luna, day, 2))
    wait(15h - 2s)
    tab = luna.open_tab("/")
    tab.set_network(:late_request(2s), only: "accept_all")
    tab.click(button)
    wait(3s)
    expect tab.has_text(css("body"), "Your proposals have changed, so none was accepted.")
    expect stages_of(luna, ids) == [:missed, :waiting, :waiting]
    tab.click(button)
    expect tab.is_visible("Accepted 2 jobs, 4 points.")
  })
}
