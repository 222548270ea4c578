import test_tabs { css }
import server/scenarios { TestClient, becomes_true, wait }
import ./answers
import ./helpers {
  book, id_of, invited, march, new_manager, new_performer, offer_job, read_by, shown_to, signed_in,
  stage_of,
}
import ./main { play }
import ./people
import ./proposals
import ./sample { busy_week }

with scenarios, test_tabs

test "a performer asks for the nearest date, the manager proposes it, and the performer accepts" {
  play(() => {
    agency = busy_week()
    (luna, sato) = (agency.luna.open_tab("/"), agency.sato.open_tab("/"))
    expect luna.texts(css(".proposal h3"))
      == ["Debut single vocals from Sato", "Members' Q&A from Mori"]
    expect luna.texts(css(".verdict b"))
      == ["Overloads Wed 3 – Fri 5 by 3 points.", "Fits, with 6 points to spare."]
    expect not luna.is_visible("Accept Debut single vocals")
    expect sato.texts(css(".proposal h3")) == ["Debut single vocals for Luna"]
    expect not agency.mori.open_tab("/").is_visible("Needs your attention")

    luna.click("Ask for Sun, Mar 7")
    expect becomes_true(10s, () => sato.is_visible("Luna declined, and asked for Sun, Mar 7."))
    sato.click("Propose for Sun, Mar 7")
    expect not sato.is_visible("Needs your attention")

    expect becomes_true(10s, () => luna.is_visible("Accept Debut single vocals"))
    luna.click("Accept Debut single vocals")
    expect luna.texts(css(".verdict b")) == ["Fits, with 1 point to spare."]
    luna.click("Decline Members' Q&A")
    luna.type("Note for the managers (optional)", "Saving my voice")
    luna.click("Decline job")
    expect luna.has_text(css("main"), "Nothing is waiting.")
    expect agency.mori.open_tab("/").texts(css(".reply > *"))
      == ["Luna declined.", "Saving my voice"]
  })
}

test "a performer is told for a week of what managers have changed or canceled" {
  play(() => {
    (mori, luna, kai) = (new_manager("Mori"), new_performer("Luna", 10), new_performer("Kai", 10))
    (moved, canceled) =
      (book(mori, luna, 20, 2, title: "Q&A"), book(mori, luna, 21, 2, title: "Collab"))
    mori.send(Server.proposals.move(shown_to(mori, moved), march(22)))
    wait(48h)
    mori.send(Server.proposals.cancel(shown_to(mori, canceled), ""))
    tab = luna.open_tab("/")
    expect tab.texts(css(".news a, .news p")) == [
      "Collab",
      "Mori canceled it",
      "Q&A",
      "Mori proposed it again for Mon, Mar 22, at 2 points",
    ]
    expect kai.send(Server.inbox.news()).is_empty()
    tab.close()
    wait(24h * 6)
    expect luna.send(Server.inbox.news()).map(item => item.title) == ["Collab"]
  })
}

test "a proposal whose day passes leaves the performer's list, and is on its manager's for a week" {
  play(() => {
    (mori, luna) = (new_manager("Mori"), new_performer("Luna", 10))
    _ = offer_job(mori, luna, 1, 2)
    wait(24h * 7)
    expect luna.send(Server.inbox.waiting()).is_empty()
    tab = mori.open_tab("/")
    expect tab.is_visible("The day passed with no answer.")
    tab.close()
    wait(24h)
    expect mori.send(Server.inbox.follow_ups()).is_empty()
  })
}

// ## People who have left

// Each heading and message under "Needs your attention".
fn attention(manager: TestClient) -> List<Text> {
  tab = manager.open_tab("/board")
  shown = tab.texts(css("#follow-ups h3, #follow-ups .reply > *, #follow-ups .verdict b"))
  tab.close()
  shown
}

test "a performer's jobs need their managers' attention for as long as the performer has left" {
  play(() => {
    (admin, mori, sato) = (signed_in("admin"), new_manager("Mori"), new_manager("Sato"))
    kai = new_performer("Kai", 10)
    (kai_id, accepted) = (id_of(kai), book(mori, kai, 8, 4, title: "Collab"))
    _ = offer_job(sato, kai, 5, 4, title: "Q&A")
    office = sato.open_tab("/board")
    admin.send(Server.people.set_disabled(kai_id, true))
    expect attention(mori) == ["Collab for Kai", "Kai has left."]
    expect attention(sato) == ["Q&A for Kai", "Kai has left."]
    expect attention(admin) == []

    expect becomes_true(10s, () => office.texts(css("#follow-ups .row > *")) == ["Cancel job"])
    office.click("Cancel Q&A")
    office.click("Cancel it")
    expect not office.is_visible("Needs your attention")

    admin.send(Server.people.set_disabled(kai_id, false))
    expect attention(mori) == [] and stage_of(mori, accepted) == :accepted
    admin.send(Server.people.set_role(kai_id, :manager))
    expect attention(mori) == ["Collab for Kai", "Kai has left."]
    expect mori.send(Server.jobs.history(accepted)).size == 2
  })
}

test "a leaver's job is listed on its own day, with no way to cancel it, and not once it's done" {
  play(() => {
    (mori, kai) = (new_manager("Mori"), new_performer("Kai", 10))
    _ = book(mori, kai, 1, 4)
    signed_in("admin").send(Server.people.set_disabled(id_of(kai), true))
    expect attention(mori)
      == ["Chat for Kai", "Kai has left.", "Its day has begun, so it can't be canceled."]
    tab = mori.open_tab("/board")
    expect tab.count(css("#follow-ups .row > *")) == 0
    tab.close()
    wait(24h)
    expect attention(mori) == []
  })
}

test "every admin gets the list of a manager who has left, among their own jobs" {
  play(() => {
    (admin, (ann, _)) = (signed_in("admin"), invited("Ann", :admin))
    (mori, sato) = (new_manager("Mori"), new_manager("Sato"))
    (luna, kai) = (new_performer("Luna", 10), new_performer("Kai", 10))
    fifth = book(sato, luna, 5, 2, title: "Fifth")
    _ = (book(sato, luna, 9, 2, title: "Ninth"), book(sato, kai, 3, 2, title: "Third"))
    _ = offer_job(ann, luna, 4, 11, title: "Fourth")
    (sato_id, kai_id) = (id_of(sato), id_of(kai))
    (leaving, returning) = each(
      (Server.people.set_disabled(sato_id, true), Server.people.set_disabled(sato_id, false)),
      (Server.people.set_role(sato_id, :performer), Server.people.set_role(sato_id, :manager)),
    )
    admin.send(leaving)
    admin.send(Server.people.set_disabled(kai_id, true))
    luna.send(Server.answers.withdraw(read_by(luna, fifth), none, ""))

    third: List<Text> = ["Third for Kai, from Sato, who has left", "Kai has left."]
    fourth: List<Text> = ["Fourth for Luna", "Overloads Tue 2 – Thu 4 by 1 point."]
    withdrawn: List<Text> = ["Fifth for Luna, from Sato, who has left", "Luna withdrew."]
    expect attention(admin) == third + withdrawn
    expect attention(ann) == third + fourth + withdrawn
    expect attention(mori) == []

    admin.send(returning)
    expect attention(admin) == [] and attention(ann) == fourth
    expect attention(signed_in("Sato"))
      == ["Third for Kai", "Kai has left.", "Fifth for Luna", "Luna withdrew."]
  })
}
