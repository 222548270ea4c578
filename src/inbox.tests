import test_tabs { css }
import server/scenarios { becomes_true, wait }
import ./helpers { book, new_manager, new_performer, offer_job, seen_by }
import ./main { march, play }
import ./proposals
import ./sample { busy_week }

with scenarios, test_tabs

test "a performer asks for the nearest date, the manager proposes it, and the performer accepts" {
  play(() => {
    agency = busy_week()
    (luna, sato) = (agency.luna.open_tab("/"), agency.sato.open_tab("/"))
    expect luna.texts(css(".proposal h3"))
      == ["Debut single vocals from Sato", "Members' Q&A from Mori"]
    expect luna.texts(css(".verdict b"))
      == ["Overloads Wed 3 – Fri 5 by 3 points.", "Fits, with 6 points to spare."]
    expect not luna.is_visible("Accept Debut single vocals")
    expect sato.texts(css(".proposal h3")) == ["Debut single vocals for Luna"]
    expect not agency.mori.open_tab("/").is_visible("Needs your attention")

    luna.click("Ask for Sun, Mar 7")
    expect becomes_true(10s, () => sato.is_visible("Luna declined, and asked for Sun, Mar 7."))
    sato.click("Propose for Sun, Mar 7")
    expect not sato.is_visible("Needs your attention")

    expect becomes_true(10s, () => luna.is_visible("Accept Debut single vocals"))
    luna.click("Accept Debut single vocals")
    expect luna.texts(css(".verdict b")) == ["Fits, with 1 point to spare."]
    luna.click("Decline Members' Q&A")
    luna.type("Note for the managers (optional)", "Saving my voice")
    luna.click("Decline job")
    expect luna.has_text(css("main"), "Nothing is waiting.")
    expect agency.mori.open_tab("/").texts(css(".reply > *"))
      == ["Luna declined.", "Saving my voice"]
  })
}

test "a performer is told for a week of what managers have changed or canceled" {
  play(() => {
    (mori, luna, kai) = (new_manager("Mori"), new_performer("Luna", 10), new_performer("Kai", 10))
    (moved, canceled) =
      (book(mori, luna, 20, 2, title: "Q&A"), book(mori, luna, 21, 2, title: "Collab"))
    mori.send(Server.proposals.move(seen_by(mori, moved), march(22)))
    wait(48h)
    mori.send(Server.proposals.cancel(seen_by(mori, canceled), ""))
    tab = luna.open_tab("/")
    expect tab.texts(css(".news a, .news p")) == [
      "Collab",
      "Mori canceled it",
      "Q&A",
      "Mori proposed it again for Mon, Mar 22, at 2 points",
    ]
    expect kai.send(Server.inbox.news()).is_empty()
    tab.close()
    wait(24h * 6)
    expect luna.send(Server.inbox.news()).map(item => item.title) == ["Collab"]
  })
}

test "a proposal whose day passes leaves the performer's list, and is on its manager's for a week" {
  play(() => {
    (mori, luna) = (new_manager("Mori"), new_performer("Luna", 10))
    _ = offer_job(mori, luna, 1, 2)
    wait(24h * 7)
    expect luna.send(Server.inbox.waiting()).is_empty()
    tab = mori.open_tab("/")
    expect tab.is_visible("The day passed with no answer.")
    tab.close()
    wait(24h)
    expect mori.send(Server.inbox.follow_ups()).is_empty()
  })
}
