import test_tabs { BrowserTab, css }
import server/scenarios { becomes_true, wait }
import ./answers
import ./helpers {
  accept_job, book, chat, id_of, march, new_manager, new_performer, offer_job, read_by, rename,
  rewrite, signed_in, stage_of,
}
import ./main { play }
import ./people
import ./proposals

with scenarios, test_tabs

fn buttons(tab: BrowserTab) -> List<Text> { tab.texts(css("article button, article .button")) }

test "each person is offered just what they may do, as a job goes from proposed to done" {
  play(() => {
    (mori, sato, luna) = (new_manager("Mori"), new_manager("Sato"), new_performer("Luna", 10))
    address: Text = "/jobs/{offer_job(mori, luna, 1, 3)}"
    (office, other, tab) = (mori.open_tab(address), sato.open_tab(address), luna.open_tab(address))
    expect buttons(office) == ["Change", "Cancel job"] and buttons(other) == []
    expect buttons(tab) == ["Accept", "Decline"]
    expect tab.texts(css(".facts > *"))
      == ["Chat stream", "Mon, Mar 1, 2027", "3 hours", "3 points"]
    tab.click("Accept Chat")
    expect buttons(tab) == ["Withdraw"]

    for open in [office, other, tab] { open.close() }
    wait(24h)
    later = each(mori, luna).open_tab(address)
    expect later.is_visible("Done") and buttons(later) == []
  })
}

test "from the start of its day, an accepted job's screen offers only its performer's Withdraw" {
  play(() => {
    (mori, luna) = (new_manager("Mori"), new_performer("Luna", 10))
    address: Text = "/jobs/{book(mori, luna, 2, 3)}"
    notice = "This job's day has begun, so it can't be changed or canceled. If it's off, Luna has to withdraw before midnight."
    wait(14h + 58m)
    evening = mori.open_tab(address)
    expect buttons(evening) == ["Change", "Cancel job"] and not evening.is_visible(notice)
    evening.close()

    wait(2m)
    for boss in [mori, signed_in("admin")] {
      office = boss.open_tab(address)
      expect buttons(office) == [] and office.is_visible(notice)
      expect office.texts(css(".badge")) == ["Accepted"]
    }

    expect buttons(luna.open_tab(address)) == ["Withdraw"]
  })
}

test "a leaver's job says so, and offers no change and asks for no withdrawal until they're back" {
  play(() => {
    (admin, mori, kai) = (signed_in("admin"), new_manager("Mori"), new_performer("Kai", 10))
    (today, accepted) = (book(mori, kai, 1, 2), book(mori, kai, 4, 2))
    (too_large, declined) = (offer_job(mori, kai, 5, 9), offer_job(mori, kai, 9, 2))
    kai.send(Server.answers.decline(read_by(kai, declined), march(12), ""))
    kai_id = id_of(kai)
    (leaving, returning) = each(
      (Server.people.set_disabled(kai_id, true), Server.people.set_disabled(kai_id, false)),
      (Server.people.set_role(kai_id, :manager), Server.people.set_role(kai_id, :performer)),
    )
    admin.send(leaving)

    tab = mori.open_tab("/jobs/{today}")
    expect tab.is_visible("Kai has left. This job's day has begun, so it can't be canceled.")
    expect buttons(tab) == [] and not tab.has_text(css("main"), "withdraw")
    tab.visit("/jobs/{accepted}/edit")
    expect tab.has_text(css("main"), "You can't change this job.")
    for id in [too_large, declined, accepted] {
      tab.visit("/jobs/{id}")
      expect tab.is_visible("Kai has left.") and buttons(tab) == ["Cancel job"]
    }

    admin.send(returning)
    expect becomes_true(10s, () => buttons(tab) == ["Change", "Cancel job"])
    expect not tab.has_text(css("main"), "has left")
  })
}

test "a performer withdraws and asks for a date, and the manager proposes that" {
  play(() => {
    (mori, luna) = (new_manager("Mori"), new_performer("Luna", 10))
    address: Text = "/jobs/{book(mori, luna, 4, 3)}"
    tab = luna.open_tab(address)
    tab.click("Withdraw")
    tab.type("Ask for another date (optional)", "2027-03-09")
    tab.type("Note for the managers (optional)", "I'm hoarse")
    tab.click("Withdraw from job")

    office = mori.open_tab(address)
    expect office.is_visible("Luna has asked for Tue, Mar 9 instead.")
    office.click("Propose for Tue, Mar 9")
    expect office.texts(css(".history p, .history q")) == [
      "Mori proposed it for Thu, Mar 4, at 3 points",
      "Luna accepted it",
      "Luna withdrew from it",
      "I'm hoarse",
      "Mori proposed it again for Tue, Mar 9, at 3 points",
    ]
    expect becomes_true(10s, () => buttons(tab) == ["Accept", "Decline"])
  })
}

test "a manager changes an accepted job, which doesn't count against itself, and then cancels it" {
  play(() => {
    (mori, luna) = (new_manager("Mori"), new_performer("Luna", 10))
    id = book(mori, luna, 4, 8)
    tab = mori.open_tab("/jobs/{id}")
    tab.click("Change Chat")
    expect tab.has_text(css("main"), "Luna has accepted this job.")
    tab.type("Hours", "9")
    expect tab.is_visible("Fits, with 1 point to spare.")
    tab.click("Propose again")
    expect tab.texts(css(".badge")) == ["Proposed"] and tab.is_visible("9 points")
    tab.click("Cancel Chat")
    tab.click("Cancel it")
    expect stage_of(luna, id) == :canceled and buttons(tab) == []
  })
}

test "a manager's press is stopped once by a change that was undone while they looked away" {
  play(() => {
    (admin, mori, luna) = (signed_in("admin"), new_manager("Mori"), new_performer("Luna", 14))
    id = offer_job(mori, luna, 5, 2)
    tab = mori.open_tab("/jobs/{id}")
    tab.hide()
    wait(2m)
    for points in [8, 2] { rewrite(admin, id, chat(5, points)) }
    tab.show()
    wait(3s)
    tab.click("Cancel Chat")
    tab.click("Cancel it")
    expect stage_of(mori, id) == :waiting and tab.has_text(css("dialog"), "has changed since")
    tab.click("Cancel it")
    expect stage_of(mori, id) == :canceled
  })
}

test "a job's screen gives its facts, and says how many of its points are extra" {
  play(() => {
    (mori, luna) = (new_manager("Mori"), new_performer("Luna", 14))
    terms = job.Terms { ..chat(5, 2), kind: :karaoke, extra: 3 }
    id = mori.send(Server.proposals.propose(id_of(luna), terms))
    tab = each(mori, luna).open_tab("/jobs/{id}")
    expect tab.texts(css(".facts > *"))
      == ["Singing stream", "Fri, Mar 5, 2027", "2 hours", "11 points"]
    expect tab.has_text(css("article"), "The score includes 3 points for extra effort.")
  })
}

test "a brief goes from the manager's form to the performer, and so does a change to it alone" {
  play(() => {
    (mori, luna) = (new_manager("Mori"), new_performer("Luna", 10))
    (first, second) = ("Read the fan mail.", "Read the fan mail <b>in a growl</b> & scream.")
    office = mori.open_tab("/propose?performer={id_of(luna)}&date=2027-03-04")
    office.type("Title", "Mailbag")
    office.type("Brief (optional)", first)
    office.click("Send proposal")
    expect office.texts(css(".brief")) == [first]

    tab = luna.open_tab("/")
    expect tab.texts(css(".proposal .brief")) == [first]
    tab.click("Accept Mailbag")
    expect becomes_true(10s, () => office.texts(css(".badge")) == ["Accepted"])

    office.click("Change Mailbag")
    expect office.value("Brief (optional)") == first
    office.type("Brief (optional)", second)
    office.click("Propose again")
    expect becomes_true(10s, () => tab.texts(css(".proposal .brief")) == [second])
    tab.click(css(".proposal h3 a"))
    expect tab.texts(css(".brief")) == [second] and buttons(tab) == ["Accept", "Decline"]
  })
}

test "a slow Accept that's overtaken by another is refused, and says why" {
  play(() => {
    (mori, luna) = (new_manager("Mori"), new_performer("Luna", 10))
    (slow, quick) = (offer_job(mori, luna, 4, 6), offer_job(mori, luna, 5, 6))
    tab = luna.open_tab("/jobs/{slow}")
    tab.set_network(:late_request(2s))
    tab.click("Accept Chat")
    accept_job(luna, quick)
    expect becomes_true(10s, () => tab.has_text(css("body"), "That would make 12 points"))
    expect becomes_true(10s, () => buttons(tab) == ["Ask for Tue, Mar 2", "Decline"])
  })
}

test "a job is accepted once, whatever the network does" {
  play(() => {
    (mori, luna) = (new_manager("Mori"), new_performer("Luna", 10))
    tab = luna.open_tab("/jobs/{offer_job(mori, luna, 4, 6)}")
    tab.set_network(each(:lost_request(1), :lost_reply(1), :repeat(5s)))
    tab.click("Accept Chat")
    wait(45s)
    expect tab.count(css(".history li")) == 2 and buttons(tab) == ["Withdraw"]
    expect not tab.has_text(css("body"), "already accepted")
  })
}

test "a date that has passed can't be asked for, and is no longer offered once it does" {
  play(() => {
    (mori, luna) = (new_manager("Mori"), new_performer("Luna", 10))
    id = offer_job(mori, luna, 9, 3)
    wait(24h)
    expect luna.send(Server.answers.decline(read_by(luna, id), march(1), "")) fails e
      and e.message == "That day has passed."
    luna.send(Server.answers.decline(read_by(luna, id), march(2), ""))
    wait(24h)
    expect buttons(mori.open_tab("/jobs/{id}")) == ["Change", "Cancel job"]
  })
}

test "the longest name stays within a job's screen, on a desktop and on a phone" {
  play(() => {
    (mori, luna) = (new_manager("Mori"), new_performer("Luna", 10))
    id = book(mori, luna, 1, 3)
    rename(luna, "W".repeat(100))
    tab = each(mori, luna).open_tab("/jobs/{id}")
    tab.resize(each(1280, 390), 800)
    expect not tab.overflows_horizontally(css("html, article"))
  })
}
