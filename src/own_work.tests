import test_tabs { BrowserTab, css }
import server/scenarios { TestClient, becomes_true, wait }
import ./agency
import ./board
import ./days_off
import ./helpers {
  accept_job, add_own, ahead, book, change_own, days_of, id_of, invited, march, new_manager,
  new_performer, offer_job, own, seen_entry, set_limit, signed_in, stage_of, verdict_in,
}
import ./inbox
import ./lanes
import ./main { play }
import ./people

with scenarios

test "own work takes room from jobs at once, and gives it back when it's removed" {
  play(() => {
    (mori, luna) = (new_manager("Mori"), new_performer("Luna", 14))
    stream = luna.send(Server.own_work.add(own(march(3), 2, kind: :karaoke)))
    expect mori.send(Server.board.week(0)).lanes[0].days[..6].map(day => day.room)
      == [6, 6, 6, 6, 6, 14]
    expect mori.send(Server.fit.preview(id_of(luna), march(4), 10, none))?.nearest == march(6)

    id = offer_job(mori, luna, 4, 2, kind: :song, title: "Single")
    expect mori.send(Server.inbox.follow_ups()).map(item => item.card.offer.id) == [id]
    expect accept_job(luna, id) fails e
      and e.message
        == "That would make 18 points from March 2 to March 4, and your limit is 14. The nearest day with room is March 6."

    luna.send(Server.own_work.remove(seen_entry(luna, stream)))
    expect mori.send(Server.inbox.follow_ups()).is_empty()
    accept_job(luna, id)
  })
}

test "own work is planned only where it fits, and from two days back to 365 ahead" {
  play(() => {
    (mori, luna) = (new_manager("Mori"), new_performer("Luna", 14))
    _ = book(mori, luna, 10, 10)
    luna.send(Server.days_off.mark(march(13), march(13), ""))
    expect add_own(luna, 11, 8) fails e
      and e.message
        == "That would make 18 points from March 9 to March 11, and your limit is 14. The nearest day with room is March 14."
    _ = add_own(luna, 11, 4)
    expect add_own(luna, 13, 1) fails e
      and e.message.starts_with("March 13 is one of your days off.")
    expect luna.send(Server.own_work.add(own(ahead(-3), 1))) fails e
      and e.message == "Own work can only be recorded up to two days late."
    expect luna.send(Server.own_work.add(own(ahead(366), 1))) fails e
      and e.message == "Choose a day within a year from now."
    for days in [-2, 365] { _ = luna.send(Server.own_work.add(own(ahead(days), 1))) }
    expect days_of(luna)[9..13].map(day => day.load) == [10, 4, 0, 0]
  })
}

test "only a performer who has a limit can add own work" {
  play(() => {
    expect add_own(invited("Nia").0, each(1, 4), 1) fails e
      and e.message == "Choose your limit first."
    for boss in [new_manager("Mori"), signed_in("admin")] {
      expect add_own(boss, 4, 1) fails e and e.kind is :forbidden
    }
  })
}

test "work up to today is recorded even over the limit or on a day off, and tomorrow's isn't" {
  play(() => {
    (mori, luna) = (new_manager("Mori"), new_performer("Luna", 14))
    luna.send(Server.days_off.mark(march(1), march(1), "Rest"))
    id = book(mori, luna, 2, 10)
    for terms in [own(ahead(-1), 12), own(march(1), 1)] {
      _ = luna.send(Server.own_work.add(terms))
    }

    days = days_of(luna)
    expect days[0].is_off and days[0].note == "Rest" and stage_of(luna, id) == :accepted
    expect (days[1].rolling, days[2].room) == (23, 3)
    expect add_own(luna, 2, 1) fails e and e.kind is :invalid
    wait(24h)
    _ = add_own(luna, 2, 1)
  })
}

test "own work doesn't hold up a change of time zone" {
  play(() => {
    luna = new_performer("Luna", 14)
    for day in [1, 2] { _ = add_own(luna, day, 2) }
    wait(8h)  // It's March 2 in Tokyo.
    signed_in("admin").send(Server.agency.set_time_zone("Asia/Tokyo"))
  })
}

// ## Changing

fn singing(day: Int, hours: Int, title: Str = "Karaoke") -> Terms {
  own(march(day), hours, kind: :karaoke, title: title)
}

test "a change is judged without the old entry, and one that adds nothing is always allowed" {
  play(() => {
    luna = new_performer("Luna", 14)
    id = luna.send(Server.own_work.add(singing(5, 3)))
    change_own(luna, id, singing(6, 3))
    set_limit(luna, 5)
    change_own(luna, id, singing(6, 3, title: "Ballads"))
    change_own(luna, id, singing(6, 2, title: "Ballads"))
    for terms in [singing(6, 3), singing(20, 2)] {
      expect change_own(luna, id, terms) fails e and e.message.starts_with("That would make")
    }

    expect seen_entry(luna, id).value.terms == singing(6, 2, title: "Ballads")
    expect days_of(luna)[4..6].map(day => day.own_points) == [0, 8]

    wait(24h * 7 + 14h)  // It's 23:00 on March 8.
    change_own(luna, id, singing(6, 3))
    expect change_own(luna, id, singing(5, 3)) fails e and e.kind is :invalid
    wait(1h)
    expect change_own(luna, id, each(singing(6, 2), singing(9, 1))) fails e and e.kind is :forbidden
    expect luna.send(Server.own_work.remove(seen_entry(luna, id))) fails e and e.kind is :forbidden
    expect seen_entry(luna, id).value.points == 12
  })
}

test "an entry that a change of time zone has put on a day off or over a year ahead can be cut" {
  play(() => {
    (admin, luna) = (signed_in("admin"), new_performer("Luna", 14))
    admin.send(Server.agency.set_time_zone("Asia/Tokyo"))
    wait(8h)  // It's March 2 in Tokyo.
    luna.send(Server.days_off.mark(march(2), march(2), ""))
    date = each(march(2), ahead(366))
    id = luna.send(Server.own_work.add(own(date, 3)))
    admin.send(Server.agency.set_time_zone("UTC"))
    expect luna.send(Server.own_work.preview(date, 2, id))?.leeway == :adds_nothing
    change_own(luna, id, own(date, 2))
    expect change_own(luna, id, own(date, 3)) fails e and e.kind is :invalid
    luna.send(Server.own_work.remove(seen_entry(luna, id)))
  })
}

test "nobody else can read, change or remove an entry, even knowing all about it" {
  play(() => {
    luna = new_performer("Luna", 14)
    id = add_own(luna, 3, 2)
    (seen, edited) = (seen_entry(luna, id), Edit.of(own(march(3), 2), own(march(3), 1)))
    for (other, status) in [
      (new_performer("Kai", 10), 404), (new_manager("Mori"), 403), (signed_in("admin"), 403),
    ] {
      expect other.post_call(Server.own_work.one(id)).status() == 404
      expect other.post_call(Server.own_work.preview(march(3), 2, id)).status() == status
      expect other.post_call(Server.own_work.change(id, edited)).status() == status
      expect other.post_call(Server.own_work.remove(seen)).status() == status
      expect other.post_call(Server.own_work.remove_with_later(seen)).status() == status
    }

    expect seen_entry(luna, id).value == seen.value
  })
}

test "an entry that was changed on another device isn't overwritten or removed unseen" {
  play(() => {
    luna = new_performer("Luna", 14)
    id = add_own(luna, 3, 2)
    (seen, edited) = (seen_entry(luna, id), Edit.of(own(march(3), 2), own(march(3), 1)))
    change_own(luna, id, own(march(4), 2))
    expect luna.send(Server.own_work.change(id, edited)) fails e and e.code == "changed_elsewhere"
    for removing in [Server.own_work.remove(seen), Server.own_work.remove_with_later(seen)] {
      expect luna.send(removing) fails e and e.code == "changed_elsewhere"
    }
  })
}

// ## Weekly

// Each entry from March 1 to March 2028, with its date.
fn entries_of(performer: TestClient) -> List<(Date, lanes.DayEntry)> {
  days = List.filled_by(14, i => 4 * i).flat_map(week => days_of(performer, week: week))
  days.flat_map(day => day.entries.map(entry => (day.date, copy entry)))
}

fn dates_of(performer: TestClient) -> List<Date> { entries_of(performer).map(entry => entry.0) }

test "a weekly entry is saved on the dates that fit, and the rest are named with their reasons" {
  play(() => {
    (mori, luna) = (new_manager("Mori"), new_performer("Luna", 14))
    luna.send(Server.days_off.mark(march(11), march(11), ""))
    _ = book(mori, luna, 19, 10)
    listed = luna.send(Server.own_work.preview_weekly(march(4), march(31), 8))
    expect listed.map(fit => (fit.date.day, fit.verdict))
      == [(4, :fits), (11, :day_off), (18, :overloads), (25, :fits)]
    expect luna.send(Server.own_work.add_weekly(own(march(11), 8), march(24))) fails e
      and e.message == "None of those dates fits, so nothing was saved."
    expect luna.send(Server.own_work.add_weekly(own(march(4), 8), march(31))) == listed
    expect dates_of(luna) == [march(4), march(25)]

    // The first date may be one that's skipped, and the last may be the chosen date itself.
    _ = luna.send(Server.own_work.add_weekly(own(march(11), 1), march(18)))
    expect dates_of(luna) == [march(4), march(18), march(25)]
  })
}

test "a series starts tomorrow or later, and ends within 365 days" {
  play(() => {
    luna = new_performer("Luna", 14)
    for (first, until, message) in [
      (0, 7, "Only work for tomorrow or later can repeat."),
      (-1, 7, "Only work for tomorrow or later can repeat."),
      (3, 2, "This can't be before the first date."),
      (3, 366, "Choose a day within a year from now."),
      (366, 366, "Choose a day within a year from now."),
    ] {
      expect luna.send(Server.own_work.add_weekly(own(ahead(first), 1), ahead(until))) fails e
        and e.message == message
      expect luna.send(Server.own_work.preview_weekly(ahead(first), ahead(until), 1)).is_empty()
    }

    expect dates_of(luna).is_empty()
    for other in [invited("Nia").0, new_manager("Mori")] {
      expect other.send(Server.own_work.add_weekly(own(march(4), 1), march(31))) fails _
    }
  })
}

test "one entry of a year's series is changed alone, and removed with the later ones" {
  play(() => {
    kai = new_performer("Kai", 10)
    _ = kai.send(Server.own_work.add_weekly(own(march(2), 2), ahead(365)))
    ids = entries_of(kai).map(entry => copy entry.1.id)
    expect dates_of(kai) == List.filled_by(53, week => ahead(1 + 7 * week))
    change_own(kai, ids[3], own(march(23), 3))
    expect entries_of(kai).map(entry => entry.1.points)
      == List.filled_by(53, week => if week == 3 { 3 } else { 2 })
    kai.send(Server.own_work.remove_with_later(seen_entry(kai, ids[2])))
    expect dates_of(kai) == [march(2), march(9)]
  })
}

test "later ones are those of the same series that now have a later date" {
  play(() => {
    kai = new_performer("Kai", 10)
    _ = kai.send(Server.own_work.add_weekly(own(march(2), 1), march(30)))
    ids = entries_of(kai).map(entry => copy entry.1.id)
    _ = kai.send(Server.own_work.add_weekly(own(march(20), 1), march(27)))
    alone = add_own(kai, 18, 1)
    for (at, day) in [(0, 17), (3, 16), (4, 15)] { change_own(kai, ids[at], own(march(day), 1)) }
    _ = add_own(kai, 19, 1)
    kai.send(Server.own_work.remove_with_later(seen_entry(kai, ids[2])))
    expect dates_of(kai).map(date => date.day) == [9, 15, 16, 18, 19, 20, 27]
    kai.send(Server.own_work.remove_with_later(seen_entry(kai, alone)))
    kai.send(Server.own_work.remove(seen_entry(kai, ids[1])))
    expect dates_of(kai).map(date => date.day) == [15, 16, 19, 20, 27]
  })
}

// ## Through the page

// Opens the form from the top of the schedule, and fills it in.
fn write_entry(tab: BrowserTab, title: Str, kind: Str, hours: Int, date: Str) {
  tab.click("Add own work")
  tab.type("Title", title)
  tab.click(kind)
  tab.type("Hours", "{hours}")
  tab.type("Date", date)
}

test "the form shows the verdict and the nearest date as it's filled in" with test_tabs {
  play(() => {
    (mori, luna) = (new_manager("Mori"), new_performer("Luna", 14))
    _ = book(mori, luna, 10, 10)
    luna.send(Server.days_off.mark(march(13), march(13), ""))
    tab = luna.open_tab("/")
    write_entry(tab, "Anime songs", "Singing stream", 2, "2027-03-11")
    expect tab.texts(css(".score b")) == ["8"]
    expect verdict_in(tab)
      == ["Overloads Tue 9 – Thu 11 by 4 points.", "The nearest date that fits is Sun, Mar 14."]
    tab.click("Save")
    expect tab.has_text(css("form"), "That would make 18 points")
    for date in ["2027-02-26", "2028-03-01"] {
      tab.type("Date", date)
      expect tab.is_visible("Choose a date from two days ago to a year ahead.")
    }

    tab.type("Date", "2027-03-13")
    expect verdict_in(tab)[0] == "Sat, Mar 13 is a day off."
    tab.click("Use Sun, Mar 14")
    expect verdict_in(tab) == ["Fits, with 6 points to spare."]
    tab.click("Save")
    expect tab.texts(css(".calendar li:nth-child(14) .is-own .job-title")) == ["Anime songs"]
  })
}

test "for work that may have been sung, the form only warns" with test_tabs {
  play(() => {
    (mori, luna) = (new_manager("Mori"), new_performer("Luna", 14))
    luna.send(Server.days_off.mark(march(1), march(1), "Rest"))
    _ = book(mori, luna, 2, 10)
    (tab, leeway) =
      (luna.open_tab("/"), "You can still save it, since it may have been sung already.")
    write_entry(tab, "Karaoke", "Singing stream", 3, "2027-02-28")
    expect verdict_in(tab) == ["Overloads Sun 28 – Tue 2 by 8 points.", leeway]
    expect tab.count(css(".verdict button")) == 0
    tab.click("Save")
    write_entry(tab, "Thank-yous", "Chat stream", 1, "2027-03-01")
    expect verdict_in(tab) == ["Mon, Mar 1 is a day off.", leeway]
    tab.click("Save")
    expect tab.texts(css(".day.off :is(.job-title, .day-note)")) == ["Thank-yous", "Rest"]
    expect tab.texts(css(".slot.over .bar b")) == ["23"]
  })
}

test "the form's verdict isn't left up for other hours while the server can't be reached"
    with test_tabs {
  play(() => {
    tab = new_performer("Luna", 14).open_tab("/own-work")
    expect verdict_in(tab) == ["Fits, with 12 points to spare."]
    tab.set_network(:offline)
    tab.type("Hours", "14")
    expect verdict_in(tab) == ["Checking whether it fits…"]
    tab.set_network(:ok)
    expect becomes_true(30s, () => verdict_in(tab) == ["Fits, and reaches the limit."])
  })
}

test "an entry is added once, whatever the network does" with test_tabs {
  play(() => {
    luna = new_performer("Luna", 14)
    tab = luna.open_tab("/")
    write_entry(tab, "Scales", "Chat stream", 3, "2027-03-04")
    tab.set_network(each(:lost_request(1), :lost_reply(1), :repeat(5s)))
    tab.click("Save")
    wait(45s)
    expect days_of(luna)[3].own_points == 3
  })
}

test "a stream keeps a job from fitting, until its performer removes it from their calendar"
    with test_tabs {
  play(() => {
    (mori, luna) = (new_manager("Mori"), new_performer("Luna", 14))
    (home, office) = (luna.open_tab("/"), mori.open_tab("/"))
    write_entry(home, "Anime songs", "Singing stream", 2, "2027-03-03")
    home.click("Save")
    expect becomes_true(
      10s,
      () => office.texts(css(".room"))[..6] == List.filled(5, Text("Room for 6")) + ["Room for 14"],
    )

    _ = offer_job(mori, luna, 4, 2, kind: :song, title: "Single")
    for tab in [home, office] {
      expect becomes_true(
        10s,
        () => verdict_in(tab)
          == ["Overloads Tue 2 – Thu 4 by 4 points.", "The nearest date that fits is Sat, Mar 6."],
      )
    }

    expect office.is_visible("Needs your attention") and not home.is_visible("Accept Single")
    home.click(css("a.is-own"))
    expect not home.is_visible("Remove this and later ones")
    home.click("Remove")
    home.click("Remove it")
    expect home.count(css(".day .is-own")) == 0
    expect becomes_true(10s, () => not office.is_visible("Needs your attention"))
    home.click("Accept Single")
    expect home.texts(css(".day .is-accepted .job-title")) == ["Single"]
  })
}

test "an entry is changed from the calendar, and can only be read once it's over two days past"
    with test_tabs {
  play(() => {
    luna = new_performer("Luna", 14)
    id = luna.send(Server.own_work.add(singing(5, 3)))
    tab = luna.open_tab("/")
    tab.click(css("a.is-own"))
    tab.type("Date", "2027-03-06")
    expect verdict_in(tab) == ["Fits, with 2 points to spare."]
    tab.click("Save")
    expect tab.texts(css(".calendar li:nth-child(6) .job-title")) == ["Karaoke"]

    set_limit(luna, 5)
    tab.visit("/own-work/{id}")
    tab.type("Title", "Ballads")
    tab.type("Hours", "2")
    expect verdict_in(tab) == [
      "Overloads Thu 4 – Sat 6 by 3 points.",
      "You can still save it, since it adds no points to that day.",
    ]
    tab.click("Save")
    tab.close()

    wait(24h * 8)
    later = luna.open_tab("/schedule?week=-1")
    later.click(css("a.is-own"))
    expect later.texts(css("main h1, main .row > *"))
      == ["Ballads", "Singing stream", "Sat, Mar 6, 2027", "2 hours", "8 points"]
    expect later.count(css("main button")) == 0
  })
}

fn listed_in(tab: BrowserTab) -> List<Text> { tab.texts(css(".fit-list li > *")) }

test "the form lists a series' dates, and then says which were skipped when it was saved"
    with test_tabs {
  play(() => {
    (mori, luna) = (new_manager("Mori"), new_performer("Luna", 14))
    luna.send(Server.days_off.mark(march(11), march(11), ""))
    _ = book(mori, luna, 19, 10)
    tab = luna.open_tab("/")
    write_entry(tab, "Anime songs", "Singing stream", 2, "2027-03-04")
    tab.type("Repeat weekly until (optional)", "2027-03-03")
    expect tab.has_text(css("aside"), "To repeat, start tomorrow or later")
    tab.click("Save")
    expect tab.texts(css(".field-error")) == ["This can't be before the first date."]

    tab.type("Repeat weekly until (optional)", "2027-03-31")
    skipped: List<Text> = [
      "Thu, Mar 11, 2027",
      "It's a day off.",
      "Thu, Mar 18, 2027",
      "Overloads Wed 17 – Fri 19 by 4 points.",
    ]
    fits = "Fits, with 6 points to spare."
    expect tab.is_visible("2 of 4 dates will be saved.")
    expect listed_in(tab) == ["Thu, Mar 4, 2027", fits] + skipped + ["Thu, Mar 25, 2027", fits]
    tab.click("Save")
    expect tab.is_visible("2 of 4 dates saved") and listed_in(tab) == skipped
    tab.click("Back to your schedule")
    expect tab.texts(css(".calendar li:has(.is-own) .date")) == ["Thu, Mar 4", "Thu, Mar 25"]
  })
}

test "a date that stops fitting while a series is on its way is skipped" with test_tabs {
  play(() => {
    luna = new_performer("Luna", 14)
    tab = luna.open_tab("/")
    write_entry(tab, "Scales", "Chat stream", 2, "2027-03-04")
    tab.type("Repeat weekly until (optional)", "2027-03-11")
    expect tab.is_visible("2 of 2 dates will be saved.")
    tab.set_network(:late_request(2s))
    tab.click("Save")
    luna.send(Server.days_off.mark(march(4), march(4), ""))
    expect becomes_true(10s, () => tab.is_visible("1 of 2 dates saved"))
    expect listed_in(tab) == ["Thu, Mar 4, 2027", "It's a day off."]
      and dates_of(luna) == [march(11)]
  })
}

test "a series is added, and ended from one of its entries" with test_tabs {
  play(() => {
    kai = new_performer("Kai", 10)
    tab = kai.open_tab("/")
    write_entry(tab, "Scales", "Chat stream", 2, "2027-03-02")
    tab.type("Repeat weekly until (optional)", "2028-02-29")
    expect tab.count(css(".fit-list li")) == 53
    tab.click("Save")
    tab.click(css(".calendar li:nth-child(16) a"))
    tab.click("Remove this and later ones")
    tab.click("Remove them")
    expect tab.count(css(".day .is-own")) == 2 and dates_of(kai) == [march(2), march(9)]
  })
}

test "someone who can't add own work is told why, in place of the form" with test_tabs {
  play(() => {
    newcomer = invited("Nia").0.open_tab("/")
    expect not newcomer.is_visible("Add own work")
    newcomer.visit("/own-work")
    expect newcomer.texts(css("h1")) == ["Choose your limit first."]
    expect new_manager("Mori").open_tab("/own-work").has_text(css("h1"), "Only performers")
  })
}

test "a performer who becomes a manager can read their entries, but not change them"
    with test_tabs {
  play(() => {
    luna = new_performer("Luna", 14)
    id = add_own(luna, 3, 2)
    signed_in("admin").send(Server.people.set_role(id_of(luna), :manager))
    manager = signed_in("Luna")
    expect manager.open_tab("/own-work/{id}")
      .is_visible("This own work can no longer be changed or removed.")
    expect change_own(manager, id, own(march(3), 1)) fails e and e.kind is :forbidden
    expect manager.send(Server.own_work.remove(seen_entry(manager, id))) fails e
      and e.kind is :forbidden
  })
}
