import test_tabs { css }
import server/scenarios { TestClient, wait }
import ./agency
import ./helpers {
  add_own, book, days_of, invited, march, new_manager, new_performer, offer_job, signed_in,
}
import ./main { play }
import ./sample { busy_week }

with scenarios

test "days off are from today to a year ahead, and in order" {
  play(() => {
    (luna, _) = invited("luna")
    wait(24h)
    a_year_on = march(2).plus_days(365) else never
    too_far = march(2).plus_days(366) else never
    luna.send(Server.days_off.mark(march(2), a_year_on, ""))
    expect luna.send(Server.days_off.mark(march(1), march(3), "")) fails e
      and e.message == "That day has passed."
    expect luna.send(Server.days_off.mark(march(3), too_far, "")) fails e
      and e.message == "Choose a day within a year from now."
    expect luna.send(Server.days_off.mark(march(4), march(3), "")) fails e
      and e.message == "The last day can't be before the first."
  })
}

test "a manager or an admin can't mark or clear a day off" {
  play(() => {
    for boss in [invited("mori", :manager).0, signed_in("admin")] {
      expect boss.send(Server.days_off.mark(march(3), march(3), "")) fails e
        and e.kind is :forbidden
      expect boss.send(Server.days_off.clear(march(3))) fails e and e.kind is :forbidden
    }
  })
}

test "a day passes at the agency's midnight" {
  play(() => {
    (admin, (luna, _)) = (signed_in("admin"), invited("luna"))
    expect admin.send(Server.agency.set_time_zone("Moon/Base")) fails e and e.kind is :invalid
    admin.send(Server.agency.set_time_zone("Asia/Tokyo"))
    wait(5h)  // It's 23:00 in Tokyo.
    luna.send(Server.days_off.mark(march(1), march(1), ""))
    wait(1h)
    expect luna.send(Server.days_off.clear(march(1))) fails e
      and e.message == "That day has passed."
  })
}

test "marking several days keeps their notes, and marking one alone replaces its note" {
  play(() => {
    luna = new_performer("Luna", 10)
    luna.send(Server.days_off.mark(march(6), march(6), "Throat clinic"))
    luna.send(Server.days_off.mark(march(7), march(7), each("", " ")))
    luna.send(Server.days_off.mark(march(5), march(8), "Trip"))
    expect notes_of(luna)[4..8] == ["Trip", "Throat clinic", "Trip", "Trip"]
    luna.send(Server.days_off.mark(march(6), march(6), "Moved"))
    luna.send(Server.days_off.mark(march(7), march(7), ""))
    expect notes_of(luna)[4..8] == ["Trip", "Moved", "Trip", "Trip"]
  })
}

// From March 1 on.
fn notes_of(performer: TestClient) -> List<Text> { days_of(performer).map(day => day.note) }

// ## Own work

// The days in March that are off, and those that have own work, once for each entry.
fn off_and_own(performer: TestClient) -> (List<Int>, List<Int>) {
  days = days_of(performer)
  (
    days.filter(day => day.is_off).map(day => day.date.day),
    days.flat_map(day => day.entries.map(_ => day.date.day)),
  )
}

test "own work after today keeps days from being marked, unless it's removed with them" {
  play(() => {
    (luna, kai) = (new_performer("Luna", 14), new_performer("Kai", 10))
    for day in [9, 5, 4, 4, 1] { _ = add_own(luna, day, 2) }
    _ = add_own(kai, 4, 2)
    expect luna.send(Server.days_off.mark(march(1), march(7), "")) fails e
      and e.message == "You have own work on March 4. Move it, or tick the box to remove it."
    expect off_and_own(luna) == ([], [1, 4, 4, 5, 9])
    luna.send(Server.days_off.mark(march(1), march(1), "", removes_own_work: each(false, true)))
    luna.send(Server.days_off.mark(march(1), march(7), "", removes_own_work: true))
    expect off_and_own(luna) == ([1, 2, 3, 4, 5, 6, 7], [1, 9])
    expect off_and_own(kai) == ([], [4])
  })
}

test "an accepted job keeps days from being marked, and then no own work is removed" {
  play(() => {
    luna = new_performer("Luna", 14)
    for day in [1, 4, 5, 9] { _ = add_own(luna, day, 2) }
    _ = book(new_manager("Mori"), luna, 6, 2)
    expect luna.send(Server.days_off.mark(march(1), march(7), "", removes_own_work: true)) fails e
      and e.message.starts_with("You've accepted a job on March 6.")
    expect off_and_own(luna) == ([], [1, 4, 5, 9])
  })
}

// ## Through the page

test "a performer marks a break, is told of a job in the way, and clears a day" with test_tabs {
  play(() => {
    tab = busy_week().luna.open_tab("/")
    expect not tab.is_visible("Take Mon, Mar 8 off")
    tab.click("Take Sun, Mar 7 off")
    tab.type("Last day (if it's more than one)", "2027-03-11")
    tab.type("Note to yourself (optional)", "Trip")
    tab.click("Mark as off")
    expect tab.has_text(css("dialog"), "You've accepted a job on March 8.")
    tab.type("First day", "2027-03-09")
    tab.click("Mark as off")
    tab.click("Clear the day off on Wed, Mar 10")
    tab.click("Take Sat, Mar 20 off")
    tab.click("Mark as off")
    expect tab.texts(css(".slot.off small")) == ["6", "9", "11", "20"]
    expect tab.texts(css(".day.off .day-note")) == ["Throat clinic", "Trip", "Trip"]
  })
}

test "an accepted job takes away a day's button, and own work and a proposal don't" with test_tabs {
  play(() => {
    (mori, luna) = (new_manager("Mori"), new_performer("Luna", 14))
    _ = (book(mori, luna, 4, 8), add_own(luna, 4, 3))
    _ = (offer_job(mori, luna, 10, 2), add_own(luna, 10, 3))
    tab = luna.open_tab("/")
    expect not tab.is_visible("Take Thu, Mar 4 off") and tab.is_visible("Take Wed, Mar 10 off")
  })
}

test "a performer is told of own work in the way, and ticks the box to remove it" with test_tabs {
  play(() => {
    luna = new_performer("Luna", 14)
    for day in [1, 4, 5, 9] { _ = add_own(luna, day, 2) }
    tab = luna.open_tab("/")
    tab.click("Take Mon, Mar 1 off")
    tab.type("Last day (if it's more than one)", "2027-03-07")
    tab.click("Mark as off")
    expect tab.has_text(css("dialog"), "You have own work on March 4.")
    tab.click("Remove my own work on these days")
    tab.click("Mark as off")
    expect tab.texts(css(".slot.off small")) == ["1", "2", "3", "4", "5", "6", "7"]
    expect tab.texts(css(".calendar li:has(.is-own) .date")) == ["Mon, Mar 1", "Tue, Mar 9"]
    tab.click("Take Tue, Mar 9 off")
    expect not tab.is_checked("Remove my own work on these days")
  })
}
