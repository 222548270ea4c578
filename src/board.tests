import test_tabs { BrowserTab, css }
import server/scenarios { TestClient, becomes_true, wait }
import ./days_off
import ./helpers {
  add_own, ahead, book, day_of, days_seen_by, id_of, invited, march, new_manager, new_performer,
  offer_job, own, set_limit, signed_in,
}
import ./main { play }
import ./own_work
import ./people
import ./sample { busy_week }

with scenarios

test "a week's figures count work from just outside it" {
  play(() => {
    (mori, luna) = (new_manager("mori"), new_performer("luna", 10))
    for (day, points) in [(7, 6), (10, 3), (15, 8)] { _ = book(mori, luna, day, points) }
    _ = offer_job(mori, luna, 11, 5)
    days = mori.send(Server.board.week(1)).lanes[0].days
    expect days[0].date == march(8)
    expect days.map(day => day.load) == [0, 0, 3, 0, 0, 0, 0]
    expect days.map(day => day.rolling) == [6, 6, 3, 3, 3, 0, 0]
    expect days.map(day => day.room) == [4, 4, 7, 7, 7, 2, 2]
  })
}

test "the board has the performers who are here, by name, and only managers see it" {
  play(() => {
    (mori, luna, kai) = (new_manager("mori"), new_performer("Luna", 10), new_performer("kai", 10))
    (gone, promoted, _) = (new_performer("gone", 10), new_performer("boss", 10), invited("nia"))
    admin = signed_in("admin")
    admin.send(Server.people.set_disabled(id_of(gone), true))
    admin.send(Server.people.set_role(id_of(promoted), :manager))
    shown = mori.send(Server.board.week(0))
    expect shown.lanes.map(lane => lane.name) == ["kai", "Luna"] and shown.newcomers == ["nia"]
    expect mori.send(Server.board.performers()).map(one => one.name) == ["kai", "Luna"]
    expect luna.send(Server.board.week(0)) fails e and e.kind is :forbidden
    expect luna.send(Server.board.performers()) fails e and e.kind is :forbidden
    expect days_seen_by(kai, luna) fails e and e.kind is :not_found
  })
}

test "a manager sees that a day is off, and only the performer sees why" {
  play(() => {
    (mori, luna) = (new_manager("mori"), new_performer("luna", 10))
    luna.send(Server.days_off.mark(march(3), march(3), "Throat clinic"))
    luna.send(Server.days_off.mark(march(2), march(4), ""))
    expect days_seen_by(luna, luna)[..5].map(day => day.is_off) == [false, true, true, true, false]
    expect days_seen_by(luna, luna)[2].note == "Throat clinic"
    for boss in [mori, signed_in("admin")] {
      day = copy days_seen_by(boss, luna)[2]
      expect day.is_off and day.note == ""
    }
  })
}

// ## Through the page

test "the board shows each day's jobs and room" with test_tabs {
  play(() => {
    tab = busy_week().mori.open_tab("/")
    expect tab.is_visible("Mar 1 – Mar 7, 2027")
    expect tab.texts(css(".performer small")) == ["Limit 10", "Limit 14"]
    expect tab.texts(css("tbody tr:first-child .room")) == [
      "Room for 4", "Room for 4", "Room for 4", "Room for 4", "Room for 7", "Room for 7",
      "Room for 7",
    ]
    expect tab.texts(css("tbody tr:last-child .room")) == [
      "Room for 4", "Room for 2", "Room for 2", "Room for 2", "Room for 2", "Day off", "Room for 8",
    ]
    expect tab.texts(css("tbody tr:last-child .job-meta b")) == ["2", "8", "4", "5", "2"]
    expect tab.texts(css("tbody tr:last-child .job-meta span"))
      == ["Mori", "Mori", "Sato", "Won't fit", "Proposed"]
    expect tab.texts(css("tbody tr:last-child .job-from")) == ["from Sato", "from Mori"]
    expect tab.texts(css("tbody td:nth-child(6) .job-title"))
      == ["Drama CD pickups", "Debut single vocals"]
    tuesday = css("tbody tr:last-child td:nth-child(3) .meter > span")
    expect tab.attribute(tuesday, "style") == "width: 85%;"  // 12 of 14
    expect not tab.has_text(css("body"), "Throat clinic")

    tab.click("Later")
    expect tab.is_visible("Mar 8 – Mar 14, 2027")
    expect tab.texts(css(".job-title")) == ["Spring voice pack"]
  })
}

test "the board says that the week goes on whenever Sunday is off the screen" with test_tabs {
  play(() => {
    (tab, width) = (busy_week().mori.open_tab("/board"), each(390, 900, 1040, 1056, 1072, 1280))
    tab.resize(width, 800)
    (board, sunday) =
      (tab.bounding_box(css(".board")), tab.bounding_box(css("thead th:last-child")))
    expect tab.is_visible("The week goes on to Sun 7. Scroll sideways")
      == (sunday.x + sunday.width > board.x + board.width)
  })
}

test "an open board follows a lower limit, and offers nothing on days that have passed"
    with test_tabs {
  play(() => {
    agency = busy_week()
    wait(24h)
    tab = agency.mori.open_tab("/board")
    expect tab.count(css("tbody td:nth-child(2) .day-foot > *")) == 0
    set_limit(agency.luna, 10)
    expect becomes_true(
      15s,
      () => tab.texts(css("tbody tr:last-child .room"))
        == ["Over by 2", "Over by 2", "Over by 2", "Over by 2", "Day off", "Room for 4"],
    )
  })
}

test "the board and the calendars offer nothing on days more than 365 ahead" with test_tabs {
  play(() => {
    (mori, luna) = (new_manager("Mori"), new_performer("Luna", 10))
    for (tab, button) in [
      (mori.open_tab("/board?week=52"), "Propose to Luna on Tue, Feb 29"),
      (mori.open_tab("/performers/{id_of(luna)}?week=52"), "Propose to Luna on Tue, Feb 29"),
      (luna.open_tab("/schedule?week=52"), "Take Tue, Feb 29 off"),
    ] {
      // These are February 28 and 29, 2028.
      expect tab.texts(css(".room")) == ["Room for 10", "Room for 10"]
      expect tab.count(css(".day-foot :is(a, button)")) == 2 and tab.is_visible(button)
    }
  })
}

test "a day shows its room and its button exactly when the forms would take it" (hours_later: u8)
    with test_tabs {
  set_time_limit(2m)
  play(() => {
    (mori, luna) = (new_manager("Mori"), new_performer("Luna", 10))
    wait(1h * hours_later)
    for week in [0, 52] {
      tab = mori.open_tab("/board?week={week}")
      for i, date in mori.send(Server.board.week(week)).dates {
        is_taken = luna.post_call(Server.days_off.clear(date)).status() == 200
        expect (offer_job(mori, luna, day_of(date), 1) catch _ { "" }).is_empty() != is_taken
        foot = css("tbody td:nth-child({i + 2}) .day-foot > *")
        expect tab.count(foot) == if is_taken { 2 } else { 0 }
      }

      tab.close()
    }
  })
}

const search_box = "Find a performer"
const nine: List<Text> = ["Ann", "Ben", "Cy", "Dee", "Eve", "Flo", "Gus", "Hal", "Ivy"]

fn names_on(tab: BrowserTab) -> List<Text> { tab.texts(css(".performer b")) }

test "a search stays in sight when the board has become too small to offer one" with test_tabs {
  play(() => {
    (mori, performers) = (new_manager("Mori"), nine.map(name => new_performer(name, 10)))
    tab = mori.open_tab("/board")
    tab.type(search_box, "Ben")
    signed_in("admin").send(Server.people.set_disabled(id_of(performers[8]), true))
    wait(3s)
    expect tab.is_visible(search_box) and tab.value(search_box) == "Ben"
    expect names_on(tab) == ["Ben"]
    tab.type(search_box, "")
    wait(1s)
    expect names_on(tab) == nine[..8]

    // It doesn't go from under his fingers, but a board of eight doesn't begin with one.
    expect tab.is_focused(search_box)
    tab.reload()
    expect not tab.is_visible(search_box) and names_on(tab) == nine[..8]
  })
}

table Searched | typed: Str {
  nothing      | ""
  one          | "Ben"
  several      | "e"
  spaced       | " Ben "
  nobody       | "Zed"
}

type BoardStep = search(Searched) | come_or_go(pick: u8) | later | reload | leave_and_go_back

test "the board hides a performer only by a search that's in sight" (steps: [BoardStep; 8])
    with test_tabs {
  set_time_limit(2m)
  play(() => {
    (admin, ids) = (signed_in("admin"), nine.map(name => id_of(new_performer(name, 10))))
    tab = admin.open_tab("/board")
    var is_here = [true; 9]
    for step in steps {
      match step {
        :search(searched) => if tab.is_visible(search_box) { tab.type(search_box, searched.typed) }
        :come_or_go(pick) => {
          admin.send(Server.people.set_disabled(ids[pick % 3], is_here[pick % 3]))
          is_here[pick % 3] = not is_here[pick % 3]
        }
        :later => tab.click("Later")
        :reload => tab.reload()
        :leave_and_go_back => {
          tab.click("Jobs")
          tab.back()
        }
      }

      wait(3s)
      typed: Text = if tab.is_visible(search_box) { tab.value(search_box) } else { "" }
      var expected = List<Text>()
      for i, name in nine {
        if is_here[i] and name.lower_ascii().contains(typed.trim().lower_ascii()) {
          expected.push(name)
        }
      }

      expect names_on(tab) == expected
    }
  })
}

test "an empty board says what it's waiting for" with test_tabs {
  play(() => {
    _ = invited("Nia")
    tab = signed_in("admin").open_tab("/board")
    expect tab.has_text(css("main"), "Performers appear here once")
    expect tab.is_visible("Still to choose a limit: Nia.")
  })
}

test "a performer's chart has each three days' total, and marks those over the limit"
    with test_tabs {
  play(() => {
    agency = busy_week()
    set_limit(agency.luna, 10)
    tab = agency.sato.open_tab("/board")
    tab.click("Luna's calendar")
    expect tab.is_visible("Mar 1 – Mar 28, 2027")
    expect tab.texts(css(".bar b")) == ["2", "2", "10", "12", "12", "4", "6", "6", "6"]
    expect tab.texts(css(".slot.over small")) == ["4", "5"]
    expect tab.attribute(css(".limit-line"), "style") == "bottom: 83%;"
    expect tab.attribute(css(".slot.today .bar"), "style") == "height: 16%;"
    wednesday = css(".slot[aria-label='10 points in the three days to Wed, Mar 3'] .load")
    expect tab.attribute(wednesday, "style") == "height: 80%;"
    expect tab.texts(css(".calendar li:nth-child(8) .job-title")) == ["Spring voice pack"]
    expect not tab.has_text(css("body"), "Throat clinic")
    tab.click("Later")
    expect tab.is_visible("Mar 29 – Apr 25, 2027")
  })
}

test "work that's done stays in the calendar, and isn't marked as over a later limit"
    with test_tabs {
  play(() => {
    agency = busy_week()
    wait(24h * 4)
    set_limit(agency.luna, 6)
    tab = agency.luna.open_tab("/")
    expect tab.texts(css(".day.past .job-title"))
      == ["Monday morning chat", "City pop karaoke", "Horror game collab"]
    expect tab.texts(css(".slot.over small")) == ["5"]
    expect tab.texts(css(".room"))[..3] == ["Over by 6", "Day off", "No room"]
  })
}

test "a performer sees each entry of own work, and managers see one item with the day's total"
    with test_tabs {
  play(() => {
    (mori, luna) = (new_manager("Mori"), new_performer("Luna", 14))
    _ = luna.send(Server.own_work.add(own(march(3), 1, kind: :song, title: "Audition")))
    _ = (add_own(luna, 3, 1, title: "Voice therapy"), book(mori, luna, 3, 2, title: "Q&A"))
    home = luna.open_tab("/")
    expect home.texts(css(".calendar li:nth-child(3) .job-title"))
      == ["Q&A", "Audition", "Voice therapy"]
    expect home.texts(css(".day .is-own .job-meta > :is(span, b)"))
      == ["Own work", "5", "Own work", "1"]
    home.visit("/jobs")
    expect home.count(css("tbody tr")) == 1

    for boss in [mori, signed_in("admin")] {
      for address in ["/board", "/performers/{id_of(luna)}"] {
        office = boss.open_tab(address)
        expect office.texts(css(".day .is-own .job-meta > *")) == ["Own work", "6"]
        expect office.texts(css(".room"))[2] == "Room for 6"
      }
    }
  })
}

test "recorded work that overloads a stretch marks it, for the performer and for managers"
    with test_tabs {
  play(() => {
    (mori, luna) = (new_manager("Mori"), new_performer("Luna", 14))
    luna.send(Server.days_off.mark(march(1), march(1), "Rest"))
    _ = book(mori, luna, 2, 10)
    _ = (luna.send(Server.own_work.add(own(ahead(-1), 12))), add_own(luna, 1, 1))
    for tab in [luna.open_tab("/"), mori.open_tab("/performers/{id_of(luna)}")] {
      expect tab.texts(css(".bar b")) == ["13", "23", "11", "10"]
      expect tab.texts(css(".slot.over small")) == ["2"]
      expect tab.texts(css(".room"))[..3] == ["Day off", "Over by 9", "Room for 3"]
    }
  })
}

test "an address whose week is too far off shows this week" with test_tabs {
  play(() => {
    expect busy_week().mori.open_tab("/board?week=9999").is_visible("Mar 1 – Mar 7, 2027")
  })
}

test "every screen is drawn and can be stepped through, whatever numbers are in its address"
    with test_tabs {
  set_time_limit(2m)
  play(() => {
    (mori, luna) = (new_manager("Mori"), new_performer("Luna", 10))
    (office, home) = (mori.open_tab("/"), luna.open_tab("/"))
    number = each(Int.min_value(), -2_601, -2_600, 0, 2_600, 2_601, Int.max_value())
    office.visit("/jobs?page={number}&page_size={number}")
    expect office.is_visible("There are no jobs here yet.")
    for button in ["Earlier", "Later"] {
      expect days_after(office, "/board?week={number}", button) == 7
      expect days_after(office, "/performers/{id_of(luna)}?week={number}", button) == 28
      expect days_after(home, "/schedule?week={number}", button) == 28
    }
  })
}

// How many days are shown after going to the address and pressing the button.
fn days_after(tab: BrowserTab, address: Str, button: Str) -> Int {
  tab.visit(address)
  tab.click(button)
  tab.count(css(".day"))
}
