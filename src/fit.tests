import test_tabs { BrowserTab, css }
import server/scenarios { becomes_true, wait }
import ../share/scoring { Kind }
import ./agency
import ./board
import ./days_off
import ./helpers {
  accept_job, add_own, ahead, book, card_of, day_of, id_of, march, new_manager, new_performer,
  offer_job, signed_in, verdict_in,
}
import ./main { play }
import ./sample { Agency, busy_week }

with scenarios

test "a preview leaves out the job that's being changed, and no other" {
  play(() => {
    (mori, luna, kai) = (new_manager("mori"), new_performer("luna", 10), new_performer("kai", 10))
    (lunas, _, kais) = (book(mori, luna, 4, 6), book(mori, luna, 4, 1), book(mori, kai, 4, 6))
    (replaced, total) = each((some(copy lunas), 7), (some(copy kais), 13), (none, 13))
    shown = mori.send(Server.fit.preview(id_of(luna), march(5), 6, replaced)) else never
    expect shown.stretches.map(stretch => stretch.total) == [total, total, 6]
  })
}

test "a preview is refused for an unknown performer before it is for an unknown job" {
  play(() => {
    (mori, luna) = (new_manager("Mori"), new_performer("Luna", 14))
    expect mori.send(Server.fit.preview("nobody", march(5), 2, "nothing")) fails e
      and e.message == "There's no such performer."
    expect mori.send(Server.fit.preview(id_of(luna), march(5), 2, "nothing")) fails e
      and e.message == "There's no such job."
  })
}

test "the nearest date is never one that has passed" {
  play(() => {
    (mori, luna) = (new_manager("mori"), new_performer("luna", 10))
    _ = book(mori, luna, 3, 10)
    expect mori.send(Server.fit.preview(id_of(luna), march(1), 1, none))?.nearest == march(6)
  })
}

test "work and days off count months ahead, in a preview, on a job and when it's accepted" {
  play(() => {
    (mori, luna) = (new_manager("mori"), new_performer("luna", 10))
    _ = book(mori, luna, day_of(ahead(305)), 7)  // December 31
    luna.send(Server.days_off.mark(ahead(308), ahead(309), ""))
    id = offer_job(mori, luna, day_of(ahead(307)), 4)
    shown = mori.send(Server.fit.preview(id_of(luna), ahead(307), 4, none)) else never
    expect (shown.verdict, shown.nearest) == (:overloads, some(ahead(310)))
    expect shown.stretches.map(stretch => "{stretch.first} {stretch.last} {stretch.total}")
      == ["2027-12-31 2028-01-02 11", "2028-01-01 2028-01-03 4", "2028-01-02 2028-01-04 4"]
    expect card_of(luna, id).fit == shown
    expect accept_job(luna, id) fails e
      and e.message
        == "That would make 11 points from December 31 to January 2, and your limit is 10. The nearest day with room is January 5."
  })
}

test "the search for a date goes to the last day of the year ahead, and no further" {
  play(() => {
    (mori, luna) = (new_manager("mori"), new_performer("luna", 10))
    id = offer_job(mori, luna, 4, 4)
    previewing = Server.fit.preview(id_of(luna), march(4), 4, none)
    luna.send(Server.days_off.mark(ahead(0), ahead(364), ""))
    expect mori.send(previewing)?.nearest == ahead(365)
    expect accept_job(luna, id) fails e and e.message.ends_with("room is February 29.")

    _ = book(mori, luna, day_of(ahead(365)), 7)
    expect mori.send(previewing) is some(shown) and shown.nearest is none
    expect accept_job(luna, id) fails e and e.message.ends_with("next year has room for it.")
    expect offer_job(mori, luna, day_of(ahead(366)), 1) fails e
      and e.message == "Choose a day within a year from now."
  })
}

test "a job that a new time zone puts over a year ahead is still held to the limit" {
  play(() => {
    (mori, luna) = (new_manager("mori"), new_performer("luna", 10))
    (first, second) =
      (offer_job(mori, luna, day_of(ahead(365)), 6), offer_job(mori, luna, day_of(ahead(365)), 6))
    signed_in("admin").send(Server.agency.set_time_zone("Pacific/Honolulu"))  // It's February 28.
    accept_job(luna, first)
    expect accept_job(luna, second) fails e
      and e.message.starts_with("That would make 12 points")
      and e.message.ends_with("room is February 26.")
  })
}

// ## Through the page

test "a manager sees which stretch is overloaded, and takes the nearest date" with test_tabs {
  play(() => {
    agency = busy_week()
    tab = agency.mori.open_tab("/board")
    tab.click("Propose to Luna on Thu, Mar 4")
    tab.type("Title", "Anime songs")
    tab.click("Singing stream")
    tab.type("Hours", "1")
    tab.type("Extra points", "1")
    expect tab.texts(css(".score b")) == ["5"]
    expect verdict_in(tab)
      == ["Overloads Tue 2 – Thu 4 by 3 points.", "The nearest date that fits is Sun, Mar 7."]
    expect tab.texts(css(".fit-day b")) == ["0", "8", "4 + 5", "0", "Off"]
    expect tab.texts(css(".stretch b")) == ["17 of 14", "17 of 14", "9 of 14"]
    expect tab.texts(css(".stretch.over span")) == ["Tue 2 – Thu 4", "Wed 3 – Fri 5"]

    tab.click("Use Sun, Mar 7")
    expect verdict_in(tab) == ["Fits, with 3 points to spare."]
    tab.click("Send proposal")
    sunday = copy agency.mori.send(Server.board.week(0)).lanes[1].days[6]
    expect sunday.jobs.any(job => (job.title, job.points) == ("Anime songs", 5))
  })
}

test "the preview explains a day off, a job that's too big and a day that has passed"
    with test_tabs {
  play(() => {
    tab = busy_week().mori.open_tab("/propose")
    tab.type("Performer", "Luna")
    tab.type("Date", "2027-03-06")
    expect verdict_in(tab)
      == ["Sat, Mar 6 is a day off.", "The nearest date that fits is Sun, Mar 7."]
    tab.type("Date", "2027-03-05")
    expect verdict_in(tab) == ["Fits, and reaches the limit."]
    expect tab.count(css(".stretch.over")) == 0
    expect tab.attribute(css(".stretch:last-child"), "style") == "grid-column: 3 / span 3;"
    tab.type("Hours", "15")
    expect verdict_in(tab).last() == "At 15 points, it's over the limit of 14 by itself."
    tab.type("Date", "2027-02-28")
    expect tab.is_visible("Choose a date from today to a year ahead.")
    tab.type("Title", "Too late")
    tab.click("Send proposal")
    expect tab.is_visible("That day has passed.") and tab.value("Title") == "Too late"
  })
}

test "each form leaves out the work that it changes, and counts the other kind" with test_tabs {
  play(() => {
    (mori, luna) = (new_manager("Mori"), new_performer("Luna", 14))
    (job_id, entry_id) = (book(mori, luna, 4, 8), add_own(luna, 4, 3))
    for (tab, sum) in [
      (mori.open_tab("/jobs/{job_id}/edit"), "3 + 8"),
      (luna.open_tab("/own-work/{entry_id}"), "8 + 3"),
    ] {
      expect tab.texts(css(".fit-day b")) == ["0", "0", sum, "0", "0"]
      expect tab.is_visible("Fits, with 3 points to spare.")
    }
  })
}

test "a new form gives its score once it has hours, and says what its verdict still needs"
    with test_tabs {
  play(() => {
    (mori, luna) = (new_manager("Mori"), new_performer("Luna", 14))
    home = luna.open_tab("/own-work")
    home.type("Hours", "1")
    expect home.texts(css(".score")) == ["1 effort point"]
    home.type("Hours", "")
    expect home.texts(css("aside > *")) == ["Choose a date and the hours, to see whether it fits."]
    expect mori.open_tab("/propose").texts(css("aside > *")) == [
      "2 effort points",
      "Choose a performer, a date and the hours, to see whether the job fits.",
    ]
  })
}

test "the preview offers a date that's months away, after a long break" with test_tabs {
  play(() => {
    (mori, luna) = (new_manager("Mori"), new_performer("Luna", 10))
    luna.send(Server.days_off.mark(ahead(0), ahead(199), ""))
    tab = mori.open_tab("/propose?performer={id_of(luna)}&date=2027-06-01")
    expect verdict_in(tab)
      == ["Tue, Jun 1 is a day off.", "The nearest date that fits is Fri, Sep 17."]
    tab.click("Use Fri, Sep 17")
    expect tab.value("Date") == "2027-09-17"
      and verdict_in(tab) == ["Fits, with 8 points to spare."]
  })
}

test "the preview follows what another manager books meanwhile" with test_tabs {
  play(() => {
    agency = busy_week()
    tab = agency.mori.open_tab("/propose?performer={id_of(agency.kai)}&date=2027-03-20")
    expect verdict_in(tab) == ["Fits, with 8 points to spare."]
    _ = book(agency.sato, agency.kai, 22, 9)
    expect becomes_true(
      10s,
      () => verdict_in(tab).first() == "Overloads Sat 20 – Mon 22 by 1 point.",
    )
  })
}

test "one performer's verdict isn't left up for another while the server can't be reached"
    with test_tabs {
  play(() => {
    agency = busy_week()
    tab = agency.mori.open_tab("/propose?performer={id_of(agency.kai)}&date=2027-03-06")
    expect verdict_in(tab) == ["Fits, with 5 points to spare."]
    tab.set_network(:offline)
    tab.type("Performer", "Luna")
    wait(2m)
    expect verdict_in(tab) == ["Checking whether it fits…"] and tab.count(css(".stretch")) == 0
    tab.set_network(:ok)
    expect becomes_true(30s, () => verdict_in(tab).first() == "Sat, Mar 6 is a day off.")
  })
}

type FewHours = Int where 1 <= it <= 9
type EarlyDay = Int where 1 <= it <= 9
type FormEntry = other_performer | kind(Kind) | date(EarlyDay) | hours(FewHours) | extra(FewHours)

// What a manager has entered in the form.
data Entered {
  is_luna: Bool = false,
  kind: Kind = :chat,
  day: Int = 6,
  hours: Int = 2,
  extra: Int = 0,
}

fn Entered.enter(edit self, tab: BrowserTab, entry: FormEntry) {
  match entry {
    :other_performer => {
      @is_luna = not @is_luna
      tab.type("Performer", if @is_luna { "Luna" } else { "Kai" })
    }
    :kind(kind) => {
      @kind = kind
      tab.click(kind.label)
    }
    :date(day) => {
      @day = day
      tab.type("Date", "{march(day)}")
    }
    :hours(hours) => {
      @hours = hours
      tab.type("Hours", "{hours}")
    }
    :extra(extra) => {
      @extra = extra
      tab.type("Extra points", "{extra}")
    }
  }
}

// The three stretches as the page should show them.
fn Entered.stretches(self, agency: Agency) -> List<Text> {
  performer_id = id_of(if @is_luna { agency.luna } else { agency.kai })
  points = @kind.rate * @hours + @extra
  fit = agency.mori.send(Server.fit.preview(performer_id, march(@day), points, none)) else never
  fit.stretches.map(stretch => "{stretch.total} of {fit.limit}")
}

test "whatever the network does, a verdict is only shown for what's in the form" (
  entries: [FormEntry; 4],
  is_offline: Bool,
) with test_tabs {
  set_time_limit(2m)
  play(() => {
    agency = busy_week()
    tab = agency.mori.open_tab("/propose?performer={id_of(agency.kai)}&date=2027-03-06")
    if is_offline { tab.set_network(:offline) }
    var entered = Entered {}
    for entry in entries {
      if not is_offline { tab.set_network(:late_reply(3s), only: "/fit/preview") }
      entered.enter(tab, entry)
      shown = tab.texts(css(".stretch b"))
      expect shown
        == if verdict_in(tab) == ["Checking whether it fits…"] {
          []
        } else {
          entered.stretches(agency)
        }
    }

    tab.set_network(:ok)
    expect becomes_true(30s, () => tab.texts(css(".stretch b")) == entered.stretches(agency))
  })
}
