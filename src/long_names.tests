// Every screen that shows a name, in a real browser, with names as wide as they can be.
import test_tabs { BrowserTab, css }
import server/scenarios
import ./answers
import ./helpers {
  add_own, book, id_of, invited, march, new_manager, new_performer, offer_job, read_by, rename,
  shown_to, signed_in,
}
import ./main { play }
import ./people
import ./proposals

with scenarios, test_tabs

// Only the board's table is meant to scroll sideways. On a phone, a row's menu juts out of the last
// cell whatever the name is.
fn fits(tab: BrowserTab) -> Bool {
  boxes = css("html, header, main, article, dialog, .card, .news, td:not(:last-child)")
  width = tab.bounding_box(css("html")).width
  tables = tab.bounding_boxes(css("main, table:not(.board table)"))
  not tab.overflows_horizontally(boxes) and tables.all(box => box.x + box.width <= width)
}

test "the longest names stay within every screen and dialog, on a desktop and on a phone" {
  set_time_limit(5m)
  play(() => {
    (admin, mori, sato) = (signed_in("admin"), new_manager("Mori"), new_manager("Sato"))
    (luna, kai, (nia, _)) = (new_performer("Luna", 10), new_performer("Kai", 10), invited("Nia"))
    (today, later) = (book(mori, luna, 1, 2), book(mori, luna, 4, 2))
    (declined, canceled) = (offer_job(mori, luna, 5, 2), offer_job(mori, luna, 6, 2))
    luna.send(Server.answers.decline(read_by(luna, declined), march(9), ""))
    mori.send(Server.proposals.cancel(shown_to(mori, canceled), ""))
    (_, stranded) = (offer_job(mori, luna, 7, 2), book(sato, kai, 3, 2))
    entry = add_own(luna, 2, 1, title: "W".repeat(80))
    for i, person in [admin, mori, sato, luna, kai, nia] { rename(person, "{"W".repeat(99)}{i}") }
    for leaver in [sato, kai] { admin.send(Server.people.set_disabled(id_of(leaver), true)) }

    (office, home, width) = (admin.open_tab("/"), luna.open_tab("/"), each(1280, 900, 390))
    for tab in [office, home] { tab.resize(width, 800) }
    for address in [
      "/board",
      "/jobs",
      "/people",
      "/account",
      "/performers/{id_of(luna)}",
      "/propose?performer={id_of(luna)}",
      "/jobs/{today}",
      "/jobs/{declined}",
      "/jobs/{later}/edit",
      "/jobs/{stranded}",
    ] {
      office.visit(address)
      expect (address, fits(office)) == (address, true)
    }

    for address in ["/schedule", "/own-work/{entry}", "/jobs", "/account", "/jobs/{later}"] {
      home.visit(address)
      expect (address, fits(home)) == (address, true)
    }

    home.click("Withdraw")
    expect fits(home)
    home.visit("/own-work/{entry}")
    home.click("Remove")
    expect fits(home)
    office.visit("/jobs/{later}")
    office.click("Cancel Chat")
    expect fits(office)
    office.visit("/people")
    office.click("Change luna@example.com")
    office.click("Change name")
    expect fits(office)
  })
}
