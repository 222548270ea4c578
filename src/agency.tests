import test_tabs { css }
import server/scenarios { wait }
import ./answers
import ./helpers {
  accept_job, book, march, new_manager, new_performer, offer_job, read_by, shown_to, signed_in,
}
import ./main { play }
import ./proposals

test "an admin chooses the time zone, and today follows it" with scenarios, test_tabs {
  play(() => {
    tab = signed_in("admin").open_tab("/people")
    tab.type("Time zone", "honolulu")
    wait(1s)
    tab.click("Pacific/Honolulu")
    tab.click("Set time zone")
    expect tab.is_visible("For everyone here, a day begins at midnight in Pacific/Honolulu.")
    tab.click("Board")
    expect tab.is_visible("Sun 28 · Today")
  })
}

test "a change of zone doesn't let yesterday's work be canceled to make room" with scenarios {
  play(() => {
    (admin, mori, luna) = (signed_in("admin"), new_manager("mori"), new_performer("luna", 10))
    done = book(mori, luna, 1, 10)
    wait(18h)  // It's March 2, but not yet in Los Angeles.
    expect admin.send(Server.agency.set_time_zone("America/Los_Angeles")) fails e
      and e.kind is :invalid
    expect admin.send(Server.proposals.cancel(shown_to(admin, done), "")) fails e
      and e.kind is :forbidden
    expect accept_job(luna, offer_job(mori, luna, 2, 10)) fails e and e.kind is :invalid

    wait(5h)
    admin.send(Server.agency.set_time_zone("America/Los_Angeles"))
  })
}

test "a change of zone doesn't keep a performer from withdrawing from today's work" with scenarios {
  play(() => {
    (admin, mori, luna) = (signed_in("admin"), new_manager("mori"), new_performer("luna", 10))
    tonight = book(mori, luna, 1, 10)
    wait(7h)  // It's March 2 in Tokyo.
    moving = Server.agency.set_time_zone("Asia/Tokyo")
    expect admin.send(moving) fails e and e.kind is :invalid
    luna.send(Server.answers.withdraw(read_by(luna, tonight), none, ""))
    admin.send(moving)
  })
}

test "a change of zone doesn't put today's work back in the future" with scenarios {
  play(() => {
    (admin, mori, luna) = (signed_in("admin"), new_manager("mori"), new_performer("luna", 10))
    _ = book(mori, luna, 2, 10)
    wait(17h)  // It's 02:00 on March 2, and still March 1 in Los Angeles.
    moving = Server.agency.set_time_zone("America/Los_Angeles")
    expect admin.send(moving) fails e and e.kind is :invalid
    wait(10h)
    admin.send(moving)
  })
}

test "a change of zone doesn't begin tomorrow's work early" with scenarios {
  play(() => {
    (admin, mori, luna) = (signed_in("admin"), new_manager("mori"), new_performer("luna", 10))
    tomorrow = book(mori, luna, 2, 10)
    wait(7h)  // It's March 2 in Tokyo.
    moving = Server.agency.set_time_zone("Asia/Tokyo")
    expect admin.send(moving) fails e and e.kind is :invalid
    mori.send(Server.proposals.move(shown_to(mori, tomorrow), march(3)))
    accept_job(luna, tomorrow)
    admin.send(moving)
  })
}

test "a search for a zone that's far longer than any name is refused" with scenarios {
  play(() => {
    expect signed_in("admin").send(Server.agency.find_time_zones("é".repeat(20_000))) fails e
      and e.kind is :invalid
  })
}

test "a search for a zone ignores spaces at its ends" with scenarios, test_tabs {
  play(() => {
    tab = signed_in("admin").open_tab("/people")
    for (typed, zone) in [
      ("Tokyo ", "Asia/Tokyo"),
      (" Tokyo", "Asia/Tokyo"),
      ("New York ", "America/New_York"),
      ("Tokyo\u{3000}", "Asia/Tokyo"),  // A Japanese keyboard's space is wider.
    ] {
      tab.type("Time zone", typed)
      wait(1s)
      expect tab.texts(css("[role=option]")) == [zone]
    }
  })
}
