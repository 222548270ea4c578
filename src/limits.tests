import test_tabs { BrowserTab, css }
import server/scenarios { TestClient, anonymous }
import ./account { signed_in }
import ./board
import ./helpers { new_manager, new_performer }
import ./main { play }
import ./people { invited }

fn limit_of(performer: TestClient) -> Limit? {
  performer.send(Server.board.own_weeks(0))?.lane.limit
}

pub fn set_limit(performer: TestClient, limit: Limit) {
  was = limit_of(performer)
  _ = performer.send(Server.limits.set(Edit.of(was, some(limit))))
}

test "each performer has a limit of their own, and none until they choose it" with scenarios {
  play(() => {
    ((luna, _), (kai, _)) = (invited("luna"), invited("kai"))
    set_limit(luna, 12)
    expect limit_of(luna) == 12
    expect limit_of(kai) is none
  })
}

test "a manager, an admin or a visitor can't set a limit" with scenarios {
  play(() => {
    setting = Server.limits.set(Edit.of(none, some(50)))
    for boss in [invited("mori", :manager).0, signed_in("admin")] {
      expect boss.send(setting) fails e and e.kind is :forbidden
    }

    expect anonymous().send(setting) fails e and e.kind is :signed_out
  })
}

test "a form that's out of date doesn't undo a lower limit, and a limit can't be removed"
    with scenarios {
  play(() => {
    (luna, _) = invited("luna")
    set_limit(luna, 12)
    set_limit(luna, 4)
    expect luna.send(Server.limits.set(Edit.of(some(12), some(14)))) fails e
      and e.code == "changed_elsewhere"
    expect luna.send(Server.limits.set(Edit.of(some(4), none))) fails e
      and e.message == "Enter a number of points."
    expect limit_of(luna) == 4
  })
}

test "a performer chooses their limit on the page, and is told of a mistake"
    with scenarios, test_tabs {
  play(() => {
    (luna, _) = invited("luna")
    tab = luna.open_tab("/")
    tab.type("Points in any three days", "1000")
    tab.click("Save limit")
    expect tab.is_visible("Choose a whole number from 0 to 999.")
    tab.type("Points in any three days", "12")
    tab.click("Save limit")
    expect limit_of(luna) == 12 and tab.is_visible("Limit 12")
    tab.type("Points in any three days", "8")
    tab.click("Save limit")
    expect limit_of(luna) == 8 and tab.is_visible("Limit 8")
  })
}

// ## A limit that isn't saved

const box = "Points in any three days"

fn warnings(tab: BrowserTab) -> List<Text> { tab.texts(css(".card .alert")) }

test "a limit that's typed says that it isn't saved, after a reload too, until it is"
    with scenarios, test_tabs {
  play(() => {
    (mori, luna) = (new_manager("Mori"), new_performer("Luna", 14))
    tab = luna.open_tab("/")
    expect warnings(tab) == []
    tab.type(box, "6")
    expect warnings(tab) == ["Not saved. Your limit is still 14."]
    tab.reload()
    expect tab.value(box) == "6" and warnings(tab) == ["Not saved. Your limit is still 14."]
    tab.click("Save limit")
    expect warnings(tab) == [] and mori.open_tab("/board").is_visible("Limit 6")
  })
}

test "a first limit that's typed says just that it isn't saved" with scenarios, test_tabs {
  play(() => {
    tab = invited("Luna").0.open_tab("/")
    expect warnings(tab) == []
    tab.type(box, each("6", "0", "1000"))
    expect warnings(tab) == ["Not saved."]
  })
}
