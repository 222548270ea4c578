import test_tabs { BrowserTab, css }
import server/scenarios { TestClient, anonymous, wait }
import ./helpers { invited, limit_of, new_manager, new_performer, set_limit, signed_in }
import ./main { play }

test "each performer has a limit of their own, and none until they choose it" with scenarios {
  play(() => {
    ((luna, _), (kai, _)) = (invited("luna"), invited("kai"))
    set_limit(luna, 12)
    expect limit_of(luna) == 12
    expect limit_of(kai) is none
  })
}

test "a manager, an admin or a visitor can't set a limit" with scenarios {
  play(() => {
    setting = Server.limits.set(Edit.of(none, some(50)))
    for boss in [invited("mori", :manager).0, signed_in("admin")] {
      expect boss.send(setting) fails e and e.kind is :forbidden
    }

    expect anonymous().send(setting) fails e and e.kind is :signed_out
  })
}

test "a form that's out of date doesn't undo a lower limit, and a limit can't be removed"
    with scenarios {
  play(() => {
    (luna, _) = invited("luna")
    set_limit(luna, 12)
    set_limit(luna, 4)
    expect luna.send(Server.limits.set(Edit.of(some(12), some(14)))) fails e
      and e.code == "changed_elsewhere"
    expect luna.send(Server.limits.set(Edit.of(some(4), none))) fails e
      and e.message == "Enter a number of points."
    expect limit_of(luna) == 4
  })
}

test "a performer chooses their limit on the page, and is told of a mistake"
    with scenarios, test_tabs {
  play(() => {
    (luna, _) = invited("luna")
    tab = luna.open_tab("/")
    tab.type("Points in any three days", "1000")
    tab.click("Save limit")
    expect tab.is_visible("Choose a whole number from 0 to 999.")
    tab.type("Points in any three days", "12")
    tab.click("Save limit")
    expect limit_of(luna) == 12 and tab.is_visible("Limit 12")
    tab.type("Points in any three days", "8")
    tab.click("Save limit")
    expect limit_of(luna) == 8 and tab.is_visible("Limit 8")
  })
}

// ## A limit that isn't saved

const box = "Points in any three days"

fn warnings(tab: BrowserTab) -> List<Text> { tab.texts(css(".card .alert")) }

test "a limit that's typed says that it isn't saved, after a reload too, until it is"
    with scenarios, test_tabs {
  play(() => {
    (mori, luna) = (new_manager("Mori"), new_performer("Luna", 14))
    tab = luna.open_tab("/")
    expect warnings(tab) == []
    tab.type(box, "6")
    expect warnings(tab) == ["Not saved. Your limit is still 14."]
    tab.reload()
    expect tab.value(box) == "6" and warnings(tab) == ["Not saved. Your limit is still 14."]
    tab.click("Save limit")
    expect warnings(tab) == [] and mori.open_tab("/board").is_visible("Limit 6")
  })
}

test "a first limit that's typed says just that it isn't saved" with scenarios, test_tabs {
  play(() => {
    tab = invited("Luna").0.open_tab("/")
    expect warnings(tab) == []
    tab.type(box, each("6", "0", "1000"))
    expect warnings(tab) == ["Not saved."]
  })
}

type Typing = blank | six | fourteen | padded_fourteen | too_high | fraction

table typed_text(typing: Typing) -> Str {
  :blank           => ""
  :six             => "6"
  :fourteen        => "14"
  :padded_fourteen => "014"
  :too_high        => "1000"
  :fraction        => "6.5"
}

type Step =
  | enter(Typing)
  | save
  | save_offline
  | save_elsewhere(is_six: Bool)
  | reload
  | leave_and_go_back
  | leave_and_return

test "the box has the saved limit, or else the card says so and gives that" (
  has_limit: Bool,
  steps: [Step; 8],
) with scenarios, test_tabs {
  set_time_limit(2m)
  play(() => {
    (luna, _) = invited("Luna")
    if has_limit { set_limit(luna, 14) }
    tab = luna.open_tab("/")
    for step in steps {
      take_step(luna, tab, step)
      shown = tab.value(box)
      expected: List<Text> = if limit_of(luna) is some(saved) {
        if shown.to_int() == saved { [] } else { ["Not saved. Your limit is still {saved}."] }
      } else {
        if shown.is_empty() { [] } else { ["Not saved."] }
      }

      expect warnings(tab) == expected
    }
  })
}

fn take_step(luna: TestClient, tab: BrowserTab, step: Step) {
  match step {
    :enter(typing) => tab.type(box, typed_text(typing))
    :save => tab.click("Save limit")
    :save_offline => {
      tab.set_network(:offline)
      tab.click("Save limit")
      wait(40s)
      tab.set_network(:ok)
    }
    :save_elsewhere(is_six) => set_limit(luna, if is_six { 6 } else { 9 })
    :reload => tab.reload()
    :leave_and_go_back => {
      tab.click("Jobs")
      tab.back()
    }
    :leave_and_return => {
      tab.click("Jobs")
      tab.click("My schedule")
    }
  }

  wait(3s)
}
