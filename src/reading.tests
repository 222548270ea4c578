// Answers to a proposal that a manager changes while the performer's screen shows it.
import test_tabs { BrowserTab, css }
import server/scenarios { TestClient, becomes_true, wait }
import ./helpers { add_own, book, chat, new_manager, new_performer, offer_job, rewrite, stage_of }
import ./job { Action }
import ./jobs
import ./main { march, play }

with scenarios, test_tabs

fn steps_of(person: TestClient, id: Str) -> List<Action> {
  person.send(Server.jobs.history(id)).map(event => event.action)
}

fn is_told(tab: BrowserTab) -> Bool { tab.has_text(css("body"), "has changed since") }

// ## One job's buttons

test "an Accept that a change has put in the place of Ask for is stopped once" {
  play(() => {
    (mori, luna) = (new_manager("Mori"), new_performer("Luna", 14))
    _ = add_own(luna, 4, 8)
    id = offer_job(mori, luna, 5, 8)
    tab = luna.open_tab(each("/", "/jobs/{id}"))
    expect tab.is_visible("Ask for Sun, Mar 7")
    rewrite(mori, id, chat(21, 14))
    expect becomes_true(10s, () => tab.is_visible("Accept Chat"))
    tab.click("Accept Chat")
    expect steps_of(luna, id) == [:propose, :change] and is_told(tab)
    tab.click("Accept Chat")
    expect stage_of(luna, id) == :accepted and not is_told(tab)
  })
}

test "an Ask for that a change has put in the place of Accept is stopped once" {
  play(() => {
    (mori, luna) = (new_manager("Mori"), new_performer("Luna", 14))
    _ = add_own(luna, 4, 8)
    id = offer_job(mori, luna, 5, 2)
    tab = luna.open_tab(each("/", "/jobs/{id}"))
    rewrite(mori, id, chat(5, 8))
    expect becomes_true(10s, () => tab.is_visible("Ask for Sun, Mar 7"))
    tab.click("Ask for Sun, Mar 7")
    expect steps_of(luna, id) == [:propose, :change] and is_told(tab)
    tab.click("Ask for Sun, Mar 7")
    card = luna.send(Server.jobs.one(id))
    expect card.stage == :declined and card.asked_date == march(7)
  })
}

test "an Accept that a change has put in the place of Withdraw is stopped once" {
  play(() => {
    (mori, luna) = (new_manager("Mori"), new_performer("Luna", 14))
    id = book(mori, luna, 5, 2)
    tab = luna.open_tab("/jobs/{id}")
    rewrite(mori, id, chat(5, 12))
    expect becomes_true(10s, () => tab.is_visible("Accept Chat"))
    tab.click("Accept Chat")
    expect stage_of(luna, id) == :waiting and is_told(tab)
    tab.click("Accept Chat")
    expect stage_of(luna, id) == :accepted
  })
}

test "a double click on a changed job's Accept is one press, and is stopped" {
  play(() => {
    (mori, luna) = (new_manager("Mori"), new_performer("Luna", 14))
    id = offer_job(mori, luna, 5, 2)
    tab = luna.open_tab("/")
    rewrite(mori, id, chat(5, 12))
    expect becomes_true(10s, () => tab.is_visible("12 points"))
    tab.double_click("Accept Chat")
    expect stage_of(luna, id) == :waiting and is_told(tab)
  })
}
