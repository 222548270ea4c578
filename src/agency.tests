import test_tabs
import server/scenarios { wait }
import ./account { signed_in }
import ./main { play }

test "an admin chooses the time zone, and today follows it" with scenarios, test_tabs {
  play(() => {
    tab = signed_in("admin").open_tab("/people")
    tab.type("Time zone", "honolulu")
    wait(1s)
    tab.click("Pacific/Honolulu")
    tab.click("Set time zone")
    expect tab.is_visible("For everyone here, a day begins at midnight in Pacific/Honolulu.")
    tab.click("Board")
    expect tab.is_visible("Sun 28 · Today")
  })
}
