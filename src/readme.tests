// The example in README.md, step by step.
import test_tabs { css, open_tab }
import server/scenarios { becomes_true, checkpoint }
import ./helpers { mailed_code, sign_in_by_form, verdict_in }
import ./main { play }

test "the README's example runs as it's shown" with scenarios, test_tabs {
  play(() => {
    (office, since) = (open_tab("/"), checkpoint())
    sign_in_by_form(office, "admin", "a-password")
    office.click("People")
    office.click("Invite someone")
    office.type("Their name", "Luna")
    office.type("Their email", "luna@example.com")
    office.click("Invite")

    home = open_tab("/reset#{mailed_code("luna", since)}", browser: "private window")
    home.type("Password", "a-password")
    home.click("Set password")
    home.click("Sign in with it")
    sign_in_by_form(home, "luna", "a-password")
    home.type("Points in any three days", "14")
    home.click("Save limit")

    office.click("Board")
    office.click("Propose a job")
    office.type("Performer", "Luna")
    office.type("Title", "Karaoke")
    office.click("Singing stream")
    office.type("Date", "2027-03-03")
    expect office.texts(css(".score")) == ["8 effort points"]
    expect verdict_in(office) == ["Fits, with 6 points to spare."]
    office.click("Send proposal")
    expect becomes_true(10s, () => home.is_visible("Accept Karaoke"))
    home.click("Accept Karaoke")

    office.click("Board")
    office.click("Propose a job")
    office.type("Performer", "Luna")
    office.type("Title", "Single")
    office.click("Song recording")
    office.type("Date", "2027-03-04")
    expect office.texts(css(".score")) == ["10 effort points"]
    expect verdict_in(office)
      == ["Overloads Tue 2 – Thu 4 by 4 points.", "The nearest date that fits is Sat, Mar 6."]
    expect office.texts(css(".stretch b")) == ["18 of 14", "18 of 14", "10 of 14"]
    office.click("Send proposal")

    expect becomes_true(10s, () => home.is_visible("Ask for Sat, Mar 6"))
    expect not home.is_visible("Accept Single")
    home.click("Ask for Sat, Mar 6")
    expect becomes_true(10s, () => office.is_visible("Luna has asked for Sat, Mar 6 instead."))
    office.click("Propose for Sat, Mar 6")
    expect becomes_true(10s, () => verdict_in(home) == ["Fits, with 4 points to spare."])
    home.click("Accept Single")
    expect home.is_visible("You've accepted “Single”.")
    expect home.texts(css(".calendar li:nth-child(6) .room")) == ["Room for 4"]
  })
}
