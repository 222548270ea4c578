import test_tabs { BrowserTab, css }
import server/scenarios { wait }
import ./helpers { new_manager, new_performer, offer_job }
import ./main { play }
import ./sample { busy_week }

with scenarios, test_tabs

fn titles(tab: BrowserTab) -> List<Text> { tab.texts(css(".row-link")) }

test "a performer's list has only their own jobs, and today's are upcoming" {
  play(() => {
    agency = busy_week()
    wait(24h * 4)
    tab = agency.kai.open_tab("/jobs")
    expect titles(tab) == ["Drama CD pickups", "Acoustic night"]
    tab.click("Past")
    expect tab.texts(css("tbody td"))
      == ["Ranked ladder", "Tue, Mar 2, 2027", "Kai", "Mori", "Game stream", "6", "Done"]
  })
}

test "a manager searches, filters and sorts everyone's jobs" {
  play(() => {
    agency = busy_week()
    tab = agency.mori.open_tab("/jobs")
    expect titles(tab).size == 9
    tab.type("Search", "luna sato")
    wait(1s)
    expect titles(tab) == ["Horror game collab", "Debut single vocals", "Spring voice pack"]
    tab.visit("/jobs?filter=stage:waiting&sort=-points")
    expect titles(tab) == ["Debut single vocals", "Acoustic night", "Members' Q&A"]
    tab.visit("/jobs?filter=kind:karaoke")
    expect titles(tab) == ["City pop karaoke", "Acoustic night"]
    tab.close()

    wait(24h * 3)
    expect titles(agency.sato.open_tab("/jobs?period=past"))
      == ["City pop karaoke", "Ranked ladder", "Monday morning chat"]
  })
}

test "a search ignores case and accents, and needs every word" {
  play(() => {
    (mori, luna) = (new_manager("Mori"), new_performer("Luna", 10))
    _ = offer_job(mori, luna, 4, 1, title: "Café ASMR")
    totals = ["CAFE asmr", "café mörï", "cafe sato"].map(
      search => luna.send(Server.job_list.find(:upcoming, Query { search })).total
    )
    expect totals == [1, 1, 0]
  })
}

test "an empty list says so" {
  play(() => {
    expect new_manager("Mori").open_tab("/jobs").is_visible("There are no jobs here yet.")
  })
}

test "a search for the longest brief that there can be just finds nothing" {
  play(() => {
    found =
      busy_week().mori.send(Server.job_list.find(:upcoming, Query { search: "🎤".repeat(2_000) }))
    expect found.total == 0
  })
}

test "a search, filter or order that's far longer than any real one is refused" {
  play(() => {
    luna = new_performer("Luna", 10)
    numbers = List.filled_by(20_000, i => "{i}")
    query = each(
      Query { search: numbers.join(" ") },
      Query { filter: numbers.map(number => "stage:{number}").join(",") },
      Query { sort: numbers.join(",") },
    )

    expect luna.send(Server.job_list.find(:upcoming, query)) fails e and e.kind is :invalid
  })
}
