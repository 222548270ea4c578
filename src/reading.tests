// A performer's answers to a job that has changed since they read it.
import calls { Seen }
import test_tabs { BrowserTab, css }
import server/scenarios { TestClient, becomes_true, wait }
import ./answers { ListedJob, Tally }
import ./days_off
import ./helpers {
  accept_job, accept_together, add_own, book, card_of, chat, march, new_manager, new_performer,
  offer_job, read_by, read_together, rewrite, rewritten_chats, shown_to, stage_of, stages_of,
  steps_of,
}
import ./inbox
import ./job { Action, Stage }
import ./main { play }
import ./proposals

with scenarios, test_tabs

// ## The calls

test "a change to any one term stops an answer to the job as it was, even at the same points" {
  play(() => {
    (mori, luna) = (new_manager("mori"), new_performer("luna", 99))
    for terms in rewritten_chats() {
      id = offer_job(mori, luna, 4, 2)
      as_read = read_by(luna, id)
      rewrite(mori, id, terms)
      for answering in [Server.answers.accept(as_read), Server.answers.decline(as_read, none, "")] {
        expect luna.send(answering) fails e and e.code == "changed_elsewhere"
      }

      expect stage_of(luna, id) == :waiting
      accept_job(luna, id)
      expect card_of(mori, id).offer.terms == terms
    }
  })
}

test "an answer to a job as it was is refused, even if the job has since been changed back" {
  play(() => {
    (mori, luna) = (new_manager("Mori"), new_performer("Luna", 14))
    id = offer_job(mori, luna, 5, 2)
    as_read = read_by(luna, id)
    for points in [8, 2] { rewrite(mori, id, chat(5, points)) }
    for answering in [Server.answers.accept(as_read), Server.answers.decline(as_read, none, "")] {
      expect luna.send(answering) fails e and e.code == "changed_elsewhere"
    }
  })
}

test "a withdrawal from a job as it was first read is refused, though it's accepted again" {
  play(() => {
    (mori, luna) = (new_manager("Mori"), new_performer("Luna", 14))
    id = book(mori, luna, 5, 2)
    as_read = read_by(luna, id)
    for points in [8, 2] { rewrite(mori, id, chat(5, points)) }
    accept_job(luna, id)
    expect luna.send(Server.answers.withdraw(as_read, none, "")) fails e
      and e.code == "changed_elsewhere"
    expect stage_of(luna, id) == :accepted
    luna.send(Server.answers.withdraw(read_by(luna, id), none, ""))
    expect stage_of(luna, id) == :withdrawn
  })
}

test "nothing is accepted if any one term of any of them has changed since it was read" {
  play(() => {
    (mori, luna) = (new_manager("Mori"), new_performer("Luna", 99))
    for terms in rewritten_chats() {
      ids = [offer_job(mori, luna, 2, 1), offer_job(mori, luna, 4, 2)]
      as_read = read_together(luna, ids)
      rewrite(mori, ids[1], terms)
      expect luna.send(Server.answers.accept_all(as_read)) fails e and e.code == "changed_elsewhere"
      expect stages_of(luna, ids) == [:waiting, :waiting]
      expect accept_together(luna, ids) == Tally { jobs: 2, points: 1 + terms.points() }
    }
  })
}

type Mishap = canceled | declined | accepted | day_passed

test "nothing is accepted if one of them is no longer waiting, even when it's read again" {
  play(() => {
    (mori, luna) = (new_manager("Mori"), new_performer("Luna", 14))
    (later, first) = (offer_job(mori, luna, 9, 2), offer_job(mori, luna, 1, 2))
    as_read = read_together(luna, [later, first])
    match each(Mishap.canceled, :declined, :accepted, :day_passed) {
      :canceled => mori.send(Server.proposals.cancel(shown_to(mori, first), ""))
      :declined => luna.send(Server.answers.decline(read_by(luna, first), none, ""))
      :accepted => accept_job(luna, first)
      :day_passed => wait(24h)
    }

    for seen in [as_read, read_together(luna, [later, first])] {
      expect luna.send(Server.answers.accept_all(seen)) fails e and e.code == "changed_elsewhere"
    }

    expect stage_of(luna, later) == :waiting
  })
}

test "nothing is accepted if one of them is listed as unread" {
  play(() => {
    (mori, luna) = (new_manager("Mori"), new_performer("Luna", 14))
    ids = [4, 11].map(day => offer_job(mori, luna, day, 2))
    listed = read_together(luna, ids[..1]).value + [ListedJob { id: ids[1], steps: none }]
    expect luna.send(Server.answers.accept_all(Seen.of(listed))) fails e
      and e.code == "changed_elsewhere"
    expect stages_of(luna, ids) == [:waiting, :waiting]
  })
}

// ## One job's buttons

fn is_told(tab: BrowserTab) -> Bool { tab.has_text(css("body"), "has changed since") }

test "Accept is refused once if the job was moved while the performer looked away" {
  play(() => {
    (mori, luna) = (new_manager("Mori"), new_performer("Luna", 10))
    id = offer_job(mori, luna, 4, 3)
    tab = luna.open_tab("/jobs/{id}")
    tab.hide()
    mori.send(Server.proposals.move(shown_to(mori, id), march(9)))
    tab.show()
    tab.click("Accept Chat")
    expect is_told(tab) and stage_of(luna, id) == :waiting
    tab.click("Accept Chat")
    expect stage_of(luna, id) == :accepted
  })
}

test "Accept is refused once if the brief was rewritten on the performer's open screen" {
  play(() => {
    (mori, luna) = (new_manager("Mori"), new_performer("Luna", 10))
    id = offer_job(mori, luna, 4, 2)
    tab = luna.open_tab(each("/", "/jobs/{id}"))
    rewrite(mori, id, job.Terms { ..chat(4, 2), brief: "Growl." })
    expect becomes_true(10s, () => tab.texts(css(".brief")) == ["Growl."])
    tab.click("Accept Chat")
    expect is_told(tab) and stage_of(luna, id) == :waiting
    tab.click("Accept Chat")
    expect stage_of(luna, id) == :accepted
  })
}

test "an Accept that a change has put in the place of Ask for is stopped once" {
  play(() => {
    (mori, luna) = (new_manager("Mori"), new_performer("Luna", 14))
    _ = add_own(luna, 4, 8)
    id = offer_job(mori, luna, 5, 8)
    tab = luna.open_tab(each("/", "/jobs/{id}"))
    expect tab.is_visible("Ask for Sun, Mar 7")
    rewrite(mori, id, chat(21, 14))
    expect becomes_true(10s, () => tab.is_visible("Accept Chat"))
    tab.click("Accept Chat")
    expect steps_of(luna, id) == [:propose, :change] and is_told(tab)
    tab.click("Accept Chat")
    expect stage_of(luna, id) == :accepted and not is_told(tab)
  })
}

test "an Ask for that a change has put in the place of Accept is stopped once" {
  play(() => {
    (mori, luna) = (new_manager("Mori"), new_performer("Luna", 14))
    _ = add_own(luna, 4, 8)
    id = offer_job(mori, luna, 5, 2)
    tab = luna.open_tab(each("/", "/jobs/{id}"))
    rewrite(mori, id, chat(5, 8))
    expect becomes_true(10s, () => tab.is_visible("Ask for Sun, Mar 7"))
    tab.click("Ask for Sun, Mar 7")
    expect steps_of(luna, id) == [:propose, :change] and is_told(tab)
    tab.click("Ask for Sun, Mar 7")
    card = card_of(luna, id)
    expect card.stage == :declined and card.asked_date == march(7)
  })
}

test "an Accept that a change has put in the place of Withdraw is stopped once" {
  play(() => {
    (mori, luna) = (new_manager("Mori"), new_performer("Luna", 14))
    id = book(mori, luna, 5, 2)
    tab = luna.open_tab("/jobs/{id}")
    rewrite(mori, id, chat(5, 12))
    expect becomes_true(10s, () => tab.is_visible("Accept Chat"))
    tab.click("Accept Chat")
    expect stage_of(luna, id) == :waiting and is_told(tab)
    tab.click("Accept Chat")
    expect stage_of(luna, id) == :accepted
  })
}

test "the form for declining keeps what she typed through a mistake and a stopped press" {
  play(() => {
    (mori, luna) = (new_manager("Mori"), new_performer("Luna", 14))
    id = offer_job(mori, luna, 5, 2)
    tab = luna.open_tab("/")
    tab.click("Decline Chat")
    tab.type("Note for the managers (optional)", "I'm hoarse")
    tab.type("Ask for another date (optional)", "2027-02-09")
    tab.click("Decline job")
    expect tab.texts(css("dialog .field-error")) == ["That day has passed."]
    tab.type("Ask for another date (optional)", "2027-03-09")
    rewrite(mori, id, chat(5, 3))
    wait(3s)
    tab.click("Decline job")
    expect stage_of(luna, id) == :waiting and tab.has_text(css("dialog"), "has changed since")
    tab.click("Decline job")
    expect mori.open_tab("/").texts(css(".reply > *"))
      == ["Luna declined, and asked for Tue, Mar 9.", "I'm hoarse"]
  })
}

test "a double click on a changed job's Accept is one press, and is stopped" {
  play(() => {
    (mori, luna) = (new_manager("Mori"), new_performer("Luna", 14))
    id = offer_job(mori, luna, 5, 2)
    tab = luna.open_tab("/")
    rewrite(mori, id, chat(5, 12))
    expect becomes_true(10s, () => tab.is_visible("12 points"))
    tab.double_click("Accept Chat")
    expect stage_of(luna, id) == :waiting and is_told(tab)
  })
}

test "a change stops no press after a reload" {
  play(() => {
    (mori, luna) = (new_manager("Mori"), new_performer("Luna", 14))
    id = offer_job(mori, luna, 5, 2)
    tab = luna.open_tab("/")
    rewrite(mori, id, chat(5, 12))
    expect becomes_true(10s, () => tab.is_visible("12 points"))
    tab.reload()
    tab.click("Accept Chat")
    card = card_of(luna, id)
    expect (card.stage, card.offer.points) == (:accepted, 12) and not is_told(tab)
  })
}

test "a new proposal doesn't stop a card's own Accept" {
  play(() => {
    (mori, luna) = (new_manager("Mori"), new_performer("Luna", 14))
    ids = [4, 11].map(day => offer_job(mori, luna, day, 2, title: "March {day}"))
    tab = luna.open_tab("/")
    _ = offer_job(mori, luna, 18, 2, title: "March 18")
    expect becomes_true(10s, () => tab.is_visible("Accept March 18"))
    tab.click("Accept March 11")
    expect stages_of(luna, ids) == [:waiting, :accepted]
  })
}

// ## "Accept all that fit"

const accept_all = "Accept all that fit"

fn is_told_of_all(tab: BrowserTab) -> Bool {
  tab.has_text(css("body"), "Your proposals have changed, so none was accepted.")
}

fn expect_to_be_stopped(luna: TestClient, tab: BrowserTab) {
  waiting = luna.send(Server.inbox.waiting())
  tab.click(accept_all)
  expect luna.send(Server.inbox.waiting()) == waiting and is_told_of_all(tab)
}

test "Accept all is stopped if a manager has changed or added a proposal on the open screen" {
  play(() => {
    (mori, luna) = (new_manager("Mori"), new_performer("Luna", 14))
    ids = [offer_job(mori, luna, 4, 2), offer_job(mori, luna, 11, 2)]
    (tab, is_added) = (luna.open_tab("/"), each(false, true))
    if is_added {
      _ = offer_job(mori, luna, 18, 3, title: "Growling")
    } else {
      rewrite(mori, ids[1], chat(11, 5, title: "Growling"))
    }

    expect becomes_true(10s, () => tab.is_visible("Growling"))
    tab.click(accept_all)
    expect stages_of(luna, ids) == [:waiting, :waiting]
    tab.click(accept_all)
    expect tab.is_visible("Accepted {if is_added { 3 } else { 2 }} jobs, 7 points.")
  })
}

test "answering one card first doesn't stop Accept all for the rest" {
  play(() => {
    (mori, luna) = (new_manager("Mori"), new_performer("Luna", 14))
    for day in [4, 11, 18] { _ = offer_job(mori, luna, day, 2, title: "March {day}") }
    tab = luna.open_tab("/")
    if each(true, false) {
      tab.click("Accept March 11")
    } else {
      tab.click("Decline March 11")
      tab.click("Decline job")
    }

    expect tab.texts(css(".proposal h3 a")) == ["March 4", "March 18"]
    tab.click(accept_all)
    expect tab.is_visible("Accepted 2 jobs, 4 points.")
  })
}

test "clearing a day off stops Accept all only if that day's job was changed meanwhile" {
  play(() => {
    (mori, luna) = (new_manager("Mori"), new_performer("Luna", 14))
    luna.send(Server.days_off.mark(march(5), march(5), ""))
    ids = [5, 11, 18].map(day => offer_job(mori, luna, day, 2))
    (tab, is_changed) = (luna.open_tab("/"), each(true, false))
    if is_changed { rewrite(mori, ids[0], chat(5, 12)) }
    wait(3s)
    tab.click("Clear the day off on Fri, Mar 5")
    if is_changed { expect_to_be_stopped(luna, tab) }
    tab.click(accept_all)
    expect tab.is_visible("Accepted 3 jobs, {if is_changed { 16 } else { 6 }} points.")
  })
}

test "Accept all is stopped once by a change that was made before the button appeared" {
  play(() => {
    (mori, luna) = (new_manager("Mori"), new_performer("Luna", 14))
    id = offer_job(mori, luna, 5, 2)
    tab = luna.open_tab("/")
    rewrite(mori, id, chat(5, 12))
    expect becomes_true(10s, () => tab.is_visible("12 points"))
    _ = offer_job(mori, luna, 13, 2)
    expect becomes_true(10s, () => tab.is_visible(accept_all))
    expect_to_be_stopped(luna, tab)
    tab.click(accept_all)
    expect tab.is_visible("Accepted 2 jobs, 14 points.")
  })
}

test "Accept all is stopped once by a change or a new proposal that came during her own Accept" {
  play(() => {
    (mori, luna) = (new_manager("Mori"), new_performer("Luna", 14))
    ids = [4, 11, 18].map(day => offer_job(mori, luna, day, 2, title: "March {day}"))
    (tab, is_added) = (luna.open_tab("/"), each(false, true))
    tab.set_network(each(:late_request(1s), :late_reply(1s)), only: "accept")
    tab.click("Accept March 4")
    if is_added { _ = offer_job(mori, luna, 25, 12) } else { rewrite(mori, ids[1], chat(11, 12)) }
    wait(3s)
    expect stage_of(luna, ids[0]) == :accepted
    expect_to_be_stopped(luna, tab)
    tab.click(accept_all)
    expect tab.is_visible(
      if is_added { "Accepted 3 jobs, 16 points." } else { "Accepted 2 jobs, 14 points." }
    )
  })
}

test "a change stops one press, and the next goes through even if it's of the other button" {
  play(() => {
    (mori, luna) = (new_manager("Mori"), new_performer("Luna", 14))
    ids = [4, 11].map(day => offer_job(mori, luna, day, 2, title: "March {day}"))
    tab = luna.open_tab("/")
    rewrite(mori, ids[1], chat(11, 12))
    expect becomes_true(10s, () => tab.is_visible("12 points"))
    (first, second) = each((accept_all, "Accept Chat"), ("Accept Chat", accept_all))
    tab.double_click(first)
    expect ids.all(id => stage_of(luna, id) == :waiting)
    tab.click(second)
    expect stage_of(luna, ids[1]) == :accepted
  })
}

test "a press that never got through has told her nothing, so the next is still stopped" {
  play(() => {
    (mori, luna) = (new_manager("Mori"), new_performer("Luna", 14))
    ids = [4, 11].map(day => offer_job(mori, luna, day, 2, title: "March {day}"))
    (tab, button) = (luna.open_tab("/"), each(accept_all, "Accept Chat"))
    rewrite(mori, ids[1], chat(11, 12))
    expect becomes_true(10s, () => tab.is_visible("12 points"))
    tab.set_network(:offline)
    tab.click(button)
    wait(1m)
    tab.set_network(:ok)
    wait(1m)
    tab.click(button)
    expect stage_of(luna, ids[1]) == :waiting and (is_told(tab) or is_told_of_all(tab))
    tab.click(button)
    expect stage_of(luna, ids[1]) == :accepted
  })
}

test "Accept all is stopped once if a manager cancels a proposal, or a job that was in one's way" {
  play(() => {
    (mori, luna) = (new_manager("Mori"), new_performer("Luna", 14))
    in_the_way = book(mori, luna, 25, 13)
    ids = [4, 11, 18, 26].map(day => offer_job(mori, luna, day, 2))
    tab = luna.open_tab("/")
    (canceled, message) =
      each((ids[0], "Accepted 2 jobs, 4 points."), (in_the_way, "Accepted 4 jobs, 8 points."))
    mori.send(Server.proposals.cancel(shown_to(mori, canceled), ""))
    wait(3s)
    expect_to_be_stopped(luna, tab)
    tab.click(accept_all)
    expect tab.is_visible(message)
  })
}

// ## Random sessions
// Luna has a week for each job, with own work of 8 points on the day before it. So at 8 points a
// job doesn't fit, and she's offered another date.

type Week = Int where 0 <= it <= 3
type Score = Int where it == 2 or it == 4 or it == 8

// A manager's change is drawn before her next move, or it may not be, or it comes while a save of
// hers is on its way.
type Timing = drawn | sudden | during_her_save

type Move =
  | change(week: Week, points: Score, timing: Timing)
  | change_and_change_back(week: Week, timing: Timing)
  | propose(points: Score, timing: Timing)
  | cancel(week: Week)
  | press_all(is_repeated: Bool)
  | press_first_button(week: Week)
  | press_decline(week: Week)
  | toggle_day_off(week: Week)
  | look_away
  | follow_link(week: Week)

// `is_changed` says that a manager changed it on her screen, and `is_new` that it appeared there.
// Each lasts until it has stopped a press.
data Watched {
  id: Text,
  points: Int = 2,
  stage: Stage = :waiting,
  is_changed: Bool = false,
  is_new: Bool = false,
}

// `opened` is the week whose job's own screen she's on, or none on her schedule. `is_disturbed`
// says that a manager has done something since she came there, or since Accept all was stopped.
data Session {
  mori: TestClient,
  luna: TestClient,
  tab: BrowserTab,
  jobs: List<Watched>,
  opened: Week? = none,
  is_disturbed: Bool = false,
}

fn day_in(week: Int) -> Int { 5 + 7 * week }

// Whether her screen has buttons for that job.
fn Session.shows(self, week: Week) -> Bool {
  stage = @jobs.get(week)?.stage else return false
  if @opened is none {
    stage == :waiting
  } else {
    @opened == week and stage is :waiting | :accepted
  }
}

fn Session.button(self, week: Week, position: Str) -> Text {
  card: Text = if @opened is none { ":has(a[href='/jobs/{@jobs[week].id}'])" } else { "" }
  css("article{card} .row > button:{position}-of-type")
}

fn Session.begin_save(self, timing: Timing) {
  if timing != :during_her_save or @opened is not none { return }
  @tab.set_network(:late_request(1s), only: "limits/set")
  @tab.click("Save limit")
}

fn Session.can_change(self, week: Week) -> Bool {
  week < @jobs.size and @jobs[week].stage != :canceled
}

fn Session.change(edit self, week: Week, scores: [Int], timing: Timing) {
  @begin_save(timing)
  for points in scores {
    rewrite(@mori, @jobs[week].id, chat(day_in(week), points))
    if points == @jobs[week].points and @jobs[week].stage != :declined { continue }
    if @shows(week) { @jobs[week].is_changed = true }
    is_appearing = @jobs[week].stage != :waiting
    if is_appearing { @jobs[week].is_new = true }
    (@jobs[week].points, @jobs[week].stage, @is_disturbed) = (points, :waiting, true)
    if timing == :drawn or is_appearing { wait(3s) }
  }

  if timing == :during_her_save { wait(3s) }
}

fn Session.shown_as_fitting(self) -> List<Int> {
  List
    .filled_by(@jobs.size, week => week)
    .filter(week => @shows(week) and @tab.texts(@button(week, "first")) == ["Accept"])
}

fn Session.press_all(edit self) {
  if not @tab.is_visible(accept_all) { return }
  fitting = @shown_as_fitting()
  is_unread = fitting.any(week => @jobs[week].is_changed or @jobs[week].is_new)
  @tab.click(accept_all)
  if is_told_of_all(@tab) {
    expect is_unread or @is_disturbed
    @is_disturbed = false
    for week in @shown_as_fitting() {
      (@jobs[week].is_changed, @jobs[week].is_new) = (false, false)
    }
  } else {
    expect not is_unread
    for week in fitting { @jobs[week].stage = :accepted }
  }
}

fn Session.answer(edit self, week: Week, is_by_dialog: Bool) {
  if not @shows(week) or @jobs[week].stage != :waiting { return }
  button = @button(week, if is_by_dialog { "last" } else { "first" })
  label = copy @tab.texts(button)[0]
  @tab.click(button)
  if label == "Decline" { @tab.click("Decline job") }

  edit watched = @jobs[week]
  expect is_told(@tab) == watched.is_changed
  if watched.is_changed {
    watched.is_changed = false
    if label == "Decline" { @tab.click("Back") }
  } else {
    watched.stage = if label == "Accept" { :accepted } else { :declined }
  }
}

fn Session.make(edit self, move: Move) {
  match move {
    :change(week, points, timing) => if @can_change(week) { @change(week, [points], timing) }
    :change_and_change_back(week, timing) => {
      if @can_change(week) { @change(week, [7, @jobs[week].points], timing) }
    }
    :propose(points, timing) => {
      if @jobs.size == 4 { return }
      @begin_save(timing)
      id = offer_job(@mori, @luna, day_in(@jobs.size), points)
      @jobs.push(Watched { id, points, is_new: true })
      @is_disturbed = true
      wait(3s)
    }
    :cancel(week) => {
      if not @can_change(week) { return }
      @mori.send(Server.proposals.cancel(shown_to(@mori, @jobs[week].id), ""))
      (@jobs[week].stage, @is_disturbed) = (:canceled, true)
      wait(3s)
    }
    :press_all(is_repeated) => {
      @press_all()
      if is_repeated { @press_all() }
    }
    :press_first_button(week) => @answer(week, is_by_dialog: false)
    :press_decline(week) => @answer(week, is_by_dialog: true)
    :toggle_day_off(week) => {
      if @opened is not none or @jobs.get(week)?.stage == :accepted { return }
      wait(3s)
      @tab.click(css(".calendar li:nth-child({day_in(week)}) .day-foot button"))
      if @tab.is_visible("Mark as off") { @tab.click("Mark as off") }
    }
    :look_away => {
      wait(3s)
      @tab.hide()
      wait(11m)
      @tab.show()
    }
    :follow_link(week) => {
      wait(3s)
      if @opened is not none {
        @tab.click("My schedule")
        (@opened, @is_disturbed) = (none, false)
        for edit watched in @jobs { watched.is_new = false }
      } else if @shows(week) {
        @tab.click(css(".proposal a[href='/jobs/{@jobs[week].id}']"))
        @opened = week
      }
    }
  }
}

test "a press is stopped once, and she's told, just when a manager has changed what it answers" (
  at_first: Week,
  moves: [Move; 20],
) {
  set_time_limit(5m)
  play(() => {
    (mori, luna) = (new_manager("Mori"), new_performer("Luna", 14))
    for week in 0..4 { _ = add_own(luna, day_in(week) - 1, 8) }
    jobs =
      List.filled_by(at_first + 1, week => Watched { id: offer_job(mori, luna, day_in(week), 2) })
    var session = Session { mori, luna, tab: luna.open_tab("/"), jobs }
    for move in moves {
      session.make(move)
      for watched in session.jobs { expect stage_of(luna, watched.id) == watched.stage }
    }
  })
}
