// Random weeks at an agency, played against the server and against a slow, plain model of the
// brief. The model keeps no totals, and shares no code with the server.
import server/scenarios { TestClient, wait }
import ./answers
import ./days_off
import ./helpers {
  accept_job, add_own, card_of, change_own, days_of, days_seen_by, march, new_manager,
  new_performer, offer_job, own, read_by, read_together, seen_entry, set_limit, shown_to,
}
import ./inbox
import ./main { play }
import ./own_work
import ./proposals

type Day = Int where 1 <= it <= 9
type Effort = Int where 1 <= it <= 9

type Move =
  | book(day: Day, points: Effort, by_sato: Bool)
  | propose(day: Day, points: Effort)
  | accept_all
  | withdraw(pick: u8)
  | cancel(pick: u8)
  | toggle_day_off(day: Day, removes_own_work: Bool)
  | add_own(day: Day, points: Effort)
  | add_weekly(day: Day, points: Effort)
  | change_own(pick: u8, day: Day?, points: Effort)
  | remove_own(pick: u8, with_later: Bool)
  | change_limit(limit: Effort)
  | sleep

data Booking { id: Text, day: Int, points: Int, by_sato: Bool }

data OwnWork { id: Text, day: Int, points: Int, series: Text? = none }

data Model {
  today: Int = 1,
  limit: Int = 8,
  bookings: List<Booking> = [],
  proposals: List<Booking> = [],  // These are unanswered, in the order that they were sent.
  own_work: List<OwnWork> = [],
  days_off: List<Int> = [],
}

data Cast { mori: TestClient, sato: TestClient, luna: TestClient }

fn Model.fits(self, day: Int, points: Int) -> Bool {
  if day < @today or @days_off.has(day) { return false }
  [day - 2, day - 1, day].all(first => {
    in_stretch = @bookings.filter(booking => first <= booking.day <= first + 2)
    own_in_stretch = @own_work.filter(entry => first <= entry.day <= first + 2)
    in_stretch.sum(booking => booking.points) + own_in_stretch.sum(entry => entry.points) + points
      <= @limit
  })
}

fn Model.nearest(self, day: Int, points: Int) -> Int? {
  for distance in 1..20 {
    if @fits(day + distance, points) { return day + distance }
    if @fits(day - distance, points) { return day - distance }
  }

  none
}

fn Model.try_booking(edit self, cast: Cast, day: Int, points: Int, by_sato: Bool) {
  manager = if by_sato { cast.sato } else { cast.mori }
  if day < @today {
    expect offer_job(manager, cast.luna, day, points) fails e and e.kind is :invalid
    return
  }

  id = offer_job(manager, cast.luna, day, points)
  if @fits(day, points) {
    accept_job(cast.luna, id)
    @bookings.push(Booking { id, day, points, by_sato })
  } else {
    expect accept_job(cast.luna, id) fails e and e.kind is :invalid
    expect card_of(cast.luna, id).fit?.nearest == @nearest(day, points).map(it => march(it))
    @proposals.push(Booking { id, day, points, by_sato })
  }
}

fn Model.try_proposing(edit self, cast: Cast, day: Int, points: Int) {
  if day < @today { return }
  id = offer_job(cast.mori, cast.luna, day, points)
  @proposals.push(Booking { id, day, points, by_sato: false })
}

// It's as if she had pressed Accept on each that was shown as fitting, from the top.
fn Model.try_accepting_all(edit self, luna: TestClient) {
  shown = @proposals.filter(it => @fits(it.day, it.points)).sorted_by(it => it.day)
  var accepted = List<Booking>()
  for proposal in shown {
    if not @fits(proposal.day, proposal.points) { continue }
    @bookings.push(proposal)
    accepted.push(proposal)
  }

  @proposals.retain(it => not accepted.has(it))
  cards = luna.send(Server.inbox.waiting()).filter(card => card.fit?.verdict == :fits)
  tally =
    luna.send(Server.answers.accept_all(read_together(luna, cards.map(card => card.offer.id))))
  expect (tally.jobs, tally.points) == (accepted.size, accepted.sum(it => it.points))
  expect luna.send(Server.inbox.waiting()).map(card => card.offer.id)
    == @proposals.filter(it => it.day >= @today).sorted_by(it => it.day).map(it => it.id)
}

fn Model.try_dropping(edit self, cast: Cast, pick: u8, by_manager: Bool) {
  if @bookings.is_empty() { return }
  at = Int(pick) % @bookings.size
  booking = copy @bookings[at]
  manager = if booking.by_sato { cast.sato } else { cast.mori }
  reply = if by_manager {
    manager.post_call(Server.proposals.cancel(shown_to(manager, booking.id), ""))
  } else {
    cast.luna.post_call(Server.answers.withdraw(read_by(cast.luna, booking.id), none, ""))
  }

  is_allowed = if by_manager { booking.day > @today } else { booking.day >= @today }
  expect reply.status() == if is_allowed { 200 } else { 403 }
  if is_allowed { _ = @bookings.remove(at) }
}

fn Model.try_toggling(edit self, luna: TestClient, day: Int, removes_own_work: Bool) {
  is_off = @days_off.has(day)
  call = if is_off {
    Server.days_off.clear(march(day))
  } else {
    Server.days_off.mark(march(day), march(day), "", removes_own_work: removes_own_work)
  }

  has_plans = not is_off and day > @today and @own_work.any(entry => entry.day == day)
  is_allowed = day >= @today
    and @bookings.all(booking => booking.day != day)
    and (removes_own_work or not has_plans)
  expect luna.post_call(call).status() == if is_allowed { 200 } else { 400 }
  if not is_allowed { return }
  if has_plans { @own_work.retain(entry => entry.day != day) }
  if is_off { @days_off.retain(other => other != day) } else { @days_off.push(day) }
}

fn Model.takes_own(self, day: Int, points: Int) -> Bool {
  if day > @today { @fits(day, points) } else { @today - day <= 2 }
}

fn Model.try_adding(edit self, luna: TestClient, day: Int, points: Int) {
  if @takes_own(day, points) {
    @own_work.push(OwnWork { id: add_own(luna, day, points), day, points })
  } else {
    expect add_own(luna, day, points) fails e and e.kind is :invalid
  }
}

// The series runs until March 16.
fn Model.try_repeating(edit self, luna: TestClient, first: Int, points: Int) {
  days = [first, first + 7, first + 14].filter(day => day <= 16 and @fits(day, points))
  is_allowed = first > @today and not days.is_empty()
  adding = Server.own_work.add_weekly(own(march(first), points), march(16))
  expect luna.post_call(adding).status() == if is_allowed { 200 } else { 400 }
  if not is_allowed { return }
  shown = days_of(luna)
  ids = days.map(
    day => shown[day - 1].entries.first_where(it => @own_work.all(known => known.id != it.id))?.id
      else panic("it wasn't saved")
  )
  for i, day in days {
    @own_work.push(OwnWork { id: ids[i], day, points, series: ids[0] })
  }
}

// With no `new_day`, the entry keeps its date.
fn Model.try_changing(edit self, luna: TestClient, pick: u8, new_day: Day?, points: Int) {
  if @own_work.is_empty() { return }
  was = @own_work.remove(Int(pick) % @own_work.size)
  day: Int = if new_day is some(chosen) { chosen } else { was.day }
  adds_nothing = day == was.day and points <= was.points
  if @today - was.day <= 2 and (adds_nothing or @takes_own(day, points)) {
    change_own(luna, was.id, own(march(day), points))
    @own_work.push(OwnWork { ..was, day, points })
  } else {
    expect change_own(luna, was.id, own(march(day), points)) fails e
      and e.kind is :invalid | :forbidden
    @own_work.push(was)
  }
}

fn Model.try_removing(edit self, luna: TestClient, pick: u8, with_later: Bool) {
  if @own_work.is_empty() { return }
  gone = copy @own_work[Int(pick) % @own_work.size]
  seen = seen_entry(luna, gone.id)
  call = if with_later {
    Server.own_work.remove_with_later(seen)
  } else {
    Server.own_work.remove(seen)
  }

  is_allowed = @today - gone.day <= 2
  expect luna.post_call(call).status() == if is_allowed { 200 } else { 403 }
  if not is_allowed { return }
  @own_work.retain(entry => {
    is_later = gone.series is not none and entry.series == gone.series and entry.day > gone.day
    entry.id != gone.id and not (with_later and is_later)
  })
}

fn Model.make(edit self, cast: Cast, move: Move) {
  match move {
    :book(day, points, by_sato) => @try_booking(cast, day, points, by_sato)
    :propose(day, points) => @try_proposing(cast, day, points)
    :accept_all => @try_accepting_all(cast.luna)
    :withdraw(pick) => @try_dropping(cast, pick, by_manager: false)
    :cancel(pick) => @try_dropping(cast, pick, by_manager: true)
    :toggle_day_off(day, removes_own_work) => @try_toggling(cast.luna, day, removes_own_work)
    :add_own(day, points) => @try_adding(cast.luna, day, points)
    :add_weekly(day, points) => @try_repeating(cast.luna, day, points)
    :change_own(pick, day, points) => @try_changing(cast.luna, pick, day, points)
    :remove_own(pick, with_later) => @try_removing(cast.luna, pick, with_later)
    :change_limit(limit) => {
      set_limit(cast.luna, limit + 3)
      @limit = limit + 3
    }
    :sleep if @today < 7 => {
      wait(24h)
      @today += 1
    }
    :sleep => {}
  }
}

test "acceptances, own work, nearest dates and each day's room match the model" (moves: [Move; 40])
    with scenarios {
  set_time_limit(5m)
  play(() => {
    cast = Cast {
      mori: new_manager("mori"),
      sato: new_manager("sato"),
      luna: new_performer("luna", 8),
    }

    var model = Model {}
    for move in moves { model.make(cast, move) }

    days = days_seen_by(cast.mori, cast.luna)
    for day in model.today..=12 {
      room = List.filled_by(12, i => i + 1).count(points => model.fits(day, points))
      expect days[day - 1].room == room
    }

    for day in 1..=28 {
      entries = model.own_work.filter(entry => entry.day == day)
      expect days[day - 1].own_points == entries.sum(entry => entry.points)
    }
  })
}
