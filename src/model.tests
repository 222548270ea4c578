// Random weeks at an agency, played against the server and against a slow, plain model of the
// brief. The model keeps no totals, and shares no code with the server.
import server/scenarios { TestClient, wait }
import ./answers
import ./board
import ./days_off
import ./helpers { accept_job, id_of, new_manager, new_performer, offer_job, seen_by }
import ./limits { set_limit }
import ./main { march, play }
import ./proposals
import ./jobs

type Day = Int where 1 <= it <= 9
type Effort = Int where 1 <= it <= 9

type Move =
  | book(day: Day, points: Effort, by_sato: Bool)
  | withdraw(pick: u8)
  | cancel(pick: u8)
  | toggle_day_off(day: Day)
  | change_limit(limit: Effort)
  | sleep

data Booking { id: Text, day: Int, points: Int, by_sato: Bool }

data Model {
  today: Int = 1,
  limit: Int = 8,
  bookings: List<Booking> = [],
  days_off: List<Int> = [],
}

data Cast { mori: TestClient, sato: TestClient, luna: TestClient }

fn Model.fits(self, day: Int, points: Int) -> Bool {
  if day < @today or @days_off.has(day) { return false }
  [day - 2, day - 1, day].all(first => {
    in_stretch = @bookings.filter(booking => first <= booking.day <= first + 2)
    in_stretch.sum(booking => booking.points) + points <= @limit
  })
}

fn Model.nearest(self, day: Int, points: Int) -> Int? {
  for distance in 1..20 {
    if @fits(day + distance, points) { return day + distance }
    if @fits(day - distance, points) { return day - distance }
  }

  none
}

fn Model.try_booking(edit self, cast: Cast, day: Int, points: Int, by_sato: Bool) {
  manager = if by_sato { cast.sato } else { cast.mori }
  if day < @today {
    expect offer_job(manager, cast.luna, day, points) fails e and e.kind is :invalid
    return
  }

  id = offer_job(manager, cast.luna, day, points)
  if @fits(day, points) {
    accept_job(cast.luna, id)
    @bookings.push(Booking { id, day, points, by_sato })
  } else {
    expect accept_job(cast.luna, id) fails e and e.kind is :invalid
    expect cast.luna.send(Server.jobs.one(id)).fit?.nearest
      == @nearest(day, points).map(it => march(it))
  }
}

fn Model.try_dropping(edit self, cast: Cast, pick: u8, by_manager: Bool) {
  if @bookings.is_empty() { return }
  at = Int(pick) % @bookings.size
  booking = copy @bookings[at]
  seen = seen_by(cast.luna, booking.id)
  manager = if booking.by_sato { cast.sato } else { cast.mori }
  reply = if by_manager {
    manager.post_call(Server.proposals.cancel(seen, ""))
  } else {
    cast.luna.post_call(Server.answers.withdraw(seen, none, ""))
  }

  is_allowed = if by_manager { booking.day > @today } else { booking.day >= @today }
  expect reply.status() == if is_allowed { 200 } else { 403 }
  if is_allowed { _ = @bookings.remove(at) }
}

fn Model.try_toggling(edit self, luna: TestClient, day: Int) {
  is_off = @days_off.has(day)
  call = if is_off {
    Server.days_off.clear(march(day))
  } else {
    Server.days_off.mark(march(day), march(day), "")
  }

  is_allowed = day >= @today and @bookings.all(booking => booking.day != day)
  expect luna.post_call(call).status() == if is_allowed { 200 } else { 400 }
  if not is_allowed { return }
  if is_off { @days_off.retain(other => other != day) } else { @days_off.push(day) }
}

fn Model.make(edit self, cast: Cast, move: Move) {
  match move {
    :book(day, points, by_sato) => @try_booking(cast, day, points, by_sato)
    :withdraw(pick) => @try_dropping(cast, pick, by_manager: false)
    :cancel(pick) => @try_dropping(cast, pick, by_manager: true)
    :toggle_day_off(day) => @try_toggling(cast.luna, day)
    :change_limit(limit) => {
      set_limit(cast.luna, limit + 3)
      @limit = limit + 3
    }
    :sleep if @today < 7 => {
      wait(24h)
      @today += 1
    }
    :sleep => {}
  }
}

test "acceptances, nearest dates and each day's room match the model" (moves: [Move; 24])
    with scenarios {
  set_time_limit(5m)
  play(() => {
    cast = Cast {
      mori: new_manager("mori"),
      sato: new_manager("sato"),
      luna: new_performer("luna", 8),
    }

    var model = Model {}
    for move in moves { model.make(cast, move) }

    days = cast.mori.send(Server.board.four_weeks(id_of(cast.luna), 0)).lane.days
    for day in model.today..=12 {
      room = List.filled_by(12, i => i + 1).count(points => model.fits(day, points))
      expect days[day - 1].room == room
    }
  })
}
