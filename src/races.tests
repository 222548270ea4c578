// Calls that arrive at once. Each generated input is also run in its own order of the server's
// tasks, so this tries hundreds of orders where a fixed race gets a dozen.
import calls { Edit, Seen }
import tasks
import server/scenarios { Reply, TestClient }
import ./answers { ListedJob, Reading }
import ./days_off
import ./helpers {
  accept_job, card_of, days_of, limit_of, march, new_performer, offer_job, own, read_by,
  read_together, signed_in, stage_of,
}
import ./job { Status, Terms }
import ./jobs { JobCard }
import ./limits
import ./main { play }
import ./own_work
import ./proposals { ShownOffer }

// They're all in one stretch, and the limit is 10. Only `booked` has been accepted.
table Slot | day: Int | points: Int {
  early    | 3        | 6
  small    | 4        | 2
  booked   | 4        | 3
  late     | 5        | 6
}

// Each caller goes by the jobs as they were before the race.
type Racer =
  | accept(Slot)
  | accept_all(Slot, Slot)
  | rewrite(Slot)
  | cancel(Slot)
  | take_off(Slot)
  | withdraw
  | lower_limit
  | add_own(Slot)
  | take_off_over_own(Slot)

data Standing { status: Status, is_rewritten: Bool = false }

data Outcome {
  jobs: List<Standing>,
  is_off: List<Bool> = [false, false, false],
  own_points: List<Int> = [0, 0, 0],
  limit: Int = 10,
}

const start = Outcome {
  jobs: Slot.all.map(slot => Standing {
    status: if slot == :booked { :accepted } else { :proposed },
  }),
}

// Returns whether the call would succeed if it came next.
fn Outcome.take_turn(edit self, racer: Racer) -> Bool {
  match racer {
    :accept(slot) => {
      slot != :booked and @has_room(slot) and @move_on(slot, Standing { status: :accepted })
    }
    :accept_all(first, second) => {
      if [first, second].any(slot => slot == :booked or @has_moved_on(slot)) { return false }
      for slot in [first, second] { _ = @take_turn(:accept(slot)) }
      true
    }
    :add_own(slot) => {
      if not @has_room(slot) { return false }
      @own_points[slot.day - 3] += slot.points
      true
    }
    :rewrite(slot) => @move_on(slot, Standing { status: :proposed, is_rewritten: true })
    :cancel(slot) => @move_on(slot, Standing { status: :canceled })
    :withdraw => @move_on(:booked, Standing { status: :withdrawn })
    :take_off(slot) if @own_points[slot.day - 3] > 0 => false
    :take_off(slot) | :take_off_over_own(slot) => {
      if @accepted().any(other => other.day == slot.day) { return false }
      @own_points[slot.day - 3] = 0
      @is_off[slot.day - 3] = true
      true
    }
    :lower_limit => replace(edit @limit, 5) == 10
  }
}

fn Outcome.total(self) -> Int { @accepted().sum(slot => slot.points) + @own_points.sum() }

fn Outcome.has_room(self, slot: Slot) -> Bool {
  @total() + slot.points <= @limit and not @is_off[slot.day - 3]
}

fn Outcome.accepted(self) -> List<Slot> {
  Slot.all.filter(slot => @jobs[Int(slot)].status == :accepted)
}

fn Outcome.has_moved_on(self, slot: Slot) -> Bool { @jobs[Int(slot)] != start.jobs[Int(slot)] }

fn Outcome.move_on(edit self, slot: Slot, next: Standing) -> Bool {
  if @has_moved_on(slot) { return false }
  @jobs[Int(slot)] = next
  true
}

// Whether taking the calls one at a time, in some order, gives the same replies and the same end.
fn explains(so_far: Outcome, left: [(Racer, Bool)], end: Outcome) -> Bool {
  for i, (racer, has_succeeded) in left {
    var next = copy so_far
    if next.take_turn(racer) == has_succeeded and explains(next, left[..i] + left[i + 1..], end) {
      return true
    }
  }

  left.is_empty() and so_far == end
}

fn send(racer: Racer, boss: TestClient, luna: TestClient, cards: [JobCard]) -> Reply {
  seen = cards.map(card => Seen.of(Reading { offer: card.offer, steps: card.steps }))
  match racer {
    :accept(slot) => luna.post_call(Server.answers.accept(seen[Int(slot)]))
    :accept_all(first, second) => {
      listed = [first, second].map(slot => ListedJob {
        id: cards[Int(slot)].offer.id,
        steps: cards[Int(slot)].steps,
      })

      luna.post_call(Server.answers.accept_all(Seen.of(listed)))
    }
    :rewrite(slot) => {
      offer = cards[Int(slot)].offer
      edited = Edit.of(offer.terms, Terms { ..offer.terms, brief: "Growl." })
      boss.post_call(Server.proposals.change(offer.id, Seen.of(offer.status), edited))
    }
    :cancel(slot) => {
      shown = Seen.of(ShownOffer { offer: cards[Int(slot)].offer })
      boss.post_call(Server.proposals.cancel(shown, ""))
    }
    :withdraw => luna.post_call(Server.answers.withdraw(seen[Int(Slot.booked)], none, ""))
    :take_off(slot) => luna.post_call(Server.days_off.mark(march(slot.day), march(slot.day), ""))
    :take_off_over_own(slot) => luna.post_call(
      Server.days_off.mark(march(slot.day), march(slot.day), "", removes_own_work: true)
    )
    :add_own(slot) => luna.post_call(Server.own_work.add(own(march(slot.day), slot.points)))
    :lower_limit => luna.post_call(Server.limits.set(Edit.of(some(10), some(5))))
  }
}

test "two acceptances and any three other calls at once end as if they had taken turns" (
  first: Slot,
  second: Slot,
  others: [Racer; 3],
) with scenarios {
  set_time_limit(2m)
  play(() => {
    (boss, luna) = (signed_in("admin"), new_performer("luna", 10))
    ids = Slot.all.map(slot => offer_job(boss, luna, slot.day, slot.points))
    accept_job(luna, ids[Int(Slot.booked)])
    cards = ids.map(id => card_of(luna, id))
    racers: [Racer] = [others[0], :accept(first), others[1], :accept(second), others[2]]
    statuses =
      simulate(only: [], () => tasks.map_index(5, i => send(racers[i], boss, luna, cards).status()))
    expect statuses.all(status => status is 200 | 400 | 403 | 409)

    offers = ids.map(id => card_of(luna, id).offer)
    days = days_of(luna)
    end = Outcome {
      jobs: offers.map(offer => Standing {
        status: offer.status,
        is_rewritten: offer.terms.brief != "",
      }),
      is_off: days[2..5].map(day => day.is_off),
      own_points: days[2..5].map(day => day.own_points),
      limit: limit_of(luna) else never,
    }

    expect explains(start, List.filled_by(5, i => (racers[i], statuses[i] == 200)), end)
    expect days[4].rolling == end.total()
  })
}

test "of own work and an Accept that want the same room, exactly one succeeds" with scenarios {
  set_time_limit(2m)
  play(() => {
    kai = new_performer("Kai", 10)
    id = offer_job(signed_in("admin"), kai, 5, 8)
    (seen, own_at) = (read_by(kai, id), each(0, 1))
    statuses = simulate(only: [], () => tasks.map_index(2, i => {
      if i == own_at {
        kai.post_call(Server.own_work.add(own(march(4), 8))).status()
      } else {
        kai.post_call(Server.answers.accept(seen)).status()
      }
    }))

    expect statuses.sorted() == [200, 400]
    expect (stage_of(kai, id) == :accepted) == (statuses[own_at] == 400)
    expect days_of(kai)[4].rolling == 8
  })
}

test "of two presses of Accept all at once, one accepts the jobs and the other is refused"
    with scenarios {
  set_time_limit(2m)
  play(() => {
    kai = new_performer("Kai", 10)
    ids = [3, 4, 5].map(day => offer_job(signed_in("admin"), kai, day, 4))
    accepting = Server.answers.accept_all(read_together(kai, ids))
    replies = simulate(only: [], () => tasks.map_index(2, _ => kai.post_call(accepting)))
    expect replies.map(reply => reply.status()).sorted() == [200, 400]
    expect ids.map(id => kai.send(Server.jobs.history(id)).size) == [2, 2, 1]
  })
}
