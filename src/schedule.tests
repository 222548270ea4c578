// `days` has the load on day 0, day 1 and so on.
fn schedule_of(limit: Limit, days: [Size], days_off: [Int] = []) -> Schedule {
  var schedule = Schedule { first: 0, last: 365, limit, days_off: Set.of(days_off) }
  for day, points in days { schedule.loads[day] = points }
  schedule
}

test "a job may reach the limit exactly, but not pass it" {
  schedule = schedule_of(10, [3, 0, 3])
  expect schedule.fits(1, 4) and not schedule.fits(1, 5)
}

test "work counts for two days on each side of it, and no further" {
  schedule = schedule_of(10, [0, 0, 0, 7])
  expect List.filled_by(7, day => schedule.room_on(day)) == [10, 3, 3, 3, 3, 3, 10]
}

test "work on both sides is only added up if one stretch has it all" {
  expect schedule_of(10, [6, 0, 0, 0, 6]).room_on(2) == 4
  expect schedule_of(10, [0, 4, 0, 4, 0]).room_on(2) == 2
}

test "there's no room on a day off, with a limit of 0, or in a stretch that's already over" {
  expect schedule_of(10, [], days_off: [1]).room_on(1) == 0
  expect schedule_of(10, [], days_off: [1]).room_on(2) == 10
  expect schedule_of(0, []).room_on(1) == 0
  expect schedule_of(5, [8]).room_on(2) == 0
}

test "the nearest day may be earlier or later, and a tie goes to the later" {
  schedule = schedule_of(10, [0, 0, 0, 0, 0, 9])
  expect [3, 4, 5, 6, 7].map(day => schedule.nearest_fit(day, 2, 0, 30) else -1) == [2, 2, 8, 8, 8]
}

test "the nearest day skips days off, and stays in the range" {
  schedule = schedule_of(10, [0, 0, 0, 0, 0, 9], days_off: [8, 9])
  expect schedule.nearest_fit(7, 2, 0, 30) == 10
  expect schedule.nearest_fit(3, 2, 3, 30) == 10
  expect schedule.nearest_fit(3, 2, 3, 9) is none
}

expect schedule_of(10, []).nearest_fit(5, 11, 0, 365) is none
