// The arithmetic of the rolling limit, for one performer. A *stretch* is three days in a row, so
// each day is in three of them. A day's *load* is all the points that count against the limit: its
// own work, and the accepted jobs from every manager.
import time { DayNumber }
import ../share/scoring { Points }
import ./state { Limit }

// A schedule is only read for the days from `first` to `last`, and any other day would look free.
pub data Schedule {
  first: DayNumber,
  last: DayNumber,
  limit: Limit,
  loads: Map<Int, Size> = Map(),
  days_off: Set<Int> = Set(),
}

pub spec fn Schedule.covers(self, day: Int) -> Bool { @first <= day <= @last }

pub fn Schedule.load_on(self, day: Int) -> Size { @loads.get(day) else 0 }

// For work that's to be replaced. It does nothing if that day wasn't read.
pub fn Schedule.leave_out(edit self, day: Int, points: Int) {
  if @first - 2 <= day <= @last + 2 { @loads[day] = @load_on(day) - points }
}

pub fn Schedule.stretch_from(self, first: Int) -> Int {
  @load_on(first) + @load_on(first + 1) + @load_on(first + 2)
}

// The points in the fullest of the stretches that have this day in them.
pub fn Schedule.fullest_around(self, day: DayNumber) -> Int {
  max(@stretch_from(day - 2), max(@stretch_from(day - 1), @stretch_from(day)))
}

// The size of the largest job that could be accepted on this day.
pub fn Schedule.room_on(self, day: DayNumber) -> Int {
  proved require @covers(day)
  claim every points: Points { (points <= result) == @fits(day, points) }

  if @days_off.has(day) { 0 } else { max(0, @limit - @fullest_around(day)) }
}

pub fn Schedule.fits(self, day: DayNumber, points: Points) -> Bool {
  proved require @covers(day)
  claim result
    == (not @days_off.has(day)
      and every first in day - 2..=day { @total_with(first, day, points) <= @limit })

  // The harm to avoid: a job that fits never takes any stretch at all over the limit.
  claim if result {
    every first: Int {
      if @total_with(first, day, 0) <= @limit { @total_with(first, day, points) <= @limit }
    }
  }

  not @days_off.has(day) and @fullest_around(day) + points <= @limit
}

// What the stretch from `first` would come to if `points` were added on `day`. The claims go by
// this, and share no arithmetic with the code.
pub spec fn Schedule.total_with(self, first: Int, day: Int, points: Int) -> Int {
  (@loads.get(first) else 0)
    + (@loads.get(first + 1) else 0)
    + (@loads.get(first + 2) else 0)
    + (if first <= day <= first + 2 { points } else { 0 })
}

// Returns the day from `first` to `last` that has room for the job and is nearest to `wanted`. Of
// two that are equally near it's the later, which gives more notice.
pub fn Schedule.nearest_fit(
  self,
  wanted: DayNumber,
  points: Points,
  first: DayNumber,
  last: DayNumber,
) -> DayNumber? {
  proved require @covers(first) and @covers(last)
  claim (result is none) == every day in first..=last { not @fits(day, points) }
  claim if result is some(found) {
    first <= found <= last and @fits(found, points) and every day in first..=last {
      if @fits(day, points) { is_as_good(found, day, wanted) }
    }
  }

  var nearest: DayNumber? = none
  for day in first..=last {
    is_nearer = nearest is not some(found) or (day - wanted).abs() <= (found - wanted).abs()
    if is_nearer and @fits(day, points) { nearest = day }
  }

  nearest
}

spec fn is_as_good(found: Int, other: Int, wanted: Int) -> Bool {
  (found_gap, other_gap) = ((found - wanted).abs(), (other - wanted).abs())
  found_gap < other_gap or (found_gap == other_gap and found >= other)
}
