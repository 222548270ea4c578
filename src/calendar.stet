// The agency's calendar. Days are counted as numbers here, and are dates on the page.
import calls
import time { Date, DayNumber }
import tzdata

pub const days_ahead = 365

// Own work can be recorded, changed or removed for this many days after its date.
pub const days_back = 2

// The days on which jobs and days off can be put.
pub data OpenDays { today: DayNumber, last: DayNumber } where today <= last

pub fn today(time_zone: Str, now: Moment) -> DayNumber {
  zone = tzdata.load(time_zone) else panic("a zone is checked before it's saved")
  zone.to_local(now).date.day_number()
}

pub fn open_days(time_zone: Str, now: Moment) -> OpenDays {
  claim result.today == today(time_zone, now) and result.last == result.today + 365

  first = today(time_zone, now)
  OpenDays { today: first, last: first + days_ahead }
}

pub fn OpenDays.has(self, date: Date) -> Bool { @today <= date.day_number() <= @last }

// Refuses a date that isn't open, with a message for the form's field.
pub fn OpenDays.check(self, date: Date, field: Str) {
  claim succeeds == @has(date)

  if date.day_number() < @today { fail calls.invalid("That day has passed.", field: field) }
  if date.day_number() > @last {
    fail calls.invalid("Choose a day within a year from now.", field: field)
  }
}

// A day as it's written in a refusal, such as "March 4".
pub fn words_for(date: Date) -> Text { "{time.month_names[date.month - 1]} {date.day}" }

test "today is the agency's, and not UTC's" {
  evening = time.parse("2027-03-01T16:00:00Z") else never
  expect "{Date.from_day_number(today("UTC", evening))}" == "2027-03-01"
  expect "{Date.from_day_number(today("Asia/Tokyo", evening))}" == "2027-03-02"
}
