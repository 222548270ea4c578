// The agency's own setting, which an admin chooses.
import calls
import text_search
import tzdata
import unicode
import server/backend { Now, Staff }
import ./calendar
import ./searches
import ./state { State }

export query time_zone(_: Staff, db: State) -> Text { db.time_zone }

export query find_time_zones(_: Staff, search: Text) -> List<Text> {
  searches.check_is_short(search)
  words = unicode.trim(search).replace(" ", "_")  // so that "New York" finds America/New_York
  var found = tzdata.names().filter(name => text_search.contains(name, words))
  found.truncate(50)
  found
}

export mutation set_time_zone(_: Staff, edit db: State, now: Now, zone: Text) {
  // Work that has begun keeps counting, and work that isn't done can still be withdrawn from.
  claim succeeds
    == (tzdata.load(zone) is not none and every id: Text {
      has_begun(old db, zone, now, id) == has_begun(old db, (old db).time_zone, now, id)
        and is_done(old db, zone, now, id) == is_done(old db, (old db).time_zone, now, id)
    })

  claim if succeeds { db.time_zone == zone }

  if tzdata.load(zone) is none {
    fail calls.invalid("Choose a time zone from the list.", field: "zone")
  }

  if has_work_between(db, calendar.today(db.time_zone, now), calendar.today(zone, now)) {
    fail calls.invalid(
      "It's another date there, which would change which jobs have begun or are done. Try again at an hour when both zones have the same date.",
      field: "zone",
    )
  }

  db.time_zone = zone
}

// Whether a job is accepted for a day that has begun or passed by just one of these dates.
fn has_work_between(db: State, today: Int, other_today: Int) -> Bool {
  claim result == any id: Text {
    db.jobs.row(id) is some(saved)
      and saved.status == :accepted
      and ((saved.day() <= today) != (saved.day() <= other_today)
        or (saved.day() < today) != (saved.day() < other_today))
  }

  if today == other_today { return false }
  (first, last) = (min(today, other_today), max(today, other_today))
  between = db.jobs.all_by(it => it.day).from(first).through(last).to_list()
  prove every (id, saved) in between {
    db.jobs.row(id) == some(saved) and first <= saved.day() <= last
  }

  between.any(((_, saved)) => saved.status == :accepted)
}

spec fn has_begun(db: State, zone: Str, now: Moment, id: Str) -> Bool {
  db.jobs.row(id) is some(saved)
    and saved.status == :accepted
    and saved.day() <= calendar.today(zone, now)
}

spec fn is_done(db: State, zone: Str, now: Moment, id: Str) -> Bool {
  db.jobs.row(id) is some(saved)
    and saved.status == :accepted
    and saved.day() < calendar.today(zone, now)
}
