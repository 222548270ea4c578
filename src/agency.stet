// The agency's own setting, which an admin chooses.
import calls
import text_search
import tzdata
import server/backend { Now, Staff }
import ./calendar
import ./state { State }

export query time_zone(_: Staff, db: State) -> Text { db.time_zone }

export query find_time_zones(_: Staff, search: Text) -> List<Text> {
  words = search.replace(" ", "_")  // so that "New York" finds America/New_York
  var found = tzdata.names().filter(name => text_search.contains(name, words))
  found.truncate(50)
  found
}

export mutation set_time_zone(_: Staff, edit db: State, now: Now, zone: Text) {
  // Work that's done stays done, and work that isn't can still be withdrawn from.
  claim if succeeds {
    db.time_zone == zone and every id: Text { is_done(db, now, id) == is_done(old db, now, id) }
  }

  if tzdata.load(zone) is none {
    fail calls.invalid("Choose a time zone from the list.", field: "zone")
  }

  db.time_zone = zone
}

spec fn is_done(db: State, now: Moment, id: Str) -> Bool {
  db.jobs.row(id) is some(saved)
    and saved.status == :accepted
    and saved.day() < calendar.today(db.time_zone, now)
}
