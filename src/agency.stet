// The agency's own setting, which an admin chooses.
import calls
import text_search
import tzdata
import server/backend { Staff }
import ./state { State }

export query time_zone(_: Staff, db: State) -> Text { db.time_zone }

export query find_time_zones(_: Staff, search: Text) -> List<Text> {
  words = search.replace(" ", "_")  // so that "New York" finds America/New_York
  var found = tzdata.names().filter(name => text_search.contains(name, words))
  found.truncate(50)
  found
}

export mutation set_time_zone(_: Staff, edit db: State, zone: Text) {
  if tzdata.load(zone) is none {
    fail calls.invalid("Choose a time zone from the list.", field: "zone")
  }

  db.time_zone = zone
}
