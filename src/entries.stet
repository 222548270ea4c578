// The one place where own work is saved, so that its daily totals always follow.
import server/backend { User }
import server/private_rows { Private }
import ./access
import ./entry { Entry }
import ./fit_spec
import ./rules
import ./state { State }

pub fn add(edit db: State, user: User, id: Str, entry: Entry) {
  claim (old db).own_work.row(id) is none and access.own_entry(db, user, id) == entry
  claim db.own_work.differs_only_at((old db).own_work, id)
  claim db.own_points.differs_only_at((old db).own_points, (user.id, entry.day()))
  claim fit_spec.own_work_on(db, user.id, entry.day())
    == fit_spec.own_work_on(old db, user.id, entry.day()) + entry.points

  key = (user.id, Int(entry.day()))
  db.own_points.put(key, (db.own_points.get(key) else 0) + entry.points)
  db.own_work.insert(id, Private(user.id, entry))
}

pub fn remove(edit db: State, user: User, id: Str) {
  row = db.own_work.get(id) else panic("the caller has found it")
  entry = access.open_entry(user, row) else panic("the caller has checked whose it is")
  key = (user.id, Int(entry.day()))
  db.own_points.put(key, (db.own_points.get(key) else 0) - entry.points)
  db.own_work.remove(id)
}

pub fn remove_all(edit db: State, user: User, ids: [Text]) {
  claim every id: Text {
    identical(db.own_work.row(id), if ids.has(id) { none } else { (old db).own_work.row(id) })
  }

  claim every key: (Text, Int) {
    (db.own_points.row(key) else 0) <= ((old db).own_points.row(key) else 0)
  }

  claim keeps_totals(old db, db)

  for at, id in ids {
    invariant keeps_totals(old db, db)
    invariant every other: Text {
      identical(
        db.own_work.row(other),
        if ids[..at].has(other) { none } else { (old db).own_work.row(other) },
      )
    }

    remove(edit db, user, id)
  }
}

// Each day's total has moved by as much as its entries. The rule about those totals is proved from
// this, where a loop adds or removes several.
pub spec fn keeps_totals(before: State, after: State) -> Bool {
  after.own_points.has_same_origin(before.own_points) and every key: (Text, Int) {
    after.own_work.sum_change(before.own_work, row => if rules.total_key(row) == key {
      rules.points_of(row)
    } else {
      0
    }) == (after.own_points.row(key) else 0) - (before.own_points.row(key) else 0)
  }
}

// As with `bookings.changes_only`, each mutation of own work claims this.
pub spec fn changes_nothing_else(before: State, after: State) -> Bool {
  identical(after.jobs, before.jobs)
    and identical(after.limits, before.limits)
    and identical(after.days_off, before.days_off)
}

// ## Finding those that are removed together

// The ids of the user's own entries on the days from `first` to `last`.
pub fn ids_between(db: State, user: User, first: Int, last: Int) -> List<Text> {
  claim every id: Text {
    result.has(id)
      == (access.own_entry(db, user, id) is some(saved) and first <= saved.day() <= last)
  }

  var ids = List<Text>()
  for day in first..=last {
    invariant every id: Text {
      ids.has(id) == (access.own_entry(db, user, id) is some(saved) and first <= saved.day() < day)
    }

    ids.append(access.entry_ids_on(db, user, day))
  }

  ids
}

// The ids of the entries in the same series as `chosen`, which is the user's, that have a later
// date.
pub fn later_in_series(db: State, user: User, chosen: Entry) -> List<Text> {
  claim every id in result {
    access.own_entry(db, user, id) is some(saved) and follows(saved, chosen)
  }

  claim every id: Text {
    if access.own_entry(db, user, id) is some(saved) and follows(saved, chosen) { result.has(id) }
  }

  series_id = chosen.series_id else return []
  ids = access.entry_ids_in_series(db, user, series_id)
  ids.filter(id => access.find_entry(db, user, id) is some(found) and found.day() > chosen.day())
}

pub spec fn follows(later: Entry, earlier: Entry) -> Bool {
  earlier.series_id is not none
    and later.series_id == earlier.series_id
    and later.day() > earlier.day()
}
