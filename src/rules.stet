// What each rule in `State.rules` means. Each function looks at one change, from `before` to
// `after`.
import server/saved_state { Tx }
import ./roles
import ./state { State }

pub fn names_are_own(before: State, after: State, tx: Tx) -> Bool {
  roles.is_admin(tx.role) or after.names.all_changes(before.names, (id, _, _) => id == tx.user_id)
}

pub fn limits_are_own(before: State, after: State, tx: Tx) -> Bool {
  after.limits.all_changes(before.limits, (performer_id, _, _) => is_made_by(tx, performer_id))
}

pub fn days_off_are_own(before: State, after: State, tx: Tx) -> Bool {
  after.days_off.all_changes(before.days_off, (key, _, day_off) => {
    is_made_by(tx, key.0) and (day_off is not some(row) or row.owner == key.0)
  })
}

fn is_made_by(tx: Tx, performer_id: Str) -> Bool {
  tx.user_id == performer_id and roles.is_performer(tx.role)
}
