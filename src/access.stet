// Who may see and do what. Queries and mutations ask these functions, and don't test the user
// themselves.
import calls
import server/backend { User }
import server/private_rows
import ./roles
import ./state { State }

pub fn check_is_performer(user: User) {
  if not roles.is_performer(user.role) {
    fail calls.forbidden("Only performers have a limit and days off, and each sets their own.")
  }
}

// Only its writer gets the note on a day off. Anyone else gets none.
pub fn day_off_note(db: State, user: User, performer_id: Str, day: Int) -> Text? {
  claim if result is not none { db.days_off.row((performer_id, day))?.owner == user.id }

  stored = try db.days_off.get((performer_id, day))
  stored.read(private_rows.read_as(user.id))?.note
}
