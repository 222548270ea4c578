// Who may see and do what. Queries and mutations ask these functions, and don't test the user
// themselves.
import calls
import server/backend { User }
import ./roles

pub fn check_is_performer(user: User) {
  if not roles.is_performer(user.role) {
    fail calls.forbidden("Only performers have a limit and days off, and each sets their own.")
  }
}
