import server/access_test { Customer }
import server/scenarios { anonymous }
import server/two_worlds
import ./account { joined, signed_in }
import ./limits { set_limit }
import ./main { march, play }
import ./helpers { book, offer_job, seen_by }
import ./people { invited }
import ./answers
import ./days_off

// This fails if a user can see or change what's another's, or use what's only for staff. It finds
// each export by itself.
test "each route keeps users apart" with scenarios {
  set_time_limit(5m)
  access_test.run(play, set_up_users, [
    :shared("/_calls/account/join"),
    :shared("/_calls/reset/*"),
  ])
}

// The test above lets a `:shared` route send anything. This one plays a scene twice, changing only
// a secret, and fails if any route then sends an outsider something different.
test "only an admin can tell what a member's email address is" with scenarios {
  set_time_limit(5m)
  two_worlds.run(play, worlds => {
    (admin, (bo, _)) = (signed_in("admin"), invited("bo", :manager))
    _ = worlds.secretly_either(
      owner: admin,
      outsiders: [bo, anonymous()],
      () => admin.post_call(Server.people.invite("Ann", "ann@example.com", :performer)),
      () => admin.post_call(Server.people.invite("Ann", "amy@example.com", :performer)),
    )
  })
}

const not_for_managers =
  "/_calls/people/* /_calls/limits/* /_calls/days_off/* /_calls/agency/* /_calls/answers/*"

// This is called for each of two performers, on one server.
fn set_up_users(name: Str) -> Customer {
  (performer, signed_out, admin) = (joined(name), joined("old-{name}"), signed_in("admin"))
  expect signed_out.post("/_calls/sign_out", "").status() == 204
  ((manager, _), (leaver, leaver_id)) =
    (invited("manager-{name}", :manager), invited("left-{name}", :admin))
  set_limit(performer, 12)
  performer.send(Server.days_off.mark(march(9), march(9), "{name} rests"))
  _ = offer_job(manager, performer, 4, 3, title: "{name} sings")
  _ = book(manager, performer, 6, 3, title: "{name} talks")
  declined_id = offer_job(manager, performer, 12, 3, title: "{name} plays")
  performer.send(Server.answers.decline(seen_by(performer, declined_id), none, "{name} is ill"))
  Customer {
    people: [performer],
    staff: [copy admin, copy manager],  // They may see every performer's work.
    staff_only: [
      "/_calls/people/*", "/_calls/agency/*", "/_calls/proposals/*", "/_calls/fit/*",
      "/_calls/inbox/follow_ups", "/_calls/board/week", "/_calls/board/performers",
    ],
    refused: [(signed_out, "/_calls/account/me"), (manager, not_for_managers)],
    leavers: [(leaver, admin.new_call(Server.people.set_disabled(leaver_id, true)))],
  }
}
