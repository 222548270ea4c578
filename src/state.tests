// These tests break each rule in `State.rules` on purpose. The mutations never do, so nothing else
// would notice if a rule were weakened or removed.

// Luna is a performer, with a limit of 10, and has day 15 off.
fn sample_state() -> State {
  var sample = State {}
  sample.limits.put("luna", 10)
  take_off(edit sample, 15)
  sample
}

fn take_off(edit db: State, day: Int) {
  db.days_off.put(("luna", day), Private("luna", DayOff { note: "" }))
}

table role_of(user_id: Str) -> Role {
  "admin"          => :admin
  "mori" or "sato" => :manager
  else             => :performer
}

// Returns the name of the rule that this edit breaks, or "" if it's allowed.
fn broken_by(user_id: Str, make_edit: fn(edit State)) -> Text {
  before = sample_state()
  var after = copy before
  var tx = saved_state.fake_tx(user_id, Moment.epoch(), role_of(user_id).rank())
  make_edit(edit after)
  saved_state.run_rules(before, after, edit tx)
  if tx.broken_rule is some(rule) { "{rule.text()}" } else { "" }
}

test "only an admin sets someone else's name" {
  expect broken_by(each("luna", "admin"), db => db.names.put("luna", "Luna")) == ""
  expect broken_by(each("kai", "mori"), db => db.names.put("luna", "Luna"))
    == "only an admin sets someone else's name"
}

test "only a performer changes their own limit" {
  rule = "only a performer changes their own limit"
  expect broken_by("luna", db => db.limits.put("luna", 20)) == ""
  expect broken_by(each("kai", "mori", "admin"), db => db.limits.put("luna", 20)) == rule
  expect broken_by("admin", db => db.limits.remove("luna")) == rule
  expect broken_by("mori", db => db.limits.put("mori", 20)) == rule
}

test "only a performer changes their own days off" {
  rule = "only a performer changes their own days off"
  expect broken_by("luna", db => take_off(edit db, 20)) == ""
  expect broken_by(each("kai", "mori", "admin"), db => take_off(edit db, 20)) == rule
  expect broken_by("mori", db => db.days_off.remove(("luna", 15))) == rule
  expect broken_by("luna", db => db.days_off.put(("luna", 20), Private("kai", DayOff { note: "" })))
    == rule
}

test "only an admin chooses the time zone" {
  expect broken_by("admin", db => db.time_zone = "Asia/Tokyo") == ""
  expect broken_by(each("luna", "mori"), db => db.time_zone = "Asia/Tokyo")
    == "only an admin chooses the time zone"
}
