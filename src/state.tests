// These tests break each rule in `State.rules` on purpose. The mutations never do, so nothing else
// would notice if a rule were weakened or removed.

// Luna is a performer, with a limit of 10.
fn sample_state() -> State {
  var sample = State {}
  sample.limits.put("luna", 10)
  sample
}

table role_of(user_id: Str) -> Role {
  "admin"          => :admin
  "mori" or "sato" => :manager
  else             => :performer
}

// Returns the name of the rule that this edit breaks, or "" if it's allowed.
fn broken_by(user_id: Str, make_edit: fn(edit State)) -> Text {
  before = sample_state()
  var after = copy before
  var tx = saved_state.fake_tx(user_id, Moment.epoch(), role_of(user_id).rank())
  make_edit(edit after)
  saved_state.run_rules(before, after, edit tx)
  if tx.broken_rule is some(rule) { "{rule.text()}" } else { "" }
}

test "only an admin sets someone else's name" {
  expect broken_by(each("luna", "admin"), db => db.names.put("luna", "Luna")) == ""
  expect broken_by(each("kai", "mori"), db => db.names.put("luna", "Luna"))
    == "only an admin sets someone else's name"
}

test "only a performer changes their own limit" {
  rule = "only a performer changes their own limit"
  expect broken_by("luna", db => db.limits.put("luna", 20)) == ""
  expect broken_by(each("kai", "mori", "admin"), db => db.limits.put("luna", 20)) == rule
  expect broken_by("admin", db => db.limits.remove("luna")) == rule
  expect broken_by("mori", db => db.limits.put("mori", 20)) == rule
}
