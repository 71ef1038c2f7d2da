// These tests break each rule in `State.rules` on purpose. The mutations never do, so nothing else
// would notice if a rule were weakened or removed.

const noon = Moment.from_seconds(1_800_000_000)

fn selkie() -> Recovery {
  Recovery { details: Details { glider: "Selkie" }, deadline: noon + 10h }
}

fn sample() -> State {
  var saved = State {}
  saved.recoveries.insert("selkie", selkie())
  saved
}

// Returns the name of the rule that's broken if Ann makes this edit, or "" if it's allowed.
fn broken_rule(role: Role, make_edit: fn(edit State)) -> Text {
  before = sample()
  var after = copy before, tx = saved_state.fake_tx("ann", noon, role.rank())
  make_edit(edit after)
  saved_state.run_rules(before, after, edit tx)
  if tx.broken_rule is some(rule) { "{rule.text()}" } else { "" }
}

test "only a lead can set someone else's name" {
  expect broken_rule(:pilot, db => db.names.put("ann", "Ann")) == ""
  expect broken_rule(:lead, db => db.names.put("bo", "Bo")) == ""
  expect broken_rule(:pilot, db => db.names.put("bo", "Bo")).contains("someone else's name")
}

test "only a lead opens or changes a recovery, and none is deleted" {
  expect broken_rule(:lead, db => db.recoveries.put("kelpie", selkie())) == ""
  expect broken_rule(:pilot, db => db.recoveries.put("kelpie", selkie())).contains("only a lead")
  expect broken_rule(:admin, db => db.recoveries.remove("selkie")).contains("none is deleted")
}
