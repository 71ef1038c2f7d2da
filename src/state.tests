// These tests break each rule in `State.rules` on purpose. The mutations never do, so nothing else
// would notice if a rule were weakened or removed.

import ../share/cutoffs { Hours, Needs }

const noon = Moment.from_seconds(1_800_000_000)

fn selkie() -> Recovery {
  Recovery { details: Details { glider: "Selkie" }, deadline: noon + 10h }
}

fn needing(notice: Hours, travel: Hours) -> Listing {
  Listing { profile: Profile { name: "Morag", boat: "Petrel", needs: Needs { notice, travel } } }
}

fn sample() -> State {
  var saved = State {}
  saved.recoveries.insert("selkie", selkie())
  saved.listings.insert(("selkie", "morag"), needing(6, 2))
  saved.log.insert(("selkie", "1"), entry_by("bo"))
  saved
}

fn entry_by(author_id: Str, at: Moment = noon) -> Entry {
  Entry { at, author_id, event: :handover("All quiet.") }
}

// Like `broken_rule`, for an edit that's also put in the log.
fn broken_if_logged(role: Role, make_edit: fn(edit State)) -> Text {
  broken_rule(role, db => {
    make_edit(edit db)
    db.log.insert(("selkie", "2"), entry_by("ann"))
  })
}

fn move_deadline(edit db: State) {
  _ = db.recoveries.update("selkie", saved => { saved.deadline = noon + 9h })
}

// Returns the name of the rule that's broken if Ann makes this edit, or "" if it's allowed.
fn broken_rule(role: Role, make_edit: fn(edit State)) -> Text {
  before = sample()
  var after = copy before, tx = saved_state.fake_tx("ann", noon, role.rank())
  make_edit(edit after)
  saved_state.run_rules(before, after, edit tx)
  if tx.broken_rule is some(rule) { "{rule.text()}" } else { "" }
}

fn change_hours(edit db: State) { db.listings.put(("selkie", "morag"), needing(1, 2)) }
fn change_phone(edit db: State) { db.phones.put(("selkie", "morag"), Private("pilots", "123")) }

test "only a lead can set someone else's name" {
  expect broken_rule(:pilot, db => db.names.put("ann", "Ann")) == ""
  expect broken_rule(:lead, db => db.names.put("bo", "Bo")) == ""
  expect broken_rule(:pilot, db => db.names.put("bo", "Bo")).contains("someone else's name")
}

test "only a lead opens or changes a recovery, and none is deleted" {
  expect broken_if_logged(:lead, move_deadline) == ""
  expect broken_if_logged(:pilot, move_deadline).contains("only a lead")
  expect broken_if_logged(:admin, db => db.recoveries.remove("selkie")).contains("none is deleted")
}

test "an observer changes nothing on a call sheet" {
  expect broken_if_logged(:pilot, _ => {}) == ""
  expect broken_if_logged(:observer, _ => {}).contains("an observer")
  expect broken_rule(:observer, change_hours).contains("an observer")
  expect broken_rule(:observer, change_phone).contains("an observer")
}

test "the log only grows, with true names and times" {
  rule = "the log only grows"
  expect broken_rule(:admin, db => db.log.remove(("selkie", "1"))).contains(rule)
  expect broken_rule(:admin, db => db.log.put(("selkie", "1"), entry_by("ann"))).contains(rule)
  expect broken_rule(:admin, db => db.log.put(("selkie", "2"), entry_by("bo"))).contains(rule)
  backdated = entry_by("ann", at: noon - 1m)
  expect broken_rule(:admin, db => db.log.put(("selkie", "2"), backdated)).contains(rule)
}

test "every change to a recovery is in its log" {
  expect broken_rule(:lead, move_deadline).contains("in its log")
  expect broken_rule(:pilot, change_hours).contains("in its log")
  expect broken_rule(:pilot, change_phone).contains("in its log")
  expect broken_if_logged(:lead, db => db.recoveries.put("kelpie", selkie())).contains("in its log")
}
