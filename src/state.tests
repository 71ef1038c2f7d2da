// These tests break each rule in `State.rules` on purpose. The mutations never do, so nothing else
// would notice if a rule were weakened or removed.

import ../share/answers { Outcome }
import ../share/cutoffs { Hours, Needs }
import ../share/skipper { Name }

pub const noon = Moment.from_seconds(1_800_000_000)

pub fn selkie() -> Recovery {
  Recovery { details: Details { glider: "Selkie" }, deadline: noon + 10h, open_since: noon - 1h }
}

pub fn needing(notice: Hours, travel: Hours) -> Listing {
  Listing { profile: Profile { name: "Morag", boat: "Petrel", needs: Needs { notice, travel } } }
}

// At noon, Morag is exactly at her cutoff, Ivar is just past his, and Sam has refused. The second
// recovery has its boat, and the third is over.
fn sample() -> State {
  var saved = State {}
  saved.recoveries.insert("selkie", selkie())
  saved.listings.insert(("selkie", "morag"), needing(6, 4))
  saved.listings.insert(("selkie", "ivar"), needing(6, 4.01))
  saved.listings.insert(("selkie", "sam"), Listing { ..needing(1, 1), answer: :refused })
  saved.log.insert(("selkie", "1"), entry_by("bo"))
  for i, event in earlier_answers() {
    saved.log.insert(("selkie", "1.{i}"), Entry { ..entry_by("bo"), event })
  }

  saved.recoveries.insert("booked", Recovery {
    ..selkie(),
    booking: Booking { ..booking_of("morag"), at: noon - 1h },
  })

  for id in ["morag", "ivar"] { saved.listings.insert(("booked", id), needing(1, 1)) }
  saved.log.insert(("booked", "1"), Entry {
    ..entry_by("ann"),
    event: :confirmed(needing(1, 1).profile),
  })

  saved.recoveries.insert("closed", Recovery {
    ..selkie(),
    ending: Ending { fate: :lost, at: noon, note: "" },
  })

  saved
}

// These skippers' rows have since been renamed. Only Cai has gone back on a refusal.
fn earlier_answers() -> List<Event> {
  (ada, bea, cai) = (named("Ada").profile, named("Bea").profile, named("Cai").profile)
  [
    :called(ada, Report { outcome: :yes }),
    :called(ada, Report { outcome: :refused }),
    :released_as_refusal(bea, "No crew."),
    :called(cai, Report { outcome: :refused }),
    :called(cai, Report { outcome: :maybe }),
    :called(ada, Report { outcome: :no_answer }),
  ]
}

pub fn booking_of(skipper_id: Str) -> Booking { Booking { skipper_id, at: noon, lead_id: "ann" } }

pub fn entry_by(author_id: Str, at: Moment = noon) -> Entry {
  Entry { at, author_id, event: :handover("All quiet.") }
}

// Like `broken_rule`, for an edit that's put in one recovery's log as this event.
pub fn broken_if_logged_as(
  id: Str,
  event: Event,
  make_edit: fn(edit State),
  role: Role = :lead,
) -> Text {
  broken_rule(role, db => {
    make_edit(edit db)
    db.log.insert((id, "2"), Entry { ..entry_by("ann"), event })
  })
}

// Like `broken_rule`, for an edit that comes with an entry which says nothing about it.
fn broken_if_logged(role: Role, make_edit: fn(edit State)) -> Text {
  broken_rule(role, db => {
    make_edit(edit db)
    for id in ["selkie", "booked"] { db.log.insert((id, "2"), entry_by("ann")) }
  })
}

fn move_deadline(edit db: State) {
  _ = db.recoveries.update("selkie", saved => { saved.deadline = noon + 9h })
}

// Returns the name of the rule that's broken if Ann makes this edit, or "" if it's allowed.
fn broken_rule(role: Role, make_edit: fn(edit State)) -> Text {
  broken_from(sample(), role, make_edit)
}

fn broken_from(before: State, role: Role, make_edit: fn(edit State)) -> Text {
  var after = copy before, tx = saved_state.fake_tx("ann", noon, role.rank())
  make_edit(edit after)
  saved_state.run_rules(before, after, edit tx)
  if tx.broken_rule is some(rule) { "{rule.text()}" } else { "" }
}

fn change_hours(edit db: State) { db.listings.put(("selkie", "morag"), needing(1, 2)) }
fn change_phone(edit db: State) { db.phones.put(("selkie", "morag"), Private("pilots", "123")) }

test "only a lead can set someone else's name" {
  expect broken_rule(:pilot, db => db.names.put("ann", "Ann")) == ""
  expect broken_rule(:lead, db => db.names.put("bo", "Bo")) == ""
  expect broken_rule(:pilot, db => db.names.put("bo", "Bo")).contains("someone else's name")
}

test "only a lead opens or changes a recovery, and none is deleted" {
  moved = Event.deadline_moved(noon + 10h, noon + 9h, "")
  expect broken_if_logged_as("selkie", moved, move_deadline) == ""
  expect broken_if_logged(:pilot, move_deadline).contains("only a lead")
  expect broken_if_logged(:admin, db => db.recoveries.remove("selkie")).contains("none is deleted")
}

test "an observer changes nothing on a call sheet" {
  expect broken_if_logged(:pilot, _ => {}) == ""
  expect broken_if_logged(:observer, _ => {}).contains("an observer")
  expect broken_rule(:observer, change_hours).contains("an observer")
  expect broken_rule(:observer, change_phone).contains("an observer")
}

test "the log only grows, with true names and times" {
  rule = "the log only grows"
  expect broken_rule(:admin, db => db.log.remove(("selkie", "1"))).contains(rule)
  expect broken_rule(:admin, db => db.log.put(("selkie", "1"), entry_by("ann"))).contains(rule)
  expect broken_rule(:admin, db => db.log.put(("selkie", "2"), entry_by("bo"))).contains(rule)
  backdated = entry_by("ann", at: noon - 1m)
  expect broken_rule(:admin, db => db.log.put(("selkie", "2"), backdated)).contains(rule)
}

test "a new entry goes at the end of its log" {
  rule = "at the end of its log"
  expect broken_rule(:pilot, db => db.log.put(("selkie", each("0", "1.25")), entry_by("ann")))
    .contains(rule)
  expect broken_rule(:pilot, db => db.log.put(("selkie", "2"), entry_by("ann"))) == ""
  expect broken_rule(:pilot, db => db.log.put(("booked", "1.25"), entry_by("ann"))) == ""
}

test "every change to a recovery is in its log" {
  expect broken_rule(:lead, move_deadline).contains("in its log")
  expect broken_rule(:pilot, change_hours).contains("in its log")
  expect broken_rule(:pilot, change_phone).contains("in its log")
  expect broken_if_logged(:lead, db => db.recoveries.put("kelpie", selkie())).contains("in its log")
}

fn broken_by_booking(id: Str, booking: Booking?) -> Text {
  broken_if_logged(:lead, db => db.recoveries.put(id, Recovery { ..selkie(), booking }))
}

test "a confirmed boat is released before another is confirmed" {
  released = Event.released(needing(1, 1).profile, "No crew.")
  expect broken_if_logged_as("booked", released, db => db.recoveries.put("booked", selkie())) == ""
  expect broken_by_booking("booked", booking_of("ivar")).contains("released before")
}

test "a boat is only confirmed in time, and not if it has refused" {
  (rule, morag) = ("only confirmed in time", booking_of("morag"))
  expect broken_by_confirming_with("morag", :yes) == ""
  expect broken_by_booking("selkie", booking_of(each("ivar", "sam", "nobody"))).contains(rule)
  expect broken_by_booking("selkie", Booking { ..morag, at: noon - 1h }).contains(rule)
  expect broken_by_booking("selkie", Booking { ..morag, lead_id: "bo" }).contains(rule)
}

// Confirms this skipper, and makes another edit in the same change.
fn broken_by_confirming(id: Str, make_edit: fn(edit State)) -> Text {
  broken_if_logged(:lead, db => {
    db.recoveries.put("selkie", Recovery { ..selkie(), booking: booking_of(id) })
    make_edit(edit db)
  })
}

test "a change can't make room for its own confirmation" {
  rule = "only confirmed in time"
  expect broken_by_confirming("ivar", db => db.listings.put(("selkie", "ivar"), needing(1, 1)))
    .contains(rule)
  expect broken_by_confirming("una", db => db.listings.put(("selkie", "una"), needing(1, 1)))
    .contains(rule)
  expect broken_by_confirming("ivar", db => {
    _ = db.recoveries.update("selkie", saved => { saved.deadline = noon + 11h })
  }).contains(rule)
}

test "a change can't confirm a boat and leave it late, refused or off the sheet" {
  rule = "only confirmed in time"
  spoiled = each(needing(6, 4.01), Listing { ..needing(6, 4), answer: :refused })
  expect broken_by_confirming("morag", db => db.listings.put(("selkie", "morag"), spoiled))
    .contains(rule)
  expect broken_by_confirming("morag", db => db.listings.remove(("selkie", "morag"))).contains(rule)
  expect broken_by_confirming("morag", move_deadline).contains(rule)
}

// Saves a skipper's row like this, and logs that as a correction.
fn broken_by_correcting(recovery_id: Str, id: Str, listing: Listing) -> Text {
  was = sample().listings.get((recovery_id, id)) else panic("not in the sample")
  event = Event.corrected(was.profile, listing.profile)
  broken_if_logged_as(
    recovery_id,
    event,
    db => db.listings.put((recovery_id, id), listing),
    role: :pilot,
  )
}

test "the confirmed skipper stays on the sheet, under the same name and boat" {
  removed = Event.removed(needing(1, 1).profile)
  expect broken_if_logged_as("booked", removed, db => db.listings.remove(("booked", "ivar"))) == ""
  expect broken_if_logged(:lead, db => db.listings.remove(("booked", "morag")))
    .contains("on the sheet")

  renamed = Listing { profile: Profile { ..needing(1, 1).profile, boat: "Tern" } }
  expect broken_by_correcting("booked", "morag", needing(1, 2)) == ""
  expect broken_if_logged(:pilot, db => db.listings.put(("booked", "morag"), renamed))
    .contains("same name")
}

// Logs a call to a skipper, and saves their row like this, with that as its last call.
pub fn broken_by_call(
  recovery_id: Str,
  id: Str,
  outcome: Outcome,
  listing: Listing,
  made_at: Moment? = none,
) -> Text {
  last_call = Call { at: noon, caller_id: "ann", report: Report { outcome, made_at } }
  broken_if_logged_as(recovery_id, :called(listing.profile, last_call.report), db => {
    db.listings.put((recovery_id, id), Listing { ..listing, last_call })
  })
}

pub fn answering(answer: Answer) -> Listing { Listing { ..needing(1, 1), answer } }

fn broken_by_confirmed(listing: Listing) -> Text {
  broken_if_logged(:pilot, db => db.listings.put(("booked", "morag"), listing))
}

test "the confirmed skipper's notice runs from their latest promise" {
  (rule, sooner, willing) =
    ("latest promise", needing(0, 1), Listing { ..needing(1, 1), answer: :yes })
  expect broken_by_correcting("booked", "morag", Listing { ..sooner, notice_changed_at: noon })
    == ""
  expect broken_by_call("booked", "morag", :yes, Listing { ..willing, said_yes_at: noon }) == ""
  expect broken_by_confirmed(each(sooner, needing(2, 1), willing)).contains(rule)
  expect broken_by_confirmed(Listing { ..sooner, notice_changed_at: noon + each(-1m, 1m) })
    .contains(rule)
  expect broken_by_confirmed(Listing { ..needing(1, 2), notice_changed_at: noon }).contains(rule)
  expect broken_by_correcting("booked", "ivar", sooner) == ""
}

test "a yes or a new notice is dated when it's saved, even before the skipper is confirmed" {
  (rule, sooner, willing) = ("dated when", needing(0, 1), answering(:yes))
  expect broken_by_correcting("booked", "ivar", Listing { ..sooner, notice_changed_at: noon }) == ""
  expect broken_by_call("booked", "ivar", :yes, Listing { ..willing, said_yes_at: noon }) == ""
  misdated = each(
    Listing { ..sooner, notice_changed_at: noon + 1h },
    Listing { ..willing, said_yes_at: noon + 1h },
    Listing { ..needing(1, 2), notice_changed_at: noon },
    Listing { ..needing(1, 2), said_yes_at: noon },
  )

  expect broken_by_correcting("booked", "ivar", misdated).contains(rule)
}

// Morag was confirmed with an hour's notice, and has `notice` now. This releases her or reopens her
// recovery, with new hours.
fn broken_by_asking_afresh(is_reopening: Bool, notice: Hours, afresh: Listing) -> Text {
  var before = sample()
  was = needing(notice, 1)
  before.listings.put(("booked", "morag"), was)
  booked = before.recoveries.get("booked") else panic("not in the sample")
  (recovery, cause): (Recovery, Event) = if is_reopening {
    ending = Ending { fate: :called_off, at: noon, note: "" }
    before.recoveries.put("booked", Recovery { ..booked, ending })
    (Recovery { ..booked, open_since: noon }, :reopened)
  } else {
    (selkie(), :released(was.profile, "Fog."))
  }

  broken_from(before, :lead, db => {
    db.recoveries.put("booked", recovery)
    db.log.insert(("booked", "2"), Entry { ..entry_by("ann"), event: cause })
    if afresh != was {
      notice_changed_at = if afresh.profile.needs.notice != notice { some(noon) } else { none }
      db.listings.put(("booked", "morag"), Listing { ..afresh, notice_changed_at })
      event = Event.corrected(was.profile, afresh.profile)
      db.log.insert(("booked", "3"), Entry { ..entry_by("ann"), event })
    }
  })
}

test "a release or a reopening puts a shortened notice back, and changes no other hours" {
  (rule, is_reopening) = ("puts a shortened notice back", each(false, true))
  expect broken_by_asking_afresh(is_reopening, 0.5, needing(1, 1)) == ""
  expect broken_by_asking_afresh(is_reopening, 2, needing(2, 1)) == ""
  expect broken_by_asking_afresh(is_reopening, 0.5, needing(each(0.5, 0.99, 2), 1)).contains(rule)
  expect broken_by_asking_afresh(is_reopening, 2, each(needing(1, 1), needing(2, 2))).contains(rule)
}

fn broken_by_sam(listing: Listing) -> Text {
  broken_if_logged(:admin, db => db.listings.put(("selkie", "sam"), listing))
}

fn wavering_after(outcome: Outcome, at: Moment = noon) -> Listing {
  last_call = Call { at, caller_id: "ann", report: Report { outcome } }
  Listing { ..needing(1, 1), answer: :maybe, last_call }
}

test "a refusal stays on the sheet until a later call changes it" {
  rule = "a refusal stays"
  expect broken_by_correcting("selkie", "sam", Listing { ..needing(2, 2), answer: :refused }) == ""
  expect broken_by_call("selkie", "sam", :maybe, answering(:maybe)) == ""
  expect broken_if_logged(:admin, db => db.listings.remove(("selkie", "sam"))).contains(rule)
  expect broken_by_sam(needing(1, 1)).contains(rule)
  expect broken_by_sam(wavering_after(each(:no_answer, :left_message, :refused))).contains(rule)
  expect broken_by_sam(wavering_after(:maybe, at: noon - 1h)).contains(rule)
}

test "a refusal isn't lifted by a call that's in its row, but not in the log under that skipper" {
  (rule, maybe) = ("a refusal stays", Report { outcome: :maybe })
  expect broken_by_sam(wavering_after(:maybe)).contains(rule)
  (id, event): (Str, Event) = each(
    ("booked", :called(needing(1, 1).profile, maybe)),
    ("selkie", :called(needing(6, 4).profile, maybe)),
    ("selkie", :called(needing(1, 1).profile, Report { outcome: :no_answer })),
  )

  expect broken_if_logged_as(id, event, db => {
    db.listings.put(("selkie", "sam"), wavering_after(:maybe))
    db.log.insert(("selkie", "3"), entry_by("ann"))
  }).contains(rule)
}

test "a call was made in the 24 hours before it's saved" {
  wavering = Listing { ..needing(6, 4), answer: :maybe }
  for made_at in [noon, noon - 24h] {
    expect broken_by_call("selkie", "morag", :maybe, wavering, made_at: made_at) == ""
  }

  for made_at in [noon + 1ms, noon - 24h - 1ms] {
    expect broken_by_call("selkie", "morag", :maybe, wavering, made_at: made_at)
      .contains("24 hours")
    overtaken = Event.overtaken_call(wavering.profile, Report { outcome: :yes, made_at })
    expect broken_if_logged_as("selkie", overtaken, _ => {}).contains("24 hours")
  }
}

// Returns the sample with a call to this skipper that was logged an hour ago. Morag is the
// confirmed one, since before that.
fn called_an_hour_ago(id: Str, outcome: Outcome) -> (State, Listing) {
  var saved = sample()
  _ = saved.log.update(("booked", "1"), entry => { entry.at = noon - 2h })
  profile = if id == "morag" { needing(1, 1).profile } else { named("Ivar").profile }
  last_call = Call { at: noon - 1h, caller_id: "bo", report: Report { outcome } }
  row = Listing { profile, answer: Answer.not_called.after(outcome), last_call }
  saved.listings.put(("booked", id), row)
  event = Event.called(profile, last_call.report)
  saved.log.insert(("booked", "1.1"), Entry { ..entry_by("bo", at: noon - 1h), event })
  (saved, row)
}

test "an older call replaces no answer and no call" {
  (id, was, outcome, is_older) =
    (each("ivar", "morag"), each(Outcome.all), each(Outcome.all), each(false, true))
  (before, row) = called_an_hour_ago(id, was)
  report = Report { outcome, made_at: if is_older { noon - 1h - 1ms } else { noon - 1h } }
  answer = row.answer.after(outcome)
  said_yes_at: Moment? = if answer is :yes and was is not :yes { noon } else { none }
  answered = Listing { ..row, answer, said_yes_at }
  ways: List<(Listing, Event)> = [
    (
      Listing { ..answered, last_call: Call { at: noon, caller_id: "ann", report } },
      :called(row.profile, report),
    ),
    (answered, :called(row.profile, report)),
    (row, :overtaken_call(row.profile, report)),
  ]

  broken = ways.map(((saved, event)) => broken_from(before, :pilot, db => {
    db.listings.put(("booked", id), saved)
    db.log.insert(("booked", "2"), Entry { ..entry_by("ann"), event })
  }))

  // It's the row's call, or it only gives the answer, or it's overtaken. No other way is saved.
  only_answers = was is :no_answer | :left_message and outcome is :maybe | :yes | :refused
  right_way = if not is_older { 0 } else if only_answers { 1 } else { 2 }
  for way, rule in broken { expect (rule == "") == (way == right_way) }
  if is_older { expect broken[0].contains("an older call") }
  if right_way != 2 { expect broken[2].contains("nothing that didn't happen") }
}

const answer_rule = "an answer changes only"

test "a call changes an answer only to what was said" {
  (outcome, said): (Outcome, Answer) = each(
    (:no_answer, :not_reached),
    (:left_message, :not_reached),
    (:maybe, :maybe),
    (:yes, :yes),
    (:refused, :refused),
  )

  for answer in [Answer.not_reached, :maybe, :yes, :refused] {
    broken = broken_by_call("booked", "ivar", outcome, answering(answer))
    expect if answer == said { broken == "" } else { broken.contains(answer_rule) }
  }
}

test "the rules allow a call just the one answer that it gives, whatever was said before" (
  was: Answer,
  outcome: Outcome,
  answer: Answer,
) {
  expect rules.leads_to(was, outcome, answer) == (answer == was.after(outcome))
}

test "an answer doesn't change without a call, and nobody is listed with a yes or a maybe" {
  listing = answering(each(:not_reached, :maybe, :yes))
  expect broken_if_logged(:lead, db => db.listings.put(("booked", each("ivar", "una")), listing))
    .contains(answer_rule)
}

// Confirms Morag, and saves this answer for one of the skippers.
fn broken_by_confirming_with(id: Str, answer: Answer) -> Text {
  broken_if_logged_as("selkie", :confirmed(needing(6, 4).profile), db => {
    db.recoveries.put("selkie", Recovery { ..selkie(), booking: booking_of("morag") })
    _ = db.listings.update(("selkie", id), listing => { listing.answer = answer })
  })
}

// Releases Morag, and saves this answer for one of the skippers.
fn broken_by_releasing_with(id: Str, answer: Answer, event: Event) -> Text {
  broken_if_logged_as("booked", event, db => {
    db.recoveries.put("booked", selkie())
    _ = db.listings.update(("booked", id), listing => { listing.answer = answer })
  })
}

test "a confirmation counts as that skipper's yes, and as nothing else" {
  expect broken_by_confirming_with("morag", :yes) == ""
  expect broken_by_confirming_with("morag", :maybe).contains(answer_rule)
  expect broken_by_confirming_with("ivar", :yes).contains(answer_rule)
}

test "a release counts as that skipper's refusal, but only if the log says so" {
  morag = needing(1, 1).profile
  as_refusal = Event.released_as_refusal(morag, "No crew.")
  expect broken_by_releasing_with("morag", :refused, as_refusal) == ""
  expect broken_by_releasing_with("morag", :maybe, as_refusal).contains(answer_rule)
  expect broken_by_releasing_with("ivar", :refused, as_refusal).contains(answer_rule)
  expect broken_by_releasing_with("morag", :refused, :released(morag, "No crew."))
    .contains(answer_rule)
}

test "a closed recovery doesn't change until it's reopened" {
  reopened = Recovery { ..selkie(), open_since: noon }
  expect broken_if_logged_as("closed", :reopened, db => db.recoveries.put("closed", reopened)) == ""

  expect broken_rule(:lead, db => {
    db.listings.put(("closed", "morag"), needing(1, 1))
    db.log.insert(("closed", "2"), entry_by("ann"))
  }).contains("a closed recovery")
}

fn named(name: Name, boat: Name = "Tern", answer: Answer = :not_called) -> Listing {
  Listing { profile: Profile { ..needing(1, 1).profile, name, boat }, answer }
}

fn broken_by_listing(recovery_id: Str, listing: Listing) -> Text {
  broken_if_logged_as(recovery_id, :listed(listing.profile), db => {
    db.listings.put((recovery_id, "new"), listing)
  })
}

test "a skipper and boat are on a sheet once" {
  rule = "on a sheet once"
  expect broken_by_listing("booked", each(named("Morag", "Tern"), named("Una", "Petrel"))) == ""
  expect broken_by_listing("booked", named(" MORAG", "petrel")).contains(rule)

  // A second row is added and another is renamed in one change, so neither name was there before.
  una = named("Una", "Tern")
  expect broken_if_logged_as("booked", :listed(una.profile), db => {
    for id in ["new", "ivar"] { db.listings.put(("booked", id), una) }
    event = Event.corrected(needing(1, 1).profile, una.profile)
    db.log.insert(("booked", "3"), Entry { ..entry_by("ann"), event })
  }).contains(rule)
}

test "an answer never passes to another skipper or boat" {
  (rule, other) = ("never passes", each(named("Angus", "Petrel"), named("Morag", "Skua")))
  expect broken_by_correcting("selkie", "ivar", other) == ""
  expect broken_by_correcting("selkie", "sam", named("MORAG", "Petrel", :refused)) == ""
  expect broken_by_correcting("selkie", "sam", Listing { ..other, answer: :refused }).contains(rule)

  // Nor can one change take a skipper's answer and then rename their row.
  (outcome, answer): (Outcome, Answer) = each((:maybe, :maybe), (:yes, :yes))
  last_call = Call { at: noon, caller_id: "ann", report: Report { outcome } }
  expect broken_if_logged_as("booked", :called(needing(1, 1).profile, last_call.report), db => {
    db.listings.put(("booked", "ivar"), Listing { ..other, answer, last_call })
  }).contains(rule)
}

test "a skipper who has refused is refused on any row that takes their name" {
  (rule, name): (Str, Name) = ("takes their name", each("Ada", "BEA"))
  expect broken_by_listing("selkie", named(name, answer: :refused)) == ""
  expect broken_by_listing("selkie", named(name)).contains(rule)
  expect broken_by_correcting("selkie", "ivar", named(name)).contains(rule)
}

test "nobody is listed as having refused unless that's their last word on that sheet" {
  (id, listing): (Str, Listing) = each(
    ("selkie", named("Cai")),
    ("selkie", named("Ada", boat: "Petrel")),
    ("booked", named("Ada")),
  )

  expect broken_by_listing(id, listing) == ""
  expect broken_by_listing(id, Listing { ..listing, answer: :refused }).contains("takes their name")
}

test "people put only themselves on duty, and that touches no sheet" {
  rule = "only a pilot, a lead or an admin goes on duty, and by their own choice"
  expect broken_rule(:pilot, db => db.on_duty.put("ann", noon)) == ""
  expect broken_rule(:observer, db => db.on_duty.put("ann", noon)) == rule
  expect broken_rule(:admin, db => db.on_duty.put("bo", noon)) == rule

  var with_bo = sample()
  with_bo.on_duty.put("bo", noon)
  expect broken_from(with_bo, :pilot, db => db.on_duty.remove("bo")) == rule
  expect broken_from(with_bo, :lead, db => db.on_duty.remove("bo")) == ""
  expect broken_if_logged(:lead, db => db.on_duty.put("ann", noon))
    == "duty changes no recovery or log"
}

fn broken_if_alert_becomes(raised: Raised?) -> Text {
  var before = sample()
  before.alerts.put(("selkie", "overdue"), Raised {
    id: "1",
    since: noon,
    mailings: [mailed("bo"), queued("cy")],
  })

  broken_from(before, :observer, db => {
    if raised is some(row) {
      db.alerts.put(("selkie", "overdue"), row)
    } else {
      db.alerts.remove(("selkie", "overdue"))
    }
  })
}

fn queued(member_id: Str) -> Mailing { Mailing { member_id, queued_at: noon } }
fn mailed(member_id: Str) -> Mailing { Mailing { ..queued(member_id), sent_at: noon } }

test "a mail that was sent is remembered until its alert ends" {
  (rule, raised) = ("nobody is mailed an alert twice", Raised { id: "1", since: noon })
  expect broken_if_alert_becomes(none) == ""
  expect broken_if_alert_becomes(Raised { ..raised, mailings: [mailed("bo"), queued("di")] }) == ""
  expect broken_if_alert_becomes(Raised { ..raised, mailings: [queued("bo")] }) == rule
  expect broken_if_alert_becomes(Raised { ..raised, mailings: [mailed("bo"), queued("bo")] })
    == rule
  expect broken_if_alert_becomes(Raised { ..raised, id: "2", mailings: [mailed("bo")] }) == rule
}
