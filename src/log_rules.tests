// These tests pair changes with entries that are true of them, silent about them, and false.
import server/private_rows { Private }
import ../share/cutoffs { Needs }
import ../share/recovery { Details }
import ../share/skipper { Profile, Report }
import ./state {
  Call, Entry, answering, booking_of, broken_if_logged_as, entry_by, needing, noon, selkie,
}

// One change of each kind to the sample in state.tests.
table Change | recovery_id: Str {
  open       | "kelpie"
  describe   | "selkie"
  move       | "selkie"
  close      | "selkie"
  reopen     | "closed"
  confirm    | "selkie"
  release    | "booked"
  rule_out   | "booked"
  list       | "selkie"
  correct    | "selkie"
  renumber   | "selkie"
  restart    | "booked"
  remove     | "selkie"
  call       | "selkie"
}

fn una() -> Profile {
  Profile { name: "Una", boat: "Tern", needs: Needs { notice: 2, travel: 2 } }
}

fn ivar() -> Profile { needing(6, 4.01).profile }

fn Change.make(self, edit db: State) {
  id = @recovery_id
  match self {
    :open | :reopen => db.recoveries.put(id, Recovery { ..selkie(), open_since: noon })
    :describe =>
      db.recoveries.put(id, Recovery { ..selkie(), details: Details { glider: "Kelpie" } })
    :move => db.recoveries.put(id, Recovery { ..selkie(), deadline: noon + 9h })
    :close => db.recoveries.put(id, Recovery {
      ..selkie(),
      ending: Ending { fate: :lost, at: noon, note: "" },
    })
    :confirm => {
      db.recoveries.put(id, Recovery { ..selkie(), booking: booking_of("morag") })
      db.listings.put((id, "morag"), Listing { ..needing(6, 4), answer: :yes })
    }
    :release => db.recoveries.put(id, selkie())
    :rule_out => {
      db.recoveries.put(id, selkie())
      db.listings.put((id, "morag"), answering(:refused))
    }
    :list => db.listings.put((id, "una"), Listing { profile: una() })
    :correct => db.listings.put((id, "ivar"), Listing { profile: una() })
    :renumber => db.phones.put((id, "ivar"), Private("pilots", "123"))
    :restart => db.listings.put((id, "morag"), Listing { ..needing(1, 1), notice_changed_at: noon })
    :remove => db.listings.remove((id, "ivar"))
    :call => {
      last_call = Call { at: noon, caller_id: "ann", report: Report { outcome: :maybe } }
      db.listings.put((id, "ivar"), Listing { profile: ivar(), answer: :maybe, last_call })
    }
  }
}

table Change.event(self) -> Event {
  :open     => :opened(noon + 10h)
  :describe => :described(Details { glider: "Kelpie" })
  :move     => :deadline_moved(noon + 10h, noon + 9h, "")
  :close    => :closed(:lost, "")
  :reopen   => :reopened
  :confirm  => :confirmed(needing(6, 4).profile)
  :release  => :released(needing(1, 1).profile, "No crew.")
  :rule_out => :released_as_refusal(needing(1, 1).profile, "No crew.")
  :list     => :listed(una())
  :correct  => :corrected(ivar(), una())
  :renumber => :corrected(ivar(), ivar())
  :restart  => :notice_restarted(needing(1, 1).profile)
  :remove   => :removed(ivar())
  :call     => :called(ivar(), Report { outcome: :maybe })
}

fn broken_by(change: Change, event: Event) -> Text {
  broken_if_logged_as(change.recovery_id, event, db => change.make(edit db))
}

test "a change is saved with its own event, and with no other change's" {
  for change in Change.all {
    for other in Change.all {
      expect (broken_by(change, other.event()) == "") == (other == change)
    }
  }
}

test "the log says what each change was" {
  for change in Change.all {
    expect broken_by(change, :handover("All quiet.")).contains(match change {
      :confirm | :rule_out | :call => "an answer changes only"
      :restart => "latest promise"
      else => "what each change was"
    })
  }
}

test "a row's last call is in the log, under the caller's name and time" {
  report = Report { outcome: :no_answer }
  (call, event): (Call, Event) = each(
    (Call { at: noon, caller_id: "ann", report }, :handover("All quiet.")),
    (Call { at: noon, caller_id: "bo", report }, :called(needing(1, 1).profile, report)),
    (Call { at: noon - 1h, caller_id: "ann", report }, :called(needing(1, 1).profile, report)),
  )

  expect broken_if_logged_as("selkie", event, db => {
    db.listings.put(("selkie", "sam"), Listing { ..answering(:refused), last_call: call })
  }).contains("what each change was")
}

const made_up = "nothing that didn't happen"

test "an event isn't logged without its change" {
  for change in Change.all {
    id = if change is :reopen { "selkie" } else { change.recovery_id }
    expect broken_if_logged_as(id, change.event(), _ => {}).contains(made_up)
  }
}

test "a true entry doesn't excuse one beside it that has a detail wrong" {
  (change, event): (Change, Event) = each(
    (:open, :opened(noon + 9h)),
    (:describe, :described(Details { glider: "Kelpie", position: "Off Mull" })),
    (:move, :deadline_moved(noon + 11h, noon + 9h, "")),
    (:move, :deadline_moved(noon + 10h, noon + 8h, "")),
    (:close, :closed(:recovered, "")),
    (:close, :closed(:lost, "A note.")),
    (:confirm, :confirmed(ivar())),
    (:release, :released(una(), "No crew.")),
    (:release, :released_as_refusal(needing(1, 1).profile, "No crew.")),
    (:rule_out, :released_as_refusal(una(), "No crew.")),
    (:list, :listed(ivar())),
    (:correct, :corrected(needing(6, 4).profile, una())),
    (:correct, :corrected(ivar(), needing(6, 4).profile)),
    (:restart, :notice_restarted(una())),
    (:remove, :removed(needing(6, 4).profile)),
    (:call, :called(una(), Report { outcome: :maybe })),
    (:call, :called(ivar(), Report { outcome: :yes })),
  )

  expect broken_if_logged_as(change.recovery_id, change.event(), db => {
    change.make(edit db)
    db.log.insert((change.recovery_id, "3"), Entry { ..entry_by("ann"), event })
  }).contains(made_up)
}

test "a refusal that's in the log is in the row too" {
  last_call = Call { at: noon, caller_id: "ann", report: Report { outcome: :refused } }
  expect broken_if_logged_as("selkie", :called(ivar(), last_call.report), db => {
    db.listings.put(("selkie", "ivar"), Listing { profile: ivar(), last_call })
  }).contains(made_up)
}

test "nothing is logged as done that was so already, or that was left half done" {
  for event in [Event.described(selkie().details), :deadline_moved(noon + 10h, noon + 10h, "")] {
    expect broken_if_logged_as("selkie", event, _ => {}).contains(made_up)
  }

  unanswered = Event.called(needing(1, 1).profile, Report { outcome: :no_answer })
  expect broken_if_logged_as("selkie", each(:opened(noon + 10h), unanswered), _ => {})
    .contains(made_up)
  expect broken_if_logged_as("closed", :reopened, db => db.recoveries.put("closed", selkie()))
    .contains(made_up)
  expect broken_if_logged_as("selkie", Change.confirm.event(), db => {
    db.recoveries.put("selkie", Recovery { ..selkie(), booking: booking_of("morag") })
  }).contains(made_up)

  // Morag is confirmed already, and now says yes.
  last_call = Call { at: noon, caller_id: "ann", report: Report { outcome: :yes } }
  morag = Listing { ..answering(:yes), said_yes_at: noon, last_call }
  expect broken_if_logged_as("booked", :called(morag.profile, last_call.report), db => {
    db.listings.put(("booked", "morag"), morag)
    db.log.insert(("booked", "3"), Entry { ..entry_by("ann"), event: :confirmed(morag.profile) })
  }).contains(made_up)
}

test "closing a recovery doesn't change when it was opened" {
  expect broken_if_logged_as("selkie", Change.close.event(), db => {
    Change.close.make(edit db)
    _ = db.recoveries.update("selkie", saved => { saved.open_since = noon })
  }).contains(made_up)
}

test "a recovery isn't closed as it's opened, or given a new start, without the log saying so" {
  ending = Ending { fate: :lost, at: noon, note: "" }
  expect broken_if_logged_as("kelpie", Change.open.event(), db => {
    db.recoveries.put("kelpie", Recovery { ..selkie(), open_since: noon, ending })
  }).contains("what each change was")

  expect broken_if_logged_as("selkie", :handover("All quiet."), db => {
    db.recoveries.put("selkie", Recovery { ..selkie(), open_since: noon })
  }).contains("what each change was")
}
