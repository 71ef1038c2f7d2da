// The rules that `State.rules` holds the log to. The next shift acts on what it says, and so does
// the server when a skipper is listed or renamed.
import server/saved_state { Tx }
import ../share/events { Event }
import ../share/recovery { Ending }
import ./overtaking_rules
import ./rules
import ./state { Listing, Recovery, State }

pub fn log_is_honest(before: State, after: State, tx: Tx) -> Bool {
  after.log.all_changes(before.log, (_, earlier, added) => {
    earlier is none
      and added is some(entry)
      and entry.author_id == tx.user_id
      and entry.at == tx.now
  })
}

// An entry's own time is the server's, by the rule above. A row's call is a copy of an entry's, by
// `call_is_described`.
pub fn calls_are_recent(before: State, after: State) -> Bool {
  after.log.all_changes(before.log, (_, _, added) => {
    entry = added else return true
    match entry.event {
      :called(_, report) | :overtaken_call(_, report) =>
        0 <= entry.at.micros() - (report.made_at else entry.at).micros() <= 86_400_000_000
      else => true
    }
  })
}

// The log's order says which word was a skipper's last. `tx.new_id` promises this, but not to a
// proof.
pub fn entries_go_last(before: State, after: State) -> Bool {
  after.log.all_changes(before.log, (key, _, _) => is_after_every_entry(before, key.0, key.1))
}

fn is_after_every_entry(db: State, recovery_id: Str, id: Str) -> Bool {
  claim result == every other: Text {
    if db.log.row((recovery_id, other)) is not none { other < id }
  }

  for newest in db.log.all().under(recovery_id).reversed() { return newest.key().1 < id }
  true
}

pub fn changes_are_logged(before: State, after: State) -> Bool {
  after.recoveries.all_changes(before.recoveries, (id, _, _) => has_new_entry(before, after, id))
    and after.listings.all_changes(
      before.listings,
      (key, _, _) => has_new_entry(before, after, key.0),
    )
    and after.phones.all_changes(before.phones, (key, _, _) => has_new_entry(before, after, key.0))
}

fn has_new_entry(before: State, after: State, recovery_id: Str) -> Bool {
  after.log.count_under(recovery_id) > before.log.count_under(recovery_id)
}

// Whether this change adds such an event to this recovery's log.
pub fn logs(before: State, after: State, recovery_id: Str, is_wanted: fn(Event) -> Bool) -> Bool {
  not after.log.all_changes(before.log, (key, _, added) => {
    not (key.0 == recovery_id and added is some(entry) and is_wanted(entry.event))
  })
}

// ## The log leaves nothing out

// `rules.answers_have_a_cause` does the same for a skipper's answer.
pub fn changes_are_described(before: State, after: State, tx: Tx) -> Bool {
  after.recoveries.all_changes(before.recoveries, (id, was, saved) => {
    saved is some(recovery) and recovery_is_described(before, after, id, was, recovery)
  })
    and after.listings.all_changes(before.listings, (key, was, saved) => {
      (was?.profile == saved?.profile or profile_is_described(before, after, key))
        and call_is_described(before, after, key, tx)
    })
    and after.phones.all_changes(
      before.phones,
      (key, _, _) => profile_is_described(before, after, key),
    )
}

fn recovery_is_described(
  before: State,
  after: State,
  id: Str,
  earlier: Recovery?,
  saved: Recovery,
) -> Bool {
  was = earlier
    else return saved.ending is none and logs(before, after, id, event => event is :opened(_))

  (was.details == saved.details or logs(before, after, id, event => event is :described(_)))
    and (was.deadline == saved.deadline
      or logs(before, after, id, event => event is :deadline_moved(_, _, _)))
    and (was.booking == saved.booking or logs(before, after, id, event => {
      event is :confirmed(_) | :released(_, _) | :released_as_refusal(_, _)
    }))
    and ((was.ending, was.open_since) == (saved.ending, saved.open_since)
      or logs(before, after, id, event => event is :closed(_, _) | :reopened))
}

fn profile_is_described(before: State, after: State, key: (Text, Text)) -> Bool {
  logs(before, after, key.0, event => match (before.listings.get(key), after.listings.get(key)) {
    (none, some(added)) => event == :listed(added.profile)
    (some(was), some(saved)) => event == :corrected(was.profile, saved.profile)
    (some(was), none) => event == :removed(was.profile)
    (none, none) => false
  })
}

fn call_is_described(before: State, after: State, key: (Text, Text), tx: Tx) -> Bool {
  saved = after.listings.get(key) else return true
  if saved.last_call == before.listings.get(key)?.last_call { return true }
  call = saved.last_call else return false
  call.at == tx.now
    and call.caller_id == tx.user_id
    and logs(before, after, key.0, event => event == :called(saved.profile, call.report))
}

// ## The log makes nothing up

pub fn entries_are_true(before: State, after: State, tx: Tx) -> Bool {
  after.log.all_changes(before.log, (key, _, added) => {
    added is some(entry) and has_happened(before, after, key.0, entry.event, tx)
  })
}

fn has_happened(before: State, after: State, id: Str, event: Event, tx: Tx) -> Bool {
  saved = after.recoveries.get(id) else return false
  was = before.recoveries.get(id)
    else return event == :opened(saved.deadline) and saved.open_since == tx.now
  match event {
    :opened(_) => false
    :described(details) => was.details != details and saved.details == details
    :deadline_moved(from, to, _) => from != to and was.deadline == from and saved.deadline == to
    :handover(_) => true
    :closed(fate, note) => was.ending is none
      and saved.ending == Ending { fate, at: tx.now, note }
      and saved.open_since == was.open_since
    :reopened => was.ending is not none and saved.ending is none and saved.open_since == tx.now
    :confirmed(skipper) => was.booking is none
      and booked(after, id, saved) is some(boat)
      and boat.profile == skipper
      and boat.answer is :yes
    :released(skipper, _) => saved.booking is none and booked(before, id, was)?.profile == skipper
    :released_as_refusal(skipper, _) => saved.booking is none
      and booked(before, id, was)?.profile == skipper
      and booked(after, id, was)?.answer == :refused
    :notice_restarted(skipper) => saved.booking == was.booking
      and booked(after, id, saved) is some(boat)
      and boat.profile == skipper
      and boat.notice_changed_at == tx.now
    :listed(skipper) =>
      has_row(after, id, (key, row) => { row.profile == skipper and not before.listings.has(key) })
    :corrected(from, to) => has_row(after, id, (key, row) => {
      row.profile == to
        and before.listings.get(key)?.profile == from
        and (from != to or after.phones.get(key) != before.phones.get(key))
    })
    :removed(skipper) =>
      has_row(before, id, (key, row) => { row.profile == skipper and not after.listings.has(key) })
    :called(skipper, report) => has_row(after, id, (key, row) => {
      row.profile == skipper
        and before.listings.get(key) is some(earlier)
        and rules.shows_latest_call(earlier, row, report, tx)
        and rules.leads_to(earlier.answer, report.outcome, row.answer)
    })
    :overtaken_call(skipper, report) => has_row(before, id, (key, row) => {
      row.profile == skipper
        and after.listings.get(key) == row
        and overtaking_rules.log_shows_overtaken(before.log, id, row, report)
    })
  }
}

fn booked(db: State, id: Str, recovery: Recovery) -> Listing? {
  db.listings.get((id, (try recovery.booking).skipper_id))
}

// This looks at the whole sheet, since a new phone number or a repeated call changes no row.
fn has_row(db: State, recovery_id: Str, is_wanted: fn((Text, Text), Listing) -> Bool) -> Bool {
  db.listings.all()
    .under(recovery_id)
    .keys()
    .any(key => { db.listings.get(key) is some(row) and is_wanted(key, row) })
}
