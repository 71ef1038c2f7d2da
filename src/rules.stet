// The rules that `State.rules` holds every change to. The log's are in log_rules.stet. They're
// written apart from the mutations, and call none of their checks, so that one slip can't loosen
// both. Both do rely on `names.key` and on the roles' ranks.
import server/saved_state { Tx }
import ../share/answers { Answer, Outcome }
import ../share/cutoffs { Hours }
import ../share/events { Event }
import ../share/skipper { Profile, Report }
import ./log_rules { logs }
import ./names
import ./roles { Role }
import ./state { Booking, Call, Entries, Entry, Listing, State }

// ## Who may change what

pub fn names_are_own(before: State, after: State, tx: Tx) -> Bool {
  tx.role >= Role.lead.rank()
    or after.names.all_changes(before.names, (member_id, _, _) => member_id == tx.user_id)
}

pub fn leads_change_recoveries(before: State, after: State, tx: Tx) -> Bool {
  after.recoveries.all_changes(before.recoveries, (_, _, saved) => {
    tx.role >= Role.lead.rank() and saved is not none
  })
}

pub fn pilots_work_sheets(before: State, after: State, tx: Tx) -> Bool {
  tx.role >= Role.pilot.rank()
    or (after.listings.all_changes(before.listings, (_, _, _) => false)
      and after.phones.all_changes(before.phones, (_, _, _) => false)
      and after.log.all_changes(before.log, (_, _, _) => false))
}

// Every change has to be logged, so keeping the log still keeps the rest still too.
pub fn closed_recoveries_rest(before: State, after: State) -> Bool {
  after.log.all_changes(before.log, (key, _, _) => {
    before.recoveries.get(key.0)?.ending is none or after.recoveries.get(key.0)?.ending is none
  })
}

// ## Duty

// A lead takes someone else off duty by disabling them, and an admin by making them an observer.
pub fn duty_is_chosen(before: State, after: State, tx: Tx) -> Bool {
  after.on_duty.all_changes(before.on_duty, (member_id, _, since) => {
    (member_id == tx.user_id and tx.role >= Role.pilot.rank())
      or (since is none and tx.role >= Role.lead.rank())
  })
}

// Any change to a recovery has to be in its log.
pub fn duty_leaves_sheets_alone(before: State, after: State) -> Bool {
  after.on_duty.all_changes(before.on_duty, (_, _, _) => false)
    or after.log.all_changes(before.log, (_, _, _) => false)
}

// ## Alerts

// While an alert stands, nobody is down for it twice, and a mail that was sent isn't forgotten.
pub fn alerts_are_mailed_once(before: State, after: State) -> Bool {
  after.alerts.all_changes(before.alerts, (_, earlier, later) => {
    raised = later else return true
    if Set.of(raised.mailings.map(it => copy it.member_id)).size < raised.mailings.size {
      return false
    }

    was = earlier else return true
    was.id == raised.id and was.mailings.all(it => it.sent_at is none or raised.mailings.has(it))
  })
}

// ## The confirmed boat

pub fn boat_is_not_replaced(before: State, after: State) -> Bool {
  after.recoveries.all_changes(before.recoveries, (_, was, saved) => {
    was?.booking is none or saved?.booking is none or was?.booking == saved?.booking
  })
}

// This asks it of the sheet both as it was and as it's left, so a change can't make room for its
// own confirmation, or confirm a boat and make it late.
pub fn boats_are_confirmed_in_time(before: State, after: State, tx: Tx) -> Bool {
  after.recoveries.all_changes(before.recoveries, (id, was, saved) => {
    booking = saved?.booking else return true
    if was?.booking == booking { return true }

    could_go(before, id, booking.skipper_id, tx.now)
      and could_go(after, id, booking.skipper_id, tx.now)
      and booking.at == tx.now
      and booking.lead_id == tx.user_id
  })
}

// This adds the hours up to an arrival, and doesn't trust the code that works out a cutoff.
fn could_go(db: State, recovery_id: Str, id: Str, now: Moment) -> Bool {
  recovery = db.recoveries.get(recovery_id) else return false
  listing = db.listings.get((recovery_id, id)) else return false
  hours = listing.profile.needs.notice + listing.profile.needs.travel
  now + 1h / 100 * hours.units <= recovery.deadline and listing.answer != :refused
}

// The rule above sees to it that they're listed when they're confirmed.
pub fn confirmed_skipper_is_listed(before: State, after: State) -> Bool {
  after.listings.all_changes(before.listings, (key, earlier, later) => {
    was = earlier else return true
    if after.recoveries.get(key.0)?.booking?.skipper_id != key.1 { return true }
    listing = later else return false
    listing.profile.name == was.profile.name and listing.profile.boat == was.profile.boat
  })
}

// A new or restarted notice, or a fresh yes, is a promise that's made now, so it can't have a boat
// leaving in the past. Nothing else in a row is a promise, or moves the moment of casting off.
// The yes that follows a reopening isn't dated in the row, and history.stet finds it in the log.
pub fn notice_runs_from_latest_promise(before: State, after: State, tx: Tx) -> Bool {
  after.listings.all_changes(before.listings, (key, earlier, later) => {
    (some(was), some(listing)) = (earlier, later) else return true
    booking = before.recoveries.get(key.0)?.booking else return true
    if booking.skipper_id != key.1 { return true }

    (old_start, new_start) = (notice_start(booking, was), notice_start(booking, listing))
    is_promise = listing.profile.needs.notice != was.profile.needs.notice
      or logs(before, after, key.0, event => event == :notice_restarted(listing.profile))
      or (listing.answer == :yes and was.answer != :yes)

    // The old start is only later than now if the server's clock has been set back.
    if is_promise { tx.now <= new_start <= max(tx.now, old_start) } else { new_start == old_start }
  })
}

// The rule above starts at a confirmation. Before that, a time that's put in the future would make
// the boat look late as soon as it was confirmed.
pub fn promises_are_dated_when_made(before: State, after: State, tx: Tx) -> Bool {
  after.listings.all_changes(before.listings, (key, was, later) => {
    listing = later else return true
    is_new_yes = listing.answer is :yes and was?.answer != :yes
    is_new_notice = was?.profile.needs.notice != listing.profile.needs.notice
      or logs(before, after, key.0, event => event == :notice_restarted(listing.profile))
    (listing.said_yes_at == was?.said_yes_at or (is_new_yes and listing.said_yes_at == tx.now))
      and (listing.notice_changed_at == was?.notice_changed_at
        or (is_new_notice and listing.notice_changed_at == tx.now))
  })
}

// A confirmed skipper's notice is cut to record an early start. Kept once they have to be asked
// afresh, it would put their cutoff too late.
pub fn early_starts_are_undone(before: State, after: State) -> Bool {
  after.recoveries.all_changes(before.recoveries, (id, was, saved) => {
    booking = was?.booking else return true
    is_reopened = was?.ending is not none and saved?.ending is none
    if saved?.booking is not none and not is_reopened { return true }
    key = (copy id, copy booking.skipper_id)
    (some(earlier), some(later)) =
      (before.listings.get(key), after.listings.get(key)) else return false
    confirmed = notice_when_confirmed(before.log, id) else return false
    later.profile.needs.notice == max(earlier.profile.needs.notice, confirmed)
      and later.profile.needs.travel == earlier.profile.needs.travel
  })
}

fn notice_when_confirmed(log: Entries, recovery_id: Str) -> Hours? {
  claim (result is none) == every id: Text { notice_in(log, recovery_id, id) is none }
  claim every id: Text {
    if is_latest_confirmation(log, recovery_id, id) { result == notice_in(log, recovery_id, id) }
  }

  claim result is none or any id: Text { is_latest_confirmation(log, recovery_id, id) }

  for row in log.all().under(recovery_id).reversed() {
    :confirmed(skipper) = row.value().event else continue
    prove is_latest_confirmation(log, recovery_id, row.key().1)
    return skipper.needs.notice
  }

  none
}

pub spec fn notice_in(log: Entries, recovery_id: Str, id: Str) -> Hours? {
  if log.row((recovery_id, id))?.event is some(:confirmed(skipper)) {
    skipper.needs.notice
  } else {
    none
  }
}

pub spec fn is_latest_confirmation(log: Entries, recovery_id: Str, id: Str) -> Bool {
  notice_in(log, recovery_id, id) is not none and every later: Text {
    if later > id { notice_in(log, recovery_id, later) is none }
  }
}

fn notice_start(booking: Booking, listing: Listing) -> Moment {
  max(
    booking.at,
    max(listing.said_yes_at else booking.at, listing.notice_changed_at else booking.at),
  )
}

// ## Answers

// Nobody has words put in their mouth. A new row can only start out as refused, if not uncalled.
pub fn answers_have_a_cause(before: State, after: State, tx: Tx) -> Bool {
  after.listings.all_changes(before.listings, (key, earlier, later) => {
    listing = later else return true
    was = earlier else return listing.answer is :not_called | :refused
    if listing.answer == was.answer { return true }

    was_booked = before.recoveries.get(key.0)?.booking?.skipper_id == key.1
    is_booked = after.recoveries.get(key.0)?.booking?.skipper_id == key.1
    logs(before, after, key.0, event => match event {
      :called(skipper, report) => skipper == was.profile
        and shows_latest_call(was, listing, report, tx)
        and leads_to(was.answer, report.outcome, listing.answer)
      :confirmed(skipper) =>
        skipper == was.profile and is_booked and not was_booked and listing.answer is :yes
      :released_as_refusal(skipper, _) =>
        skipper == was.profile and was_booked and not is_booked and listing.answer is :refused
      else => false
    })
  })
}

// Whether the row shows this call, or else keeps an unanswered one that was made after this answer.
pub fn shows_latest_call(was: Listing, listing: Listing, report: Report, tx: Tx) -> Bool {
  if listing.last_call == Call { at: tx.now, caller_id: tx.user_id, report } { return true }
  (some(kept), some(made_at)) = (was.last_call, report.made_at) else return false
  listing.last_call == kept
    and kept.report.outcome is :no_answer | :left_message
    and report.outcome is :maybe | :yes | :refused
    and made_at < (kept.report.made_at else kept.at)
}

// Whether a call with this outcome leaves a skipper with this answer.
pub fn leads_to(was: Answer, outcome: Outcome, answer: Answer) -> Bool {
  match outcome {
    :maybe => answer is :maybe
    :yes => answer is :yes
    :refused => answer is :refused
    :no_answer | :left_message => if was is :not_called {
      answer is :not_reached
    } else {
      answer == was
    }
  }
}

// A maybe, a yes or a refusal is one skipper's word about one boat.
pub fn answers_keep_their_skipper(before: State, after: State) -> Bool {
  after.listings.all_changes(before.listings, (_, earlier, later) => {
    (some(was), some(listing)) = (earlier, later) else return true
    is_named(listing.profile, who_is(was.profile))
      or (was.answer is :not_called | :not_reached and listing.answer is :not_called | :not_reached)
  })
}

pub fn refusals_stand(before: State, after: State, tx: Tx) -> Bool {
  after.listings.all_changes(before.listings, (key, earlier, later) => {
    was = earlier else return true
    if was.answer is not :refused { return true }
    listing = later else return false
    listing.answer is :refused or logs(before, after, key.0, event => {
      event is :called(skipper, report)
        and skipper == was.profile
        and report.outcome is :maybe | :yes
        and shows_latest_call(was, listing, report, tx)
    })
  })
}

// A call that's logged later may have been made earlier. By `answers_have_a_cause`, a call only
// changes an answer if it's logged as `:called`.
pub fn older_calls_hide_nothing(before: State, after: State) -> Bool {
  after.log.all_changes(before.log, (key, _, added) => {
    some(:called(skipper, report)) = added?.event else return true
    made_at = report.made_at else return true
    report.outcome is :no_answer | :left_message
      or not has_answered_since(before, key.0, who_is(skipper), made_at)
  })
    and after.listings.all_changes(before.listings, (_, earlier, later) => {
      (some(was), some(call)) = (earlier?.last_call, later?.last_call) else return true
      made_at = call.report.made_at else return true
      made_at >= (was.report.made_at else was.at)
    })
}

fn has_answered_since(db: State, recovery_id: Str, who: Who, time: Moment) -> Bool {
  claim result == any id: Text {
    db.log.row((recovery_id, id)) is some(entry) and is_answer_since(entry, who, time)
  }

  for row in db.log.all().under(recovery_id) {
    invariant every id: Text {
      _rest.rows_left().get((recovery_id, id)) is not none
        or not (db.log.row((recovery_id, id)) is some(entry) and is_answer_since(entry, who, time))
    }

    prove db.log.row((recovery_id, row.key().1)) == row.value()
    if is_answer_since(row.value(), who, time) { return true }
  }

  false
}

pub fn is_answer_since(entry: Entry, who: Who, time: Moment) -> Bool {
  match entry.event {
    :called(skipper, report) | :overtaken_call(skipper, report) => {
      is_answer = report.outcome is :maybe | :yes | :refused
      is_answer and (report.made_at else entry.at) > time and is_named(skipper, who)
    }
    :released_as_refusal(skipper, _) => entry.at > time and is_named(skipper, who)
    else => false
  }
}

// ## One row for each skipper

pub fn skippers_are_listed_once(before: State, after: State) -> Bool {
  after.listings.all_changes(before.listings, (key, earlier, later) => {
    who = newcomer(earlier, later) else return true
    after.listings.all().under(key.0).keys().all(other => {
      other == key or not (after.listings.get(other) is some(row) and is_named(row.profile, who))
    })
  })
}

// A name and a boat, however they were typed.
pub type Who = (Text, Text)

pub fn who_is(profile: Profile) -> Who { (names.key(profile.name), names.key(profile.boat)) }

pub fn is_named(profile: Profile, who: Who) -> Bool {
  names.key(profile.name) == who.0 and names.key(profile.boat) == who.1
}

// The skipper that a change puts on this row, by adding or renaming it.
fn newcomer(earlier: Listing?, later: Listing?) -> Who? {
  who = who_is((try later).profile)
  if earlier is some(was) and is_named(was.profile, who) { none } else { who }
}

// ## A refusal stays with its skipper

// `refusals_stand` covers the row that they refused on, and this covers any other.
pub fn refusals_follow_the_name(before: State, after: State) -> Bool {
  after.listings.all_changes(before.listings, (key, earlier, later) => {
    who = newcomer(earlier, later) else return true
    (later?.answer == :refused) == log_shows_refusal(before, key.0, who)
  })
}

fn log_shows_refusal(db: State, recovery_id: Str, who: Who) -> Bool {
  claim result == last_word_is_no(db, recovery_id, who)

  for row in db.log.all().under(recovery_id).reversed() {
    invariant every id: Text {
      _rest.rows_left().get((recovery_id, id)) is not none
        or settles_nothing(db, recovery_id, id, who)
    }

    event = row.value().event
    prove db.log.row((recovery_id, row.key().1))?.event == event
    prove every id: Text {
      if id > row.key().1 { settles_nothing(db, recovery_id, id, who) }
    }

    if is_no(event, who) { return true }
    if is_change_of_mind(event, who) { return false }
  }

  false
}

pub spec fn settles_nothing(db: State, recovery_id: Str, entry_id: Str, who: Who) -> Bool {
  event = db.log.row((recovery_id, entry_id))?.event
  not is_no(event, who) and not is_change_of_mind(event, who)
}

// Whether the log has a refusal from this skipper, with no maybe or yes after it.
pub spec fn last_word_is_no(db: State, recovery_id: Str, who: Who) -> Bool {
  any no: Text {
    is_no(db.log.row((recovery_id, no))?.event, who) and every later: Text {
      if later > no {
        not is_change_of_mind(db.log.row((recovery_id, later))?.event, who)
      }
    }
  }
}

fn is_no(event: Event?, who: Who) -> Bool {
  match event {
    some(:called(skipper, report)) => report.outcome is :refused and is_named(skipper, who)
    some(:released_as_refusal(skipper, _)) => is_named(skipper, who)
    else => false
  }
}

fn is_change_of_mind(event: Event?, who: Who) -> Bool {
  event is some(:called(skipper, report))
    and report.outcome is :maybe | :yes
    and is_named(skipper, who)
}
