// Putting skippers on a call sheet, correcting them, and taking them off.
import calls { Edit, Seen }
import server/backend { Tx }
import server/private_rows { Private }
import ../share/answers { Answer }
import ../share/skipper { Phone, Profile }
import ./access
import ./logbook
import ./names { identity }
import ./rules
import ./state { Listing, Recovery, State }

pub data Contact { profile: Profile, phone: Phone = "" }

// Returns the skipper's id on this sheet.
export mutation add(edit db: State, edit tx: Tx, recovery_id: Text, contact: Contact) -> Text {
  _ = access.recovery_to_change(db, tx, recovery_id, :work_sheet)
  id = tx.new_id()
  check_not_listed(db, recovery_id, contact.profile, except: id)
  answer: Answer = if has_refused(db, recovery_id, contact.profile) {
    :refused
  } else {
    :not_called
  }

  db.listings.insert((recovery_id, id), Listing { profile: contact.profile, answer })
  db.phones.put((recovery_id, id), Private(access.phone_owner, contact.phone))
  logbook.record(edit db, edit tx, recovery_id, :listed(contact.profile))
  id
}

// `restarts_notice` counts the confirmed skipper's notice from now, even if its hours are the same.
export mutation update(
  edit db: State,
  edit tx: Tx,
  recovery_id: Text,
  id: Text,
  change: Edit<Contact>,
  restarts_notice: Bool = false,
) -> Contact {
  recovery = access.recovery_to_change(db, tx, recovery_id, :work_sheet)
  saved = access.listing(db, recovery_id, id)
  was = Contact {
    profile: saved.profile,
    phone: access.phone_to_edit(db, tx, recovery_id, id) else "",
  }

  contact = change.over(was)
  if restarts_notice and recovery.booking?.skipper_id != id {
    fail calls.invalid("{was.profile.name}'s boat isn't confirmed, so their notice hasn't begun.")
  }

  if contact == was and not restarts_notice { return contact }

  if identity(contact.profile) != identity(was.profile) {
    check_not_answered(saved)
    check_not_listed(db, recovery_id, contact.profile, except: id)
    check_not_refused(db, recovery_id, contact.profile)
  }

  // The confirmed skipper's name and boat stay exactly as the lead confirmed them.
  is_retyped = (contact.profile.name, contact.profile.boat) != (was.profile.name, was.profile.boat)
  if is_retyped { check_not_confirmed(recovery, id, saved.profile) }

  is_new_notice = restarts_notice or contact.profile.needs.notice != was.profile.needs.notice
  notice_changed_at: Moment? = if is_new_notice { tx.now } else { saved.notice_changed_at }
  db.listings.put((recovery_id, id), Listing {
    ..saved,
    profile: contact.profile,
    notice_changed_at,
  })

  if contact != was {
    db.phones.put((recovery_id, id), Private(access.phone_owner, contact.phone))

    // So the entry below is of a real change.
    prove contact.profile != was.profile
      or db.phones.get((recovery_id, id)) != (old db).phones.get((recovery_id, id))
    logbook.record(edit db, edit tx, recovery_id, :corrected(was.profile, contact.profile))
  }

  if restarts_notice {
    logbook.record(edit db, edit tx, recovery_id, :notice_restarted(contact.profile))
  }

  contact
}

export mutation remove(
  edit db: State,
  edit tx: Tx,
  recovery_id: Text,
  id: Text,
  seen: Seen<Listed>,
) {
  recovery = access.recovery_to_change(db, tx, recovery_id, :work_sheet)
  saved = access.listing(db, recovery_id, id)

  // This comes first, since neither a release nor a fresh screen would get past it.
  if saved.answer is :refused {
    fail calls.invalid(
      "{saved.profile.name} has refused, and stays on the sheet so that the next shift knows. If they've changed their mind, log that call first."
    )
  }

  check_not_confirmed(recovery, id, saved.profile)
  seen.check_unchanged(Listed { profile: saved.profile, answer: saved.answer })
  db.listings.remove((recovery_id, id))
  db.phones.remove((recovery_id, id))
  logbook.record(edit db, edit tx, recovery_id, :removed(saved.profile))
}

// What a pilot knew when they chose to remove a skipper, who may have said yes since.
pub data Listed { profile: Profile, answer: Answer }

fn check_not_answered(saved: Listing) {
  if saved.answer is :maybe | :yes | :refused {
    fail calls.invalid(
      "An answer is saved for {saved.profile.name} of {saved.profile.boat}, so this row keeps its name and boat. Add a new row for any other skipper or boat."
    )
  }
}

fn check_not_confirmed(recovery: Recovery, id: Str, profile: Profile) {
  if recovery.booking?.skipper_id == id {
    fail calls.invalid("{profile.name}'s boat is confirmed. A lead has to release it first.")
  }
}

// With two rows for one skipper, a refusal on one would leave the other looking like an option.
fn check_not_listed(db: State, recovery_id: Str, profile: Profile, except: Str) {
  claim succeeds == every id: Text {
    if id != except and db.listings.row((recovery_id, id)) is some(other) {
      identity(other.profile) != identity(profile)
    }
  }

  for row in db.listings.all().under(recovery_id) {
    other = row.value().profile
    if row.key().1 != except and identity(other) == identity(profile) {
      prove db.listings.row((recovery_id, row.key().1))?.profile == other
      fail calls.invalid("{other.name} of {other.boat} is already on this sheet.")
    }
  }
}

fn check_not_refused(db: State, recovery_id: Str, profile: Profile) {
  if has_refused(db, recovery_id, profile) {
    fail calls.invalid(
      "{profile.name} of {profile.boat} has refused. If they've changed their mind, add them to the sheet and log that call."
    )
  }
}

// Whether this skipper's last word was no. It asks the log, since an earlier build may have let
// their row be renamed.
fn has_refused(db: State, recovery_id: Str, profile: Profile) -> Bool {
  claim result == rules.last_word_is_no(db, recovery_id, identity(profile))

  wanted = identity(profile)
  for row in db.log.all().under(recovery_id).reversed() {
    invariant every id: Text {
      _rest.rows_left().get((recovery_id, id)) is not none
        or rules.settles_nothing(db, recovery_id, id, wanted)
    }

    prove db.log.row((recovery_id, row.key().1))?.event == row.value().event
    prove every id: Text {
      if id > row.key().1 { rules.settles_nothing(db, recovery_id, id, wanted) }
    }

    match row.value().event {
      :called(skipper, report) if identity(skipper) == wanted => {
        if report.outcome is :refused { return true }
        if report.outcome is :maybe | :yes { return false }
      }
      :released_as_refusal(skipper, _) if identity(skipper) == wanted => return true
      else => {}
    }
  }

  false
}
