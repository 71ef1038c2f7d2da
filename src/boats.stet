// Confirming a recovery's one boat, and releasing it.
import calls { Seen }
import server/backend { Tx }
import ../share/answers { Answer }
import ../share/cutoffs { Deadline }
import ../share/events { Event }
import ../share/recovery { Reason }
import ../share/sheet { new_answer_code }
import ../share/skipper { Profile }
import ./access
import ./logbook
import ./roles { Role }
import ./history
import ./state { Booking, Listing, Recovery, State }

// All that a lead's choice of boat rests on, apart from the skipper's answer.
pub data Offer { deadline: Deadline, profile: Profile }

export mutation confirm(
  edit db: State,
  edit tx: Tx,
  recovery_id: Text,
  id: Text,
  seen: Seen<Offer>,
  seen_answer: Seen<Answer>,
) {
  // A lead whose screen is up to date, or has only missed a yes, gets any boat that can still go,
  // and gets that very one.
  claim succeeds
    == (tx.role >= Role.lead.rank()
      and is_on_offer(old db, recovery_id, id, seen.value, seen_answer.value, tx.now))
  claim if succeeds { db.recoveries.row(recovery_id)?.booking?.skipper_id == id }

  saved = access.recovery_to_change(db, tx, recovery_id, :decide)
  listing = access.listing(db, recovery_id, id)

  // This comes first, since it has more to say to an old screen than that something has changed.
  check_can_confirm(saved, listing, tx.now)
  seen.check_unchanged(Offer { deadline: saved.deadline, profile: listing.profile })
  if listing.answer is not :yes { seen_answer.check_unchanged(listing.answer) }

  booking = Booking { skipper_id: id, at: tx.now, lead_id: tx.user_id }
  db.recoveries.put(recovery_id, Recovery { ..saved, booking })
  db.listings.put((recovery_id, id), Listing { ..listing, answer: :yes })
  logbook.record(edit db, edit tx, recovery_id, :confirmed(listing.profile))
}

spec fn is_on_offer(
  db: State,
  recovery_id: Str,
  id: Str,
  seen: Offer,
  seen_answer: Answer,
  now: Moment,
) -> Bool {
  db.recoveries.row(recovery_id) is some(saved)
    and saved.ending is none
    and saved.booking is none
    and db.listings.row((recovery_id, id)) is some(listing)
    and listing.answer != :refused
    and now <= listing.profile.needs.cutoff(saved.deadline)
    and seen == Offer { deadline: saved.deadline, profile: listing.profile }
    and (listing.answer == :yes or listing.answer == seen_answer)
}

// The rules would all hold if every boat were refused, so this claims exactly when one is accepted.
fn check_can_confirm(saved: Recovery, listing: Listing, now: Moment) {
  claim succeeds
    == (saved.booking is none
      and listing.answer != :refused
      and now <= listing.profile.needs.cutoff(saved.deadline))

  Profile { name, needs, .. } = listing.profile
  if saved.booking is not none {
    fail calls.invalid(
      "A boat has already been confirmed for this recovery, and there can be only one."
    )
  }

  if not needs.is_in_time(now, saved.deadline) {
    fail calls.invalid(
      "It's too late to confirm {name}. Their cutoff has passed, so the boat wouldn't reach the glider by the deadline."
    )
  }

  if listing.answer is :refused {
    fail calls.invalid("{name} has refused. If they've changed their mind, log that call first.")
  }
}

pub data Release { reason: Reason, is_ruled_out: Bool }

// `seen` is when the boat was confirmed, so that a late release can't undo a newer confirmation.
// `answer_revision` is the skipper's when the form was opened, or when it was last stopped.
export mutation release(
  edit db: State,
  edit tx: Tx,
  recovery_id: Text,
  id: Text,
  seen: Seen<Moment>,
  answer_revision: Int,
  release: Release,
) {
  // Only the confirmation that the lead saw is released, and it's a refusal just if they said so.
  spec booked = (old db).recoveries.row(recovery_id)?.booking
  spec answer = (old db).listings.row((recovery_id, id))?.answer
  claim if succeeds {
    booked?.skipper_id == id
      and booked?.at == seen.value
      and db.recoveries.row(recovery_id)?.booking is none
      and db.listings.row((recovery_id, id))?.answer
        == if release.is_ruled_out { some(Answer.refused) } else { answer }
  }

  saved = access.recovery_to_change(db, tx, recovery_id, :decide)
  booking = saved.booking else fail calls.invalid(already_released)
  if booking.skipper_id != id { fail calls.invalid(already_released) }
  seen.check_unchanged(
    booking.at,
    message: "That boat has been released and confirmed again since.",
  )

  listing = access.listing(db, recovery_id, id)
  revision = history.of(db.log, recovery_id, listing.profile).answer_revision
  if revision != answer_revision { fail new_answer(listing, revision) }

  (answer, event): (Answer, Event) = if release.is_ruled_out {
    (:refused, :released_as_refusal(listing.profile, release.reason))
  } else {
    (listing.answer, :released(listing.profile, release.reason))
  }

  db.recoveries.put(recovery_id, Recovery { ..saved, booking: none })
  db.listings.put((recovery_id, id), Listing { ..listing, answer })
  logbook.record(edit db, edit tx, recovery_id, event)
  restore_notice(edit db, edit tx, recovery_id, id)
}

// This carries the revision, so that sending the form again passes over just the answer it names.
fn new_answer(listing: Listing, revision: Int) -> calls.CallError {
  Profile { name, boat, .. } = listing.profile
  said: Str = match listing.answer {
    :yes => "said yes"
    :maybe => "said maybe"
    else => "refused"
  }

  calls.invalid(
    "{name} has {said} since you opened this. {boat} is still confirmed. Send this again to release it anyway."
  ).with_code("{new_answer_code}{revision}")
}

// A notice that was cut to record an early start isn't what they'd need if they were asked again.
pub fn restore_notice(edit db: State, edit tx: Tx, recovery_id: Str, id: Str) {
  listing = access.listing(db, recovery_id, id)
  notice = history.confirmed_notice(db.log, recovery_id) else panic("every confirmation is logged")
  if listing.profile.needs.notice >= notice { return }

  var restored = Listing { ..listing, notice_changed_at: tx.now }
  restored.profile.needs.notice = notice
  db.listings.put((recovery_id, id), restored)

  // So the entry below is of a row on this sheet.
  prove db.listings.all().under(recovery_id).keys().has((recovery_id, id))
  logbook.record(edit db, edit tx, recovery_id, :corrected(listing.profile, restored.profile))
}

const already_released = "That boat has already been released."
