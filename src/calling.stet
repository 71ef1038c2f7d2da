// Logging a phone call to a skipper.
import calls { Seen }
import server/backend { Tx }
import ../share/skipper { Name, Profile, Report }
import ./access
import ./logbook
import ./overtaking
import ./overtaking_rules { must_be_overtaken }
import ./roles { Role }
import ./state { Call, Listing, State }

// Who was rung. A row's id doesn't say that, since another skipper can be typed over it.
pub data Callee { name: Name, boat: Name }

// A call is a fact, so it's logged after the cutoff too, and whatever else has changed on the
// sheet.
export mutation log(
  edit db: State,
  edit tx: Tx,
  recovery_id: Text,
  id: Text,
  seen: Seen<Callee>,
  report: Report,
) {
  // So no refusal is turned away, or saved as something else or against someone else.
  claim succeeds
    == (tx.role >= Role.pilot.rank()
      and (old db).recoveries.row(recovery_id) is some(recovery)
      and recovery.ending is none
      and (old db).listings.row((recovery_id, id)) is some(listing)
      and listing.profile.name == seen.value.name
      and listing.profile.boat == seen.value.boat
      and 0 <= tx.now.micros() - (report.made_at else tx.now).micros() <= 86_400_000_000
      and not (report.call_back is some(time) and time <= (report.made_at else tx.now)))
  spec was = (old db).listings.row((recovery_id, id))
  spec is_overtaken = was is some(row) and must_be_overtaken((old db).log, recovery_id, row, report)

  // A call that counts gives the row its answer, and the row shows whichever call was made last.
  claim if succeeds and not is_overtaken and was is some(earlier) {
    spec is_older = earlier.last_call is some(shown)
      and report.made_at is some(typed)
      and typed < (shown.report.made_at else shown.at)
    db.listings.row((recovery_id, id)) is some(later)
      and later.answer == earlier.answer.after(report.outcome)
      and if is_older {
        later.last_call == earlier.last_call
      } else {
        later.last_call?.report == report
      }
  }

  claim if succeeds and is_overtaken { identical(db, State { ..old db, log: db.log }) }

  // Whatever time is typed, the log has the call, with who saved it and when.
  claim if succeeds {
    any entry_id: Text {
      db.log.row((recovery_id, entry_id)) is some(entry)
        and (old db).log.row((recovery_id, entry_id)) is none
        and entry.at == tx.now
        and entry.author_id == tx.user_id
        and match entry.event {
          :called(_, logged) | :overtaken_call(_, logged) => logged == report
          else => false
        }
    }
  }

  _ = access.recovery_to_change(db, tx, recovery_id, :work_sheet)
  saved = access.listing(db, recovery_id, id)
  Profile { name, boat, .. } = saved.profile
  seen.check_unchanged(
    Callee { name, boat },
    message: "This row is now {name} of {boat}. Log the call again only if it was to them.",
  )

  check_times(report, tx.now)
  if overtaking.is_overtaken(db.log, recovery_id, saved, report) {
    // So the entry below is of a row on this sheet, and the log's rules agree with it.
    prove db.listings.all().under(recovery_id).keys().has((recovery_id, id))
    prove overtaking_rules.log_shows_overtaken(db.log, recovery_id, saved, report)
    return logbook.record(edit db, edit tx, recovery_id, :overtaken_call(saved.profile, report))
  }

  last_call = later_of(saved.last_call, Call { at: tx.now, caller_id: tx.user_id, report })
  answer = saved.answer.after(report.outcome)
  is_new_yes = answer is :yes and saved.answer is not :yes
  said_yes_at: Moment? = if is_new_yes { tx.now } else { saved.said_yes_at }
  db.listings.put((recovery_id, id), Listing { ..saved, answer, said_yes_at, last_call })

  // So the entry below is of a row on this sheet.
  prove db.listings.all().under(recovery_id).keys().has((recovery_id, id))
  logbook.record(edit db, edit tx, recovery_id, :called(saved.profile, report))
}

// An answer isn't overtaken by a newer call that went unanswered, but that's the one to show. A
// call with no time typed is always the later, even if the server's clock has been set back.
fn later_of(last_call: Call?, new_call: Call) -> Call {
  (some(last), some(made_at)) = (last_call, new_call.report.made_at) else return new_call
  if made_at < last.report.when_made(last.at) { last } else { new_call }
}

fn check_times(report: Report, now: Moment) {
  made_at = report.when_made(now)
  if made_at > now {
    fail calls.invalid("That time is in the future.", field: "made_at")
  }

  if now - made_at > 24h {
    fail calls.invalid("That's more than 24 hours ago.", field: "made_at")
  }

  if report.call_back is some(at) and at <= made_at {
    if report.made_at is none {
      fail calls.invalid("That time has already passed.", field: "call_back")
    }

    fail calls.invalid("That has to be after the call was made.", field: "call_back")
  }
}
