// Calling the mutations directly, as a lead, for tests that try too many cases for a scene. Each
// helper that takes a `Sheet` does what that screen's button would.
import calls { Seen }
import server/backend
import server/saved_state { Tx }
import ../share/recovery { Details }
import ../share/sheet { Sheet }
import ../share/skipper { Report, Skipper }
import ./boats { Offer, Release }
import ./calling { Callee }
import ./closing
import ./recoveries { Opening }
import ./roles { Role }
import ./sheets
import ./state { State }
import ./team { march }

pub fn lead_at(now: Moment) -> Tx { saved_state.fake_tx("lena", now, Role.lead.rank()) }

// Returns a store in which Selkie has just been opened, the change that did that, and Selkie's id.
pub fn empty_sheet(
  now: Moment = march("01 09:00"),
  deadline: Moment = march("02 21:00"),
) -> (State, Tx, Text) {
  var db = State {}, tx = lead_at(now)
  opening = Opening { details: Details { glider: "Selkie" }, deadline }
  id = recoveries.open(edit db, edit tx, opening)
  (db, tx, id)
}

pub fn sheet_in(db: State, id: Str) -> Sheet { sheets.one(backend.fake_user("olga"), db, id) }

pub fn call(edit db: State, edit tx: Tx, sheet: Sheet, row: Skipper, report: Report) {
  seen = Seen.of(Callee { name: row.profile.name, boat: row.profile.boat })
  calling.log(edit db, edit tx, sheet.id, row.id, seen, report)
}

pub fn confirm(edit db: State, edit tx: Tx, sheet: Sheet, row: Skipper) {
  offer = Offer { deadline: sheet.deadline, profile: row.profile }
  boats.confirm(edit db, edit tx, sheet.id, row.id, Seen.of(offer), Seen.of(row.answer))
}

pub fn release(edit db: State, edit tx: Tx, sheet: Sheet, is_ruled_out: Bool) {
  booking = sheet.booking else panic("no boat is confirmed")
  (seen, revision) = (Seen.of(booking.at), booking.history.answer_revision)
  why = Release { reason: "No crew.", is_ruled_out }
  boats.release(edit db, edit tx, sheet.id, booking.skipper_id, seen, revision, why)
}

pub fn close_and_reopen(edit db: State, edit tx: Tx, sheet: Sheet) {
  closing.close(edit db, edit tx, sheet.id, Seen.of(sheet.open_since), :called_off)
  ending = sheet_in(db, sheet.id).ending else panic("it's open")
  closing.reopen(edit db, edit tx, sheet.id, Seen.of(ending))
}
