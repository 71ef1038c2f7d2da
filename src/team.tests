// The people and the recovery that scenes start from.
import calls { Edit, ExportCall, Seen }
import test_tabs { BrowserTab, css }
import time
import server/scenarios { TestClient, wait }
import ../share/answers { Outcome }
import ../share/cutoffs { Hours, Needs }
import ../share/recovery { Details, Fate }
import ../share/skipper { Profile, Report, Skipper }
import ./boats { Offer, Release }
import ./calling { Callee }
import ./closing
import ./people { invited }
import ./recoveries { Opening }
import ./sheets
import ./skippers { Contact, Listed }

// A time in UTC in the month that scenes are in, such as "02 21:00". They start at "01 09:00".
pub fn march(day_and_time: Str) -> Moment {
  time.parse("2027-03-{day_and_time}:00Z") else panic("that isn't a day and a time")
}

pub fn wait_until(day_and_time: Str) { wait(march(day_and_time) - Clock.now()) }

pub fn lead() -> TestClient { invited("Lena", :lead).0 }
pub fn pilot() -> TestClient { invited("Piet", :pilot).0 }
pub fn observer() -> TestClient { invited("Olga", :observer).0 }

// Opens a recovery, which has 36 hours to go unless it says otherwise, and returns its id.
pub fn open_selkie(by: TestClient, deadline: Moment = march("02 21:00")) -> Text {
  by.send(Server.recoveries.open(Opening { details: Details { glider: "Selkie" }, deadline }))
}

pub fn set_deadline(by: TestClient, id: Str, deadline: Moment) {
  was = by.send(Server.sheets.one(id)).deadline
  _ = by.send(Server.recoveries.move_deadline(id, Edit.of(was, deadline), ""))
}

pub fn contact(name: Str, boat: Str, notice: Hours, travel: Hours) -> Contact {
  profile = Profile { name, boat, port: "Oban", needs: Needs { notice, travel } }
  Contact { profile, phone: "+44 7700 900123" }
}

// Returns the skipper's id.
pub fn list_skipper(by: TestClient, recovery_id: Str, skipper: Contact) -> Text {
  by.send(Server.skippers.add(recovery_id, skipper))
}

pub fn skipper_on(viewer: TestClient, recovery_id: Str, id: Str) -> Skipper {
  sheet = viewer.send(Server.sheets.one(recovery_id))
  copy (sheet.skippers.first_where(skipper => skipper.id == id) else panic("not on the sheet"))
}

// Saves the skipper's edit form, from a screen that was drawn just now.
pub fn edit_skipper(
  by: TestClient,
  recovery_id: Str,
  id: Str,
  change: fn(edit Contact),
  restarts_notice: Bool = false,
) {
  Skipper { profile, phone, .. } = skipper_on(by, recovery_id, id)
  was = Contact { profile, phone: phone else "" }
  var typed = copy was
  change(edit typed)
  _ = by.send(Server.skippers.update(recovery_id, id, Edit.of(was, typed), restarts_notice))
}

pub fn logging(by: TestClient, recovery_id: Str, id: Str, report: Report) -> ExportCall<()> {
  Profile { name, boat, .. } = skipper_on(by, recovery_id, id).profile
  Server.calling.log(recovery_id, id, Seen.of(Callee { name, boat }), report)
}

pub fn log_call(by: TestClient, recovery_id: Str, id: Str, outcome: Outcome) {
  by.send(logging(by, recovery_id, id, Report { outcome }))
}

// Logs a call that was made at a time such as "01 10:00".
pub fn log_late(by: TestClient, recovery_id: Str, id: Str, outcome: Outcome, made: Str) {
  by.send(logging(by, recovery_id, id, Report { outcome, made_at: march(made) }))
}

// The call that Confirm would make from a screen that was drawn just now.
pub fn confirming(by: TestClient, recovery_id: Str, id: Str) -> ExportCall<()> {
  Skipper { profile, answer, .. } = skipper_on(by, recovery_id, id)
  deadline = by.send(Server.sheets.one(recovery_id)).deadline
  Server.boats.confirm(recovery_id, id, Seen.of(Offer { deadline, profile }), Seen.of(answer))
}

pub fn confirm_boat(by: TestClient, recovery_id: Str, id: Str) {
  by.send(confirming(by, recovery_id, id))
}

pub fn releasing(by: TestClient, recovery_id: Str, is_ruled_out: Bool) -> ExportCall<()> {
  booking = by.send(Server.sheets.one(recovery_id)).booking else panic("no boat is confirmed")
  why = Release { reason: "Engine trouble.", is_ruled_out }
  Server.boats.release(
    recovery_id,
    booking.skipper_id,
    Seen.of(booking.at),
    booking.history.answer_revision,
    why,
  )
}

pub fn removing(by: TestClient, recovery_id: Str, id: Str) -> ExportCall<()> {
  Skipper { profile, answer, .. } = skipper_on(by, recovery_id, id)
  Server.skippers.remove(recovery_id, id, Seen.of(Listed { profile, answer }))
}

pub fn closing_as(by: TestClient, id: Str, fate: Fate) -> ExportCall<()> {
  Server.closing.close(id, Seen.of(by.send(Server.sheets.one(id)).open_since), fate, "")
}

pub fn reopening(by: TestClient, id: Str) -> ExportCall<()> {
  ending = by.send(Server.sheets.one(id)).ending else panic("it's open")
  Server.closing.reopen(id, Seen.of(ending))
}

pub data Fixture { id: Text, morag: Text, sam: Text, ivar: Text }

// Opens a recovery with three skippers. Neither the order they're listed in, nor their notice
// or their travel alone, gives the order of their cutoffs.
pub fn three_skippers(by: TestClient) -> Fixture {
  id = open_selkie(by)
  Fixture {
    id,
    sam: list_skipper(by, id, contact("Sam", "Kestrel", 4.5, 4.5)),  // Tuesday at 12:00
    ivar: list_skipper(by, id, contact("Ivar", "Havsula", 32, 2)),   // Monday at 11:00
    morag: list_skipper(by, id, contact("Morag", "Petrel", 3, 15)),  // Tuesday at 03:00
  }
}

pub data Pair { id: Text, morag: Text, sam: Text }

// Opens a recovery with a slow boat and a quick one.
pub fn morag_and_sam(by: TestClient) -> Pair {
  id = open_selkie(by)
  Pair {
    id,
    morag: list_skipper(by, id, contact("Morag", "Petrel", 12, 10)),  // Monday at 23:00
    sam: list_skipper(by, id, contact("Sam", "Kestrel", 1, 4)),       // Tuesday at 16:00
  }
}

// ## The sheet's page

pub fn open_sheet(viewer: TestClient, selkie: Pair) -> BrowserTab {
  viewer.open_tab("/recoveries/{selkie.id}")
}

pub fn open_form(tab: BrowserTab, name: Str) {
  tab.click("More for {name}")
  tab.click("Edit details or hours")
}

pub fn headline(tab: BrowserTab) -> Text { tab.texts(css(".verdict b")).join("") }
pub fn alongside(tab: BrowserTab) -> Text { tab.texts(css(".booked .cutoff")).join("") }
