// After a reopening a boat stays confirmed, but doesn't count until its skipper says yes again.
import test_tabs { css, in_row }
import server/saved_state { Tx }
import server/scenarios { TestClient, kill, move_clock, start }
import ../share/answers { Answer, Outcome }
import ../share/outlook
import ../share/sheet { Sheet }
import ../share/skipper { Report }
import ./direct { empty_sheet, lead_at, sheet_in }
import ./inbox { crew, live_through }
import ./main { play }
import ./skippers
import ./state { Listing, State }
import ./team {
  Pair, alongside, closing_as, confirm_boat, contact, headline, lead, list_skipper, log_call,
  log_late, march, morag_and_sam, open_selkie, open_form, open_sheet, pilot, releasing, reopening,
  set_deadline, wait_until, edit_skipper,
}

with scenarios, test_tabs

const ask_again = "Morag has to be asked again."

// Morag is confirmed at 09:00, and the recovery is called off at 10:00.
fn reopened_at(day_and_time: Str, by: TestClient) -> Pair {
  selkie = morag_and_sam(by)
  confirm_boat(by, selkie.id, selkie.morag)
  wait_until("01 10:00")
  by.send(closing_as(by, selkie.id, :called_off))
  wait_until(day_and_time)
  by.send(reopening(by, selkie.id))
  selkie
}

test "after a reopening the skipper has to be asked again, and their notice runs from that yes" {
  play(() => {
    (lena, piet) = (lead(), pilot())
    selkie = reopened_at("01 15:00", lena)
    tab = open_sheet(lena, selkie)
    expect headline(tab) == ask_again
    expect tab.texts(css(".booked .answer")) == ["Confirmed", "Ask again"]
    expect alongside(tab) == "Cutoff Mon 1 Mar, 23:00 in 7 h 59 min"
    expect confirm_boat(lena, selkie.id, selkie.sam) fails e
      and e.message.starts_with("A boat has already been confirmed")

    log_call(piet, selkie.id, selkie.morag, :no_answer)
    log_call(piet, selkie.id, selkie.sam, :yes)
    tab.reload()
    expect headline(tab) == ask_again
    tab.click("Log call to Morag")
    expect tab.has_text(css(".brief"), "Their notice runs from their next yes.")
    tab.click("Cancel")
    open_form(tab, "Morag")
    expect tab.texts(css(".preview")) == ["They have to be asked again before they cast off."]
    tab.click("Cancel")

    for time in ["01 16:00", "01 17:00"] {
      wait_until(time)
      log_call(piet, selkie.id, selkie.morag, :yes)
      tab.reload()
      expect headline(tab) == "Petrel is confirmed."
      expect tab.texts(css(".booked .answer")) == ["Confirmed"]
      expect alongside(tab) == "Alongside by Tue 2 Mar, 14:00 6 h 59 min to spare"
    }
  })
}

test "a yes after a reopening can come too late, even after a restart" {
  play(() => {
    lena = lead()
    selkie = reopened_at("01 15:00", lena)
    wait_until("01 23:30")
    log_call(lena, selkie.id, selkie.morag, :yes)
    if each(false, true) {
      kill()
      start([])
    }

    tab = open_sheet(lena, selkie)
    expect headline(tab) == "Petrel would arrive too late."
    expect alongside(tab) == "Alongside by Tue 2 Mar, 21:30 30 min too late"
  })
}

test "a boat from ten days ago is trouble on the first screen, until another is confirmed" {
  play(() => {
    lena = lead()
    selkie = reopened_at("11 10:00", lena)
    tab = open_sheet(lena, selkie)
    expect headline(tab) == "The deadline has passed."
    set_deadline(lena, selkie.id, march("13 10:00"))
    _ = list_skipper(lena, open_selkie(lena, march("12 10:00")), contact("Una", "Tern", 1, 1))
    tab.visit("/")
    expect tab.texts(css(".is-alarm .verdict")) == [
      "{ask_again} This recovery has been closed and reopened. Log their yes, or have a lead release Petrel. Their cutoff is Fri 12 Mar, 12:00.",
    ]
    expect tab.texts(css(".verdict b")) == [ask_again, "No boat yet."]

    lena.send(releasing(lena, selkie.id, each(false, true)))
    confirm_boat(lena, selkie.id, selkie.sam)
    tab.reload()
    expect tab.texts(css(".verdict b")) == ["No boat yet.", "Kestrel is confirmed."]
  })
}

test "a reopening and the yes after it both count if the server's clock is set back" {
  play(() => {
    lena = lead()
    selkie = morag_and_sam(lena)
    wait_until("01 15:00")
    confirm_boat(lena, selkie.id, selkie.morag)
    move_clock(-2h)
    lena.send(closing_as(lena, selkie.id, :called_off))
    lena.send(reopening(lena, selkie.id))
    expect headline(open_sheet(lena, selkie)) == ask_again
    move_clock(-2h)
    log_call(lena, selkie.id, selkie.morag, :yes)
    expect headline(open_sheet(lena, selkie)) == "Petrel is confirmed."
  })
}

// ## The other skippers' yeses

// Sam says yes at 09:00. The recovery is called off at 09:10, and reopened at 15:00.
fn reopened_after_yes(by: TestClient) -> Pair {
  selkie = morag_and_sam(by)
  log_call(by, selkie.id, selkie.sam, :yes)
  wait_until("01 09:10")
  by.send(closing_as(by, selkie.id, :called_off))
  wait_until("01 15:00")
  by.send(reopening(by, selkie.id))
  selkie
}

test "a yes from before a reopening isn't counted, but a lead can still confirm it" {
  play(() => {
    lena = lead()
    tab = open_sheet(lena, reopened_after_yes(lena))
    expect headline(tab) == "No boat yet."
    expect tab.texts(css(".answer")) == ["Not called", "Ask again"]
    tab.click("Confirm Sam")
    expect tab.has_text(css("dialog"), "from before the reopening, so ask again")
    tab.click("Confirm this boat")
    expect headline(tab) == "Kestrel is confirmed."
    expect tab.texts(css(".answer")) == ["Confirmed", "Not called"]
  })
}

test "a skipper has to be asked again until they answer, however their name is typed" {
  play(() => {
    lena = lead()
    selkie = reopened_after_yes(lena)
    log_call(lena, selkie.id, selkie.sam, :no_answer)
    confirm_boat(lena, selkie.id, selkie.morag)
    lena.send(releasing(lena, selkie.id, false))
    tab = open_sheet(lena, selkie)
    expect tab.texts(css(".answer")) == ["Said yes", "Ask again"]

    (outcome, shown): (Outcome, Str) = each((:yes, "Said yes"), (:maybe, "Maybe"))
    log_call(lena, selkie.id, selkie.sam, outcome)
    edit_skipper(lena, selkie.id, selkie.sam, sam => { sam.profile.name = "SAM" })
    tab.reload()
    expect tab.texts(css(".answer")) == ["Said yes", shown]
  })
}

test "a skipper who is released after a reopening still has to be asked again" {
  play(() => {
    lena = lead()
    selkie = reopened_at("01 15:00", lena)
    lena.send(releasing(lena, selkie.id, false))
    tab = open_sheet(lena, selkie)
    expect headline(tab) == "No boat yet."
    expect tab.texts(css(".answer")) == ["Ask again", "Not called"]
    log_call(lena, selkie.id, selkie.morag, :yes)
    tab.reload()
    expect headline(tab) == "Morag has said yes."
  })
}

test "a yes from before a reopening doesn't answer it, though it's typed in afterward" {
  play(() => {
    team = crew()
    (lena, selkie, is_booked) = (team.lead_a, team.selkie, each(true, false))
    if is_booked { confirm_boat(lena, selkie.id, selkie.sam) }
    wait_until("01 10:00")
    lena.send(closing_as(lena, selkie.id, :called_off))
    wait_until("01 15:00")
    lena.send(reopening(lena, selkie.id))
    live_through(["01 15:00"])
    wait_until("01 16:00")
    mailed = team.mail()
    log_late(team.pilot_a, selkie.id, selkie.sam, :yes, each("01 09:30", "01 14:59"))
    live_through(["01 16:00"])
    tab = open_sheet(lena, selkie)
    expect headline(tab) == if is_booked { "Sam has to be asked again." } else { "No boat yet." }
    expect tab.texts(in_row("Sam", css(".answer"))).has("Ask again")
    expect team.mail() == mailed

    wait_until("01 17:00")
    log_late(team.pilot_a, selkie.id, selkie.sam, :yes, "01 15:01")
    tab.reload()
    expect headline(tab) == if is_booked { "Kestrel is confirmed." } else { "Sam has said yes." }
    if is_booked { expect alongside(tab).contains("Mon 1 Mar, 22:00") }
  })
}

// ## Any order of events
// This calls the mutations directly, since a scene is too slow for so many.

type Step = reopen | call(Outcome) | other_boat_says_yes | confirm_again

const steps: List<Step> = [
  :reopen,
  :call(:yes),
  :call(:maybe),
  :call(:no_answer),
  :other_boat_says_yes,
  :confirm_again,
]

data Model { promised_at: Moment, is_willing: Bool = true, must_ask_again: Bool = false }

fn Model.after(self, step: Step, now: Moment) -> Model {
  match step {
    :reopen => Model { ..self, must_ask_again: true }
    :call(:yes) if @must_ask_again or not @is_willing => Model { promised_at: now }
    :call(:maybe) => Model { ..self, is_willing: false }
    :confirm_again => Model { promised_at: now }
    else => self
  }
}

// Morag is on the sheet with two boats, and Petrel is the one that's confirmed.
fn with_two_boats() -> (State, Tx, Text) {
  var (db, tx, id) = empty_sheet()
  _ = skippers.add(edit db, edit tx, id, contact("Morag", "Petrel", 12, 10))
  _ = skippers.add(edit db, edit tx, id, contact("Morag", "Tern", 12, 10))
  confirm_petrel(edit db, edit tx, id)
  (db, tx, id)
}

fn confirm_petrel(edit db: State, edit tx: Tx, id: Str) {
  sheet = sheet_in(db, id)
  direct.confirm(edit db, edit tx, sheet, sheet.skippers[0])
}

fn take_step(edit db: State, edit tx: Tx, sheet: Sheet, step: Step) {
  (petrel, tern) = (sheet.skippers[0], sheet.skippers[1])
  match step {
    :reopen => direct.close_and_reopen(edit db, edit tx, sheet)
    :call(outcome) => direct.call(edit db, edit tx, sheet, petrel, Report { outcome })
    :other_boat_says_yes => direct.call(edit db, edit tx, sheet, tern, Report { outcome: :yes })
    :confirm_again => {
      direct.release(edit db, edit tx, sheet, false)
      confirm_petrel(edit db, edit tx, sheet.id)
    }
  }
}

fn try_orders(db: State, tx: Tx, id: Str, model: Model, tick: Duration, made: List<Step>) {
  sheet = sheet_in(db, id)
  (some(booking), some(boat)) = (sheet.booking, sheet.booked()) else panic("no boat")
  is_all_well = outlook.of(sheet, tx.now) is :covered(_)
  expect (made, is_all_well) == (made, model.is_willing and not model.must_ask_again)
  expect (made, booking.start(boat)) == (made, model.promised_at)

  // Tern has to be asked again just if a reopening has followed its yes, whatever Petrel says.
  last_for_tern = made.last_where(step => step is :reopen | :other_boat_says_yes)
  is_old_yes = made.has(:other_boat_says_yes) and last_for_tern is some(:reopen)
  expect (made, sheet.skippers[1].must_ask_again) == (made, is_old_yes)
  expect (made, boat.must_ask_again) == (made, model.is_willing and model.must_ask_again)

  if made.size == 5 { return }
  for step in steps {
    // Fake ids that are made at the same time are only in order if they come from one Tx.
    var after = copy db, next = if tick == 0s { copy tx } else { lead_at(tx.now + tick) }
    take_step(edit after, edit next, sheet, step)
    try_orders(after, next, id, model.after(step, next.now), tick, made + [step])
  }
}

test "a yes from a double that an earlier build saved doesn't send the confirmed boat out" {
  var (db, tx, id) = empty_sheet()
  _ = skippers.add(edit db, edit tx, id, contact("Morag", "Petrel", 12, 10))
  double = Listing { profile: contact("Mórag", "Petrel", 12, 10).profile }
  db.listings.insert((id, tx.new_id()), double)
  confirm_petrel(edit db, edit tx, id)
  sheet = sheet_in(db, id)
  direct.close_and_reopen(edit db, edit tx, sheet)
  direct.call(edit db, edit tx, sheet, sheet.skippers[1], Report { outcome: :yes })
  expect outlook.of(sheet_in(db, id), tx.now) is :ask_again(_)
}

test "all is well just if the skipper's yes is since the last reopening, even in the same instant" {
  set_time_limit(120s)
  (db, tx, id) = with_two_boats()
  try_orders(db, tx, id, Model { promised_at: tx.now }, each(1h, 0s), [])
}
