// A refusal stands until a later call changes it, however the sheet is tidied.
import calls { Edit, Seen }
import sim
import tasks
import test_tabs { css }
import server/saved_state { Tx }
import server/scenarios { TestClient }
import ../share/answers { Outcome }
import ../share/events { Event }
import ../share/skipper { Name, Profile, Report, Skipper }
import ./account { signed_in }
import ./boats { Offer }
import ./calling { Callee }
import ./direct { empty_sheet }
import ./logbook
import ./main { play }
import ./sheets
import ./skippers
import ./state { Listing, State }
import ./team {
  confirm_boat, contact, edit_skipper, lead, list_skipper, log_call, logging, march, morag_and_sam,
  open_selkie, pilot, releasing, removing, skipper_on,
}

with scenarios, test_tabs

const morag_stays = "Morag has refused, and stays on the sheet so that the next shift knows. If they've changed their mind, log that call first."

fn log_size(viewer: TestClient, recovery_id: Str) -> Int {
  viewer.send(Server.logbook.entries(recovery_id)).size
}

test "nobody can take off, list again or confirm a skipper who has refused, until they say maybe" {
  play(() => {
    (lena, piet, admin) = (lead(), pilot(), signed_in("admin"))
    selkie = morag_and_sam(lena)
    from_old_screen = removing(piet, selkie.id, selkie.morag)
    log_call(piet, selkie.id, selkie.morag, :refused)
    if each(false, true) { log_call(piet, selkie.id, selkie.morag, :no_answer) }

    logged = log_size(lena, selkie.id)
    for person in [copy piet, copy lena, admin] {
      expect person.send(removing(person, selkie.id, selkie.morag)) fails e
        and e.message == morag_stays
      expect person.send(from_old_screen) fails e and e.message == morag_stays
    }

    expect list_skipper(piet, selkie.id, contact("morag", "PETREL", 12, 10)) fails e
      and e.message == "Morag of Petrel is already on this sheet."
    expect confirm_boat(lena, selkie.id, selkie.morag) fails e
      and e.message.starts_with("Morag has refused.")
    expect log_size(lena, selkie.id) == logged

    log_call(piet, selkie.id, selkie.morag, :maybe)
    piet.send(removing(piet, selkie.id, selkie.morag))
  })
}

test "a release that counts as a refusal keeps the skipper on the sheet, out of the running" {
  play(() => {
    lena = lead()
    selkie = morag_and_sam(lena)
    confirm_boat(lena, selkie.id, selkie.sam)
    lena.send(releasing(lena, selkie.id, true))
    expect lena.send(removing(lena, selkie.id, selkie.sam)) fails e
      and e.message.starts_with("Sam has refused,")
    tab = lena.open_tab("/recoveries/{selkie.id}")
    expect tab.texts(css(".skipper h3, .divider")) == ["Morag", "Out of the running", "Sam"]
    expect tab.texts(css(".final dd"))[1..] == ["Mon 1 Mar, 23:00", "Morag, Petrel"]
  })
}

test "the page offers to edit a skipper who has refused, but not to take them off" {
  play(() => {
    (lena, piet) = (lead(), pilot())
    selkie = morag_and_sam(lena)
    log_call(piet, selkie.id, selkie.morag, :refused)
    tab = piet.open_tab("/recoveries/{selkie.id}")
    tab.click("More for Morag")
    expect not tab.is_visible("Take off the sheet")
    tab.click("Edit details or hours")
    tab.type("Home port", "Mallaig")
    tab.type("Hours of notice", "1")
    tab.click("Save")
    expect tab.texts(css(".out .answer, .out .needs")) == ["Refused", "1 h notice + 10 h travel"]

    log_call(piet, selkie.id, selkie.morag, :maybe)
    tab.reload()
    tab.click("More for Morag")
    expect tab.is_visible("Take off the sheet")
  })
}

test "a pilot who's removing a skipper just as they refuse is told why they stay" {
  play(() => {
    lena = lead()
    selkie = morag_and_sam(lena)
    tab = pilot().open_tab("/recoveries/{selkie.id}")
    tab.click("More for Morag")
    tab.click("Take off the sheet")
    log_call(lena, selkie.id, selkie.morag, :refused)
    tab.click("Remove")
    expect tab.has_text(css("body"), morag_stays)
    expect skipper_on(lena, selkie.id, selkie.morag).answer is :refused
  })
}

test "if a removal and a refusal cross, a refusal that's saved stays on the sheet" (
  _order: sim.Seed,
) {
  play(() => {
    simulate(only: [], () => {
      (lena, piet) = (lead(), pilot())
      selkie = morag_and_sam(lena)
      attempts = [
        removing(piet, selkie.id, selkie.morag),
        logging(lena, selkie.id, selkie.morag, Report { outcome: :refused }),
      ]

      is_saved =
        tasks.map_index(2, i => [copy piet, copy lena][i].post_call(attempts[i]).status() < 300)
      expect is_saved[0] != is_saved[1]
      answers = lena.send(Server.sheets.one(selkie.id)).skippers.map(it => it.answer)
      expect answers.has(:refused) == is_saved[1]
    })
  })
}

test "a skipper who has refused can't be listed again with a phone's apostrophe or a stray space" {
  play(() => {
    lena = lead()
    id = open_selkie(lena)
    log_call(lena, id, list_skipper(lena, id, contact("Sean O'Neill", "Mary Ann", 6, 2)), :refused)
    again =
      each(contact("Sean O’Neill", "Mary Ann", 6, 2), contact("Sean O'Neill", "Mary  Ann", 6, 2))
    expect list_skipper(lena, id, again) fails e
      and e.message == "Sean O'Neill of Mary Ann is already on this sheet."
  })
}

// ## Renaming

fn rename(by: TestClient, recovery_id: Str, id: Str, name: Name) {
  edit_skipper(by, recovery_id, id, typed => { typed.profile.name = name })
}

// Returns a sheet as an earlier build could save it: Morag refused, and her row was renamed Una.
fn renamed_after_refusing(was_confirmed: Bool) -> (State, Tx, Text) {
  var (db, tx, id) = empty_sheet()
  morag = contact("Morag", "Petrel", 12, 10).profile
  una = Profile { ..morag, name: "Una" }
  refusal: Event = if was_confirmed {
    :released_as_refusal(morag, "No crew.")
  } else {
    :called(morag, Report { outcome: :refused })
  }

  db.listings.insert((id, tx.new_id()), Listing { profile: una, answer: :refused })
  for event in [refusal, :corrected(morag, una)] { logbook.record(edit db, edit tx, id, event) }
  (db, tx, id)
}

test "a skipper whose row was renamed after they refused is listed again as having refused" {
  var (db, tx, id) = renamed_after_refusing(each(false, true))
  morag = contact("morag", "PETREL", 12, 10)
  again = skippers.add(edit db, edit tx, id, morag)
  offer = Offer { deadline: march("02 21:00"), profile: morag.profile }
  expect boats.confirm(
    edit db,
    edit tx,
    id,
    again,
    Seen.of(offer),
    Seen.of(:yes),
  ) fails calls.CallError(e) and e.message.starts_with("morag has refused.")
  callee = Seen.of(Callee { name: "morag", boat: "PETREL" })
  calling.log(edit db, edit tx, id, again, callee, Report { outcome: :yes })
  boats.confirm(edit db, edit tx, id, again, Seen.of(offer), Seen.of(:yes))
}

test "a skipper is listed afresh if their last word wasn't no, or was about another recovery" {
  play(() => {
    lena = lead()
    (selkie, other) = (morag_and_sam(lena), morag_and_sam(lena))
    for outcome in [Outcome.refused, :maybe, :no_answer] {
      log_call(lena, selkie.id, selkie.morag, outcome)
    }

    confirm_boat(lena, selkie.id, selkie.morag)
    lena.send(releasing(lena, selkie.id, false))
    log_call(lena, selkie.id, selkie.sam, :refused)
    log_call(lena, other.id, other.morag, :refused)
    lena.send(removing(lena, selkie.id, selkie.morag))
    again = list_skipper(lena, selkie.id, contact("Morag", "Petrel", 12, 10))
    expect skipper_on(lena, selkie.id, again).answer is :not_called
  })
}

test "a row that's in the running can't take the name of a skipper who has refused" {
  var (db, tx, id) = renamed_after_refusing(each(false, true))
  (misspelled, morag) = (contact("Moraq", "Petrel", 12, 10), contact("Morag", "Petrel", 12, 10))
  row = skippers.add(edit db, edit tx, id, misspelled)
  expect skippers.update(
    edit db,
    edit tx,
    id,
    row,
    Edit.of(misspelled, morag),
  ) fails calls.CallError(e)
    and e.message
      == "Morag of Petrel has refused. If they've changed their mind, add them to the sheet and log that call."
  moira = contact("Moira", "Petrel", 12, 10)
  expect skippers.update(edit db, edit tx, id, row, Edit.of(misspelled, moira)) == moira
}

// ## Any order of tidying

type Who = morag | una

type Step =
  | list(Who)
  | remove(Who)
  | rename(Who)
  | call(Who, Outcome)
  | confirm(Who)
  | release(Bool)

type Steps = List<Step> where it.size <= 12

// The server may refuse a step, and then the test's own record doesn't change either.
fn take_step(by: TestClient, id: Str, step: Step, edit refused: Set<Who>) {
  sheet = by.send(Server.sheets.one(id))
  row_of = Map.of(sheet.skippers, it => (who_is(it), copy it.id))
  match step {
    :list(who) => {
      listed = list_skipper(by, id, contact(who.name, "Petrel", 1, 1))
      expect (skipper_on(by, id, listed).answer is :refused) == refused.has(who)
    }
    :remove(who) => if row_of.get(who) is some(row) { by.send(removing(by, id, row)) }
    :rename(to) => if sheet.skippers.first() is some(row) { rename(by, id, row.id, to.name) }
    :confirm(who) => if row_of.get(who) is some(row) { confirm_boat(by, id, row) }
    :call(who, outcome) => if row_of.get(who) is some(row) {
      log_call(by, id, row, outcome)
      if outcome is :refused { _ = refused.add(who) }
      if outcome is :maybe | :yes { _ = refused.swap_remove(who) }
    }
    :release(is_refusal) => if sheet.booked() is some(boat) {
      by.send(releasing(by, id, is_refusal))
      if is_refusal { _ = refused.add(who_is(boat)) }
    }
  }
}

fn who_is(skipper: Skipper) -> Who { Who.from_name(skipper.profile.name) else panic("a stranger") }

test "whatever is done to the sheet, a skipper whose last word was no is shown as having refused" (
  was_confirmed: Bool,
  steps: Steps,
) {
  set_time_limit(120s)
  play(() => {
    lena = lead()
    id = open_selkie(lena)
    var refused = Set<Who>()
    opening: List<Step> = if was_confirmed {
      [:list(:morag), :confirm(:morag), :release(true)]
    } else {
      [:list(:morag), :call(:morag, :refused)]
    }

    for step in opening + steps {
      take_step(lena, id, step, edit refused) catch e { expect e.kind is :invalid }
      for skipper in lena.send(Server.sheets.one(id)).skippers {
        expect skipper.answer is :refused or not refused.has(who_is(skipper))
      }
    }
  })
}
