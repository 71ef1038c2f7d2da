import sim
import tasks
import test_tabs { BrowserTab }
import server/saved_state
import server/scenarios { TestClient, wait }
import ../share/skipper { Skipper }
import ./direct { empty_sheet }
import ./logbook
import ./main { play }
import ./team {
  confirm_boat, contact, edit_skipper, lead, list_skipper, observer, open_selkie, pilot, skipper_on,
}

with scenarios

fn remove_as_seen(by: TestClient, id: Str, seen: Skipper) {
  listed = Listed { profile: seen.profile, answer: seen.answer }
  by.send(Server.skippers.remove(id, seen.id, Seen.of(listed)))
}

test "an observer sees a skipper, but not their number, and can't change them" {
  play(() => {
    (id, piet, olga) = (open_selkie(lead()), pilot(), observer())
    morag = contact("Morag", "Petrel", 6, 2.5)
    morag_id = list_skipper(piet, id, morag)
    expect skipper_on(piet, id, morag_id).phone == "+44 7700 900123"
    seen = skipper_on(olga, id, morag_id)
    expect seen.profile == morag.profile and seen.phone is none

    expect list_skipper(olga, id, contact("Ivar", "Tern", 1, 1)) fails e and e.kind is :forbidden
    expect olga.send(Server.skippers.update(id, morag_id, Edit.of(morag, morag))) fails e
      and e.kind is :forbidden
    expect remove_as_seen(olga, id, seen) fails e and e.kind is :forbidden
  })
}

test "a skipper is listed once on a sheet, even if two people add them at the same time" (
  _order: sim.Seed,
) {
  play(() => {
    simulate(only: [], () => {
      people = [lead(), pilot()]
      id = open_selkie(people[0])
      typed = [contact("Morag", "Petrel", 6, 2), contact(" morag", "PETREL", 5, 2)]
      replies = tasks.map_index(2, i => people[i].post_call(Server.skippers.add(id, typed[i])))
      expect replies.count(reply => reply.status() == 200) == 1
      expect replies.count(reply => reply.contains("is already on this sheet.")) == 1
    })
  })
}

test "a skipper can be listed with a second boat or on a second sheet, but not renamed to a double" {
  play(() => {
    lena = lead()
    (id, on_petrel) = (open_selkie(lena), contact("Morag", "Petrel", 6, 2))
    on_tern = contact("Morag", "Tern", 6, 2)
    _ = list_skipper(lena, id, on_petrel)
    _ = list_skipper(lena, open_selkie(lena), on_petrel)
    second = list_skipper(lena, id, on_tern)
    expect lena.send(Server.skippers.update(id, second, Edit.of(on_tern, on_petrel))) fails e
      and e.message == "Morag of Petrel is already on this sheet."
  })
}

test "a screen that's behind can't overwrite or remove a skipper who has been corrected" {
  play(() => {
    (lena, piet, morag) = (lead(), pilot(), contact("Morag", "Petrel", 6, 2))
    id = open_selkie(lena)
    seen = skipper_on(piet, id, list_skipper(piet, id, morag))
    _ = lena.send(
      Server.skippers.update(id, seen.id, Edit.of(morag, contact("Morag", "Petrel", 9, 2)))
    )

    late_edit = Edit.of(morag, contact("Morag", "Petrel", 1, 2))
    expect piet.send(Server.skippers.update(id, seen.id, late_edit)) fails e
      and e.code == "changed_elsewhere"
    expect remove_as_seen(piet, id, seen) fails e and e.code == "changed_elsewhere"
    remove_as_seen(piet, id, skipper_on(piet, id, seen.id))
    expect remove_as_seen(lena, id, seen) fails e
      and e.message == "That skipper is no longer on this sheet."
  })
}

test "the confirmed boat can't be swapped for another by editing its name" {
  play(() => {
    (lena, morag) = (lead(), contact("Morag", "Petrel", 6, 2))
    id = open_selkie(lena)
    morag_id = list_skipper(lena, id, morag)
    confirm_boat(lena, id, morag_id)
    other = each(contact("Una", "Petrel", 6, 2), contact("Morag", "Tern", 6, 2))
    expect lena.send(Server.skippers.update(id, morag_id, Edit.of(morag, other))) fails e
      and e.message.ends_with("Add a new row for any other skipper or boat.")
    retyped = each(contact("MORAG", "Petrel", 6, 2), contact("Morag", "PETREL", 6, 2))
    expect lena.send(Server.skippers.update(id, morag_id, Edit.of(morag, retyped))) fails e
      and e.message == "Morag's boat is confirmed. A lead has to release it first."
  })
}

test "a double that an earlier build saved can still have its hours corrected" {
  var (db, tx, id) = empty_sheet()
  straight = contact("Sean O'Neill", "Petrel", 6, 2)
  row = add(edit db, edit tx, id, straight)
  double = contact(each("Sean O’Neill", "Seán ONeill"), "Petrel", 6, 2).profile
  db.listings.insert((id, tx.new_id()), Listing { profile: double })

  before = copy db
  slower = contact("Sean O'Neill", "Petrel", 6, 9)
  expect update(edit db, edit tx, id, row, Edit.of(straight, slower)) == slower
  saved_state.run_rules(before, db, edit tx)
  expect tx.broken_rule is none
}

// ## A row that changes hands

// All that can be done to the row of a skipper who isn't confirmed. A confirmed one can't be
// renamed.
table Action   | last_button: Str {
  call         | "Log the call"
  confirm      | "Confirm this boat"
  change_hours | "Save"
  remove       | "Remove"
}

fn begin(tab: BrowserTab, action: Action) {
  match action {
    :call => {
      tab.click("Log call to Morag")
      tab.click("Refused")
    }
    :confirm => tab.click("Confirm Morag")
    :change_hours => {
      tab.click("More for Morag")
      tab.click("Edit details or hours")
      tab.type("Hours of travel", "1")
    }
    :remove => {
      tab.click("More for Morag")
      tab.click("Take off the sheet")
    }
  }
}

test "what's meant for one skipper is done to them, and never to another who has their row now"
    with test_tabs {
  play(() => {
    (lena, piet) = (lead(), pilot())
    id = open_selkie(lena)
    row = list_skipper(lena, id, contact("Morag", "Petrel", 6, 2))
    tab = lena.open_tab("/recoveries/{id}")
    action = Action.all[each(0..Action.all.size)]
    begin(tab, action)

    // The row changes either while they decide, or while their request is on its way.
    is_on_its_way = each(false, true)
    if is_on_its_way {
      tab.set_network(:late_request(2s))
      tab.click(action.last_button)
    }

    (name, boat) = each(("Morag", "Petrel"), ("Angus", "Petrel"), ("Morag", "Tern"))
    edit_skipper(piet, id, row, typed => { typed.profile = contact(name, boat, 6, 2).profile })
    entries_before = lena.send(Server.logbook.entries(id)).size
    wait(5s)
    if not is_on_its_way { tab.click(action.last_button) }
    is_saved = lena.send(Server.logbook.entries(id)).size > entries_before
    expect is_saved == ((name, boat) == ("Morag", "Petrel"))
  })
}
