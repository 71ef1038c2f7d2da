import sim
import tasks
import test_tabs { css, in_row }
import server/scenarios { TestClient, becomes_true, kill, start, wait }
import ../share/cutoffs { Needs }
import ../share/recovery { Details }
import ./main { play }
import ./team {
  confirm_boat, confirming, lead, log_call, march, observer, pilot, releasing, removing, skipper_on,
  three_skippers,
}
import ./people { invited }
import ./sheets

with scenarios

fn booked(viewer: TestClient, recovery_id: Str) -> Text? {
  viewer.send(Server.sheets.one(recovery_id)).booking?.skipper_id
}

test "a boat can be confirmed at its cutoff, and not a millisecond later" {
  profile = Profile { name: "Morag", boat: "Petrel", needs: Needs { notice: 3, travel: 15 } }
  saved = Recovery {
    details: Details { glider: "Selkie" },
    deadline: march("02 21:00"),
    open_since: march("01 09:00"),
  }

  check_can_confirm(saved, Listing { profile }, march("02 03:00"))
  expect check_can_confirm(saved, Listing { profile }, march("02 03:00") + 1ms) fails _
}

test "a confirmation that was in time on the screen is refused if it arrives after the cutoff" {
  play(() => {
    lena = lead()
    selkie = three_skippers(lena)
    log_call(lena, selkie.id, selkie.ivar, :yes)
    from_old_screen = confirming(lena, selkie.id, selkie.ivar)
    wait(2h)
    expect lena.send(from_old_screen) fails e
      and e.message.starts_with("It's too late to confirm Ivar.")
    expect booked(lena, selkie.id) is none
  })
}

test "of three confirmations at the same time, exactly one succeeds" (_order: sim.Seed) {
  play(() => {
    simulate(only: [], () => {
      lena = lead()
      selkie = three_skippers(lena)
      ids = [copy selkie.ivar, copy selkie.morag, copy selkie.sam]
      attempts = ids.map(id => confirming(lena, selkie.id, id))
      replies = tasks.map_index(3, i => lena.post_call(attempts[i]))
      expect replies.count(reply => reply.contains("there can be only one")) == 2
      winner = replies.find_where(reply => reply.status() < 300) else panic("none succeeded")
      expect booked(lena, selkie.id) == ids[winner]
    })
  })
}

test "a confirmation is saved once, even if the server crashes or its disk fails" {
  play(() => {
    lena = lead()
    selkie = three_skippers(lena)
    attempt = confirming(lena, selkie.id, selkie.sam)
    same_call = lena.with_header("idempotency-key", "k1")
    _ = simulate(() => same_call.post_call(attempt))
    same_call.send(attempt)
    kill()
    start([])
    expect booked(lena, selkie.id) == selkie.sam
    expect lena.send(Server.logbook.entries(selkie.id)).count(it => it.event is :confirmed(_)) == 1
  })
}

test "a skipper isn't confirmed if they've refused, or if their answer has changed unseen" {
  play(() => {
    lena = lead()
    selkie = three_skippers(lena)
    log_call(lena, selkie.id, selkie.sam, :yes)
    from_old_screen = confirming(lena, selkie.id, selkie.sam)
    log_call(lena, selkie.id, selkie.sam, :refused)
    expect lena.send(from_old_screen) fails e and e.message.starts_with("Sam has refused.")
    log_call(lena, selkie.id, selkie.sam, :maybe)
    expect lena.send(from_old_screen) fails e and e.code == "changed_elsewhere"
    confirm_boat(lena, selkie.id, selkie.sam)
    expect skipper_on(lena, selkie.id, selkie.sam).answer is :yes
  })
}

test "only a lead confirms or releases a boat, and its skipper stays on the sheet" {
  play(() => {
    (lena, other) = (lead(), if each(true, false) { pilot() } else { observer() })
    selkie = three_skippers(lena)
    expect confirm_boat(other, selkie.id, selkie.sam) fails e and e.kind is :forbidden
    confirm_boat(lena, selkie.id, selkie.sam)
    expect other.send(releasing(other, selkie.id, true)) fails e and e.kind is :forbidden

    expect lena.send(removing(lena, selkie.id, selkie.sam)) fails e
      and e.message == "Sam's boat is confirmed. A lead has to release it first."
  })
}

test "a release makes way for another boat, and a late one doesn't undo a newer confirmation" {
  play(() => {
    lena = lead()
    selkie = three_skippers(lena)
    confirm_boat(lena, selkie.id, selkie.sam)
    first_release = releasing(lena, selkie.id, false)
    lena.send(first_release)
    expect lena.send(first_release) fails e and e.message == already_released

    wait(1m)
    confirm_boat(lena, selkie.id, selkie.sam)
    expect lena.send(first_release) fails e and e.code == "changed_elsewhere"
    lena.send(releasing(lena, selkie.id, true))
    expect skipper_on(lena, selkie.id, selkie.sam).answer is :refused

    confirm_boat(lena, selkie.id, selkie.morag)
    expect lena.send(first_release) fails e and e.message == already_released
    expect booked(lena, selkie.id) == selkie.morag
  })
}

// ## Through the page

test "a lead confirms a boat, which a pilot can't, and then releases it" with test_tabs {
  play(() => {
    lena = lead()
    address: Text = "/recoveries/{three_skippers(lena).id}"
    (tab, pilots) = (lena.open_tab(address), pilot().open_tab(address))
    expect not pilots.is_visible("Confirm Morag")
    tab.click("Confirm Morag")
    expect tab.has_text(css("dialog"), "No yes has been logged")
    expect tab.has_text(css("dialog"), "they reach Selkie by Tue 2 Mar, 03:00.")
    tab.click("Confirm this boat")
    expect tab.texts(css(".skipper h3, .divider")) == ["Morag", "Backups", "Ivar", "Sam"]
    expect tab.texts(in_row("Morag", css(".cutoff")))
      == ["Alongside by Tue 2 Mar, 03:00 17 h 59 min to spare"]
    expect not tab.is_visible("Confirm Sam")
    expect becomes_true(5s, () => pilots.is_visible("Confirmed"))
    expect not pilots.is_visible("Release Morag")

    tab.click("Release Morag")
    tab.type("Why", "Engine trouble.")
    tab.click("Release the boat")
    expect tab.texts(css(".skipper h3, .divider")) == ["Ivar", "Sam", "Out of the running", "Morag"]
    expect tab.is_visible("Confirm Sam") and not tab.is_visible("Confirm Morag")
    expect tab.texts(css(".log li"))[0]
      == "Lena released Morag of Petrel, and counted it as a refusal. Engine trouble. Mon 1 Mar, 09:00"
  })
}

test "a lead who hesitates past the cutoff is told that it's too late" with test_tabs {
  play(() => {
    lena = lead()
    selkie = three_skippers(lena)
    wait(1h + 59m)
    tab = lena.open_tab("/recoveries/{selkie.id}")
    tab.click("Confirm Ivar")
    wait(2m)
    tab.click("Confirm this boat")
    expect tab.has_text(css("body"), "It's too late to confirm Ivar.")
    expect booked(lena, selkie.id) is none and not tab.is_visible("Confirm Ivar")
  })
}

test "of two leads who each confirm a boat, the slower is told of the other" with test_tabs {
  play(() => {
    lena = lead()
    selkie = three_skippers(lena)
    slower = invited("Luis", :lead).0.open_tab("/recoveries/{selkie.id}")
    slower.click("Confirm Sam")
    expect slower.has_text(css("dialog"), "they reach Selkie by Mon 1 Mar, 18:00.")
    slower.set_network(:late_request(2s))
    slower.click("Confirm this boat")
    confirm_boat(lena, selkie.id, selkie.morag)
    expect becomes_true(5s, () => slower.has_text(css("body"), "A boat has already been confirmed"))
    expect slower.texts(css(".booked h3")) == ["Morag"]
  })
}
