import test_tabs { css, open_blank_tab }
import server/scenarios { anonymous, becomes_true, kill, move_clock, start, wait }
import ./account { sign_in_by_form }
import ./main { play }
import ./team {
  confirm_boat, confirming, contact, lead, list_skipper, march, observer, open_selkie, pilot,
  set_deadline, three_skippers,
}
import ./sheets

with scenarios

test "a lead opens a recovery, which the whole team sees" with test_tabs {
  play(() => {
    (tab, watching) = (lead().open_tab("/"), observer().open_tab("/"))
    tab.click("Open a recovery")
    tab.type("Glider", "Selkie")
    tab.type("Last known position", "57.2N 9.8W")
    tab.type("Deadline", "2027-03-02T21:00")
    expect tab.has_text(css(".hint"), "That's in 35 h 59 min.")
    tab.click("Open recovery")
    expect tab.texts(css("hgroup")) == ["Selkie 57.2N 9.8W"]

    expect becomes_true(5s, () => watching.is_visible("Selkie"))
    expect not watching.is_visible("Open a recovery")
    watching.click("Selkie")
    expect watching.texts(css(".deadline")) == ["Deadline in 35 h 59 min Tue 2 Mar, 21:00"]
  })
}

test "a deadline is typed and shown in the device's zone, with UTC beside it" with test_tabs {
  play(() => {
    (lena, tab) = (lead(), open_blank_tab())
    tab.set_time_zone("Pacific/Auckland")
    tab.visit("/")
    sign_in_by_form(tab, "lena", "a-password")
    tab.click("Open a recovery")
    tab.type("Glider", "Selkie")
    tab.type("Deadline", "2027-03-03T10:00")
    tab.click("Open recovery")
    expect lena.send(Server.sheets.open())[0].deadline == march("02 21:00")
    expect tab.texts(css(".deadline dd"))
      == ["in 35 h 59 min", "Wed 3 Mar, 10:00", "Tue 2 Mar, 21:00 UTC"]

    // The axis is marked at round hours of the device's day.
    _ = list_skipper(lena, lena.send(Server.sheets.open())[0].id, contact("Una", "Tern", 1, 1))
    tab.reload()
    expect tab.texts(css(".tick")) == ["06:00", "12:00", "18:00", "Wed 3"]
  })
}

test "the countdown keeps running, and follows a clock that's put right" with test_tabs {
  play(() => {
    lena = lead()
    id = open_selkie(lena)
    tab = lena.open_tab("/recoveries/{id}")
    expect tab.is_visible("in 35 h 59 min")

    move_clock(2h)
    wait(1m + 30s)
    expect tab.is_visible("in 33 h 58 min")
    wait(5m)
    expect tab.is_visible("in 33 h 53 min")
  })
}

test "only a lead can open a recovery" {
  play(() => {
    expect open_selkie(pilot()) fails e and e.message == "Only a team lead can do that."
    expect open_selkie(observer()) fails e and e.kind is :forbidden
    expect open_selkie(anonymous()) fails e and e.kind is :signed_out
  })
}

test "a deadline that has passed, or is over a year away, is refused" with test_tabs {
  play(() => {
    tab = lead().open_tab("/")
    tab.click("Open a recovery")
    tab.type("Glider", "Selkie")
    tab.type("Deadline", "2027-03-01T08:59")
    tab.click("Open recovery")
    expect tab.texts(css(".field-error")) == ["That time has already passed."]
    tab.type("Deadline", "2028-03-02T21:00")
    tab.click("Open recovery")
    expect tab.texts(css(".field-error")) == ["That's over a year away. Check the date."]
  })
}

test "a recovery is opened once, even if it's sent again after the server is killed" {
  play(() => {
    lena = lead()
    same_call = lena.with_header("idempotency-key", "k1")
    id = open_selkie(same_call)
    kill()
    start([])
    expect open_selkie(same_call) == id
    expect lena.send(Server.sheets.open()).size == 1
  })
}

// ## Moving the deadline

test "moving the deadline moves every cutoff, on everyone's screen" with test_tabs {
  play(() => {
    lena = lead()
    address: Text = "/recoveries/{three_skippers(lena).id}"
    (tab, pilots) = (lena.open_tab(address), pilot().open_tab(address))
    expect not pilots.is_visible("Move deadline")
    tab.click("Move deadline")
    tab.type("New deadline", "2027-03-01T08:00")
    tab.click("Move it")
    expect tab.texts(css(".form-error")) == ["That time has already passed."]
    tab.type("New deadline", "2027-03-02T15:30")
    expect tab.texts(css(".effects li")) == [
      "Every cutoff moves 5 h 30 min earlier.",
      "Ivar would be out of time.",
      "The final option would disappear Tue 2 Mar, 06:30.",
    ]

    tab.type("Why", "Voltage fell overnight.")
    tab.click("Move it")
    expect becomes_true(5s, () => pilots.texts(css(".skipper h3")) == ["Morag", "Sam", "Ivar"])
    expect pilots.texts(css(".cutoff b"))
      == ["Mon 1 Mar, 21:30", "Tue 2 Mar, 06:30", "Mon 1 Mar, 05:30"]
    expect pilots.texts(css(".log .what"))[0]
      == "Lena moved the deadline 5 h 30 min earlier, to Tue 2 Mar, 15:30."
    expect pilots.is_visible("Voltage fell overnight.")

    tab.click("Move deadline")
    tab.type("New deadline", "2027-03-03T15:30")
    expect tab.texts(css(".effects li"))[..2]
      == ["Every cutoff moves 24 h later.", "Ivar would be back in play."]
    tab.click("Move it")
    expect tab.is_visible("Confirm Ivar")
  })
}

test "a screen that still shows the old deadline can't confirm a boat" {
  play(() => {
    lena = lead()
    selkie = three_skippers(lena)
    (ivar, sam) =
      (confirming(lena, selkie.id, selkie.ivar), confirming(lena, selkie.id, selkie.sam))
    set_deadline(lena, selkie.id, march("02 18:00"))
    expect lena.send(ivar) fails e and e.message.starts_with("It's too late to confirm Ivar.")
    expect lena.send(sam) fails e and e.code == "changed_elsewhere"

    set_deadline(lena, selkie.id, march("02 20:00"))
    confirm_boat(lena, selkie.id, selkie.ivar)
  })
}

test "a deadline that strands the confirmed boat is accepted, with a warning" with test_tabs {
  play(() => {
    lena = lead()
    selkie = three_skippers(lena)
    confirm_boat(lena, selkie.id, selkie.morag)
    tab = lena.open_tab("/recoveries/{selkie.id}")
    tab.click("Move deadline")
    tab.type("New deadline", "2027-03-02T02:00")
    expect tab.is_visible("Petrel, the confirmed boat, would arrive too late.")
    tab.click("Move it")
    expect tab.is_visible("Petrel would arrive too late.") and tab.is_visible("1 h too late")
  })
}

test "a deadline isn't moved by a pilot, or over another lead's move" {
  play(() => {
    lena = lead()
    id = open_selkie(lena)
    expect set_deadline(pilot(), id, march("03 09:00")) fails e and e.kind is :forbidden
    set_deadline(lena, id, march("02 12:00"))
    late_move: Edit<Deadline> = Edit.of(march("02 21:00"), march("03 09:00"))
    expect lena.send(Server.recoveries.move_deadline(id, late_move, "")) fails e
      and e.code == "changed_elsewhere"
  })
}

test "a lead updates the glider's position" with test_tabs {
  play(() => {
    lena = lead()
    tab = lena.open_tab("/recoveries/{open_selkie(lena)}")
    tab.click("More for this recovery")
    tab.click("Edit details")
    tab.type("Last known position", "57.3N 9.6W")
    tab.click("Save")
    expect tab.texts(css(".position, .log .remark")) == ["57.3N 9.6W", "57.3N 9.6W"]
  })
}
