// Calls that are typed in some time after they were made. Those that come out of order are in
// overtaking.tests.
import calls
import test_tabs { BrowserTab, css, in_row, open_blank_tab }
import server/scenarios { kill, start }
import ../share/skipper { Report }
import ./direct { empty_sheet, sheet_in }
import ./inbox { crew, live_through }
import ./main { play }
import ./skippers
import ./team {
  alongside, confirm_boat, contact, headline, lead, list_skipper, log_call, log_late, logging,
  march, morag_and_sam, observer, open_sheet, pilot, wait_until,
}
import ./logbook

with scenarios, test_tabs

// Returns the field that's refused if this is logged on Tuesday at 09:00, or "" if it's saved.
fn refused_field(made_at: Moment?, call_back: Moment? = none) -> Text {
  var (db, tx, id) = empty_sheet(now: march("02 09:00"))
  _ = skippers.add(edit db, edit tx, id, contact("Sam", "Kestrel", 1, 4))
  (sheet, report) = (sheet_in(db, id), Report { outcome: :maybe, call_back, made_at })
  direct.call(edit db, edit tx, sheet, sheet.skippers[0], report) catch calls.CallError(e) {
    return e.field else e.message
  }

  ""
}

test "a call can have been made from 24 hours ago up to now, and before the recovery was opened" {
  now = march("02 09:00")
  for made_at in [now, now - 24h] { expect refused_field(made_at) == "" }
  for made_at in [now + 1ms, now - 24h - 1ms, now + 9_000_000h, Moment.from_seconds(0)] {
    expect refused_field(made_at) == "made_at"
  }
}

test "a time to call back has to be after the call was made" {
  (made_at, now) = (march("02 08:00"), march("02 09:00"))
  expect refused_field(made_at, call_back: made_at + 1ms) == ""
  expect refused_field(made_at, call_back: made_at) == "call_back"
  expect refused_field(none, call_back: now + 1ms) == ""
  expect refused_field(none, call_back: now) == "call_back"
}

const made_field = "Call made at (optional)"
const call_back_field = "Call back at (optional)"

fn begin_call(tab: BrowserTab, name: Str, outcome: Str, made: Str) {
  tab.click("Log call to {name}")
  tab.click(outcome)
  tab.type(made_field, made)
}

fn error_beside(tab: BrowserTab, field: Str) -> List<Text> {
  tab.texts(css("div:has(> label > [name={field}]) > .field-error"))
}

test "a row gives the call's age, and the log says when it was made and when it was saved" {
  play(() => {
    (lena, piet, olga) = (lead(), pilot(), observer())
    selkie = morag_and_sam(lena)
    wait_until("01 10:20")
    lena.send(Server.logbook.hand_over(selkie.id, "Swell is building."))
    wait_until("01 10:40")
    tab = open_sheet(piet, selkie)
    begin_call(tab, "Morag", "Maybe", "2027-03-01T10:00")
    tab.click("Log the call")
    for is_restarted in [false, true] {
      if is_restarted {
        kill()
        start([])
        tab.reload()
      }

      for screen in [copy tab, open_sheet(olga, selkie)] {
        expect screen.texts(in_row("Morag", css(".answer"))) == ["Maybe"]
        expect screen.texts(css(".last-call")) == ["Piet, 40 min ago: Maybe."]
        expect screen.texts(in_row("Morag", css(".cutoff b"))) == ["Mon 1 Mar, 23:00"]
        expect screen.texts(css(".log li"))[..2] == [
          "Piet called Morag of Petrel, who said maybe. The call was made Mon 1 Mar, 10:00. Mon 1 Mar, 10:40",
          "Lena left a handover note. Swell is building. Mon 1 Mar, 10:20",
        ]
      }
    }
  })
}

test "the time is typed in the device's zone, and means now if it's left empty" {
  set_time_limit(120s)
  play(() => {
    lena = lead()
    selkie = morag_and_sam(lena)
    wait_until("01 10:40")
    pilot().open_tab("/", browser: "phone").close()
    oslo = open_blank_tab(browser: "phone")
    oslo.set_time_zone("Europe/Oslo")
    oslo.visit("/recoveries/{selkie.id}")
    begin_call(oslo, "Morag", "Maybe", "2027-03-01T11:00")
    oslo.click("Log the call")
    utc = open_sheet(lena, selkie)
    for tab in [copy oslo, copy utc] {
      expect tab.texts(css(".last-call")) == ["Piet, 40 min ago: Maybe."]
    }

    expect oslo.texts(css(".log .what"))[0].ends_with("made Mon 1 Mar, 11:00.")
    expect utc.texts(css(".log .what"))[0].ends_with("made Mon 1 Mar, 10:00.")

    // The next call's form doesn't keep that time.
    oslo.click("Log call to Morag")
    oslo.click("Maybe")
    oslo.click("Log the call")
    utc.reload()
    expect utc.texts(css(".last-call")) == ["Piet, just now: Maybe."]
    expect utc.texts(css(".log li"))[0]
      == "Piet called Morag of Petrel, who said maybe. Mon 1 Mar, 10:40"
  })
}

test "a time that's too old or in the future is refused beside its field, and the note stays" {
  play(() => {
    (lena, piet) = (lead(), pilot())
    selkie = morag_and_sam(lena)
    wait_until("02 09:00")
    as_it_was = lena.send(Server.logbook.entries(selkie.id))
    (made, why): (Str, Str) = each(
      ("2027-03-02T09:10", "That time is in the future."),
      ("2027-03-01T08:55", "That's more than 24 hours ago."),
    )

    tab = open_sheet(piet, selkie)
    begin_call(tab, "Sam", "Maybe", made)
    tab.type("What they said", "Needs fuel.")
    tab.click("Log the call")
    expect error_beside(tab, "made_at") == [why]
    expect tab.value("What they said") == "Needs fuel." and tab.value(made_field) == made
    expect lena.send(Server.logbook.entries(selkie.id)) == as_it_was

    tab.type(made_field, "2027-03-01T09:05")
    tab.click("Log the call")
    expect tab.texts(css(".last-call")) == ["Piet, 23 h 55 min ago: Maybe. Needs fuel."]
  })
}

test "a refusal from before the skipper was listed puts them out of the running" {
  play(() => {
    (lena, piet) = (lead(), pilot())
    selkie = morag_and_sam(lena)
    wait_until("01 09:30")
    _ = list_skipper(piet, selkie.id, contact("Ivar", "Havsula", 2, 2))
    tab = open_sheet(piet, selkie)
    begin_call(tab, "Ivar", "Refused", "2027-03-01T08:00")
    tab.click("Log the call")
    expect tab.texts(css(".skipper h3, .divider")) == ["Morag", "Sam", "Out of the running", "Ivar"]
    expect tab.texts(css(".last-call")) == ["Piet, 1 h 30 min ago: Refused."]
  })
}

test "a call back can be due at once, but not before the call was made" {
  play(() => {
    team = crew()
    wait_until("01 11:30")
    tab = open_sheet(team.pilot_a, team.selkie)
    begin_call(tab, "Sam", "Maybe", "")
    tab.type(call_back_field, "2027-03-01T11:00")
    tab.click("Log the call")
    expect error_beside(tab, "call_back") == ["That time has already passed."]

    tab.type(made_field, "2027-03-01T10:00")
    tab.type(call_back_field, "2027-03-01T09:45")
    tab.click("Log the call")
    expect error_beside(tab, "call_back") == ["That has to be after the call was made."]

    tab.type(call_back_field, "2027-03-01T11:00")
    tab.click("Log the call")
    expect tab.texts(css(".call-back")) == ["Call back now: due 30 min ago"]
    live_through(["01 11:30"])
    expect team.mail() == ["01 11:30 Call Sam back now (final option): leada pilota"]
  })
}

test "a yes waits its 30 minutes from when it's saved" {
  play(() => {
    team = crew()
    wait_until("01 12:00")
    log_late(team.pilot_a, team.selkie.id, team.selkie.morag, :yes, "01 10:00")
    live_through(["01 12:00", "01 12:30"])
    expect team.mail() == [
      "01 12:00 Morag's yes is waiting for a lead: leada pilota",
      "01 12:30 Morag's yes is waiting for a lead: admin leadb",
    ]

    wait_until("01 12:40")
    confirm_boat(team.lead_a, team.selkie.id, team.selkie.morag)
    expect alongside(open_sheet(team.lead_a, team.selkie)).contains("Tue 2 Mar, 10:40")
  })
}

test "the confirmed skipper's notice runs from when their fresh yes is saved" {
  play(() => {
    (lena, piet) = (lead(), pilot())
    selkie = morag_and_sam(lena)
    confirm_boat(lena, selkie.id, selkie.sam)
    wait_until("01 10:00")
    log_call(piet, selkie.id, selkie.sam, :maybe)
    wait_until("01 11:00")
    log_late(piet, selkie.id, selkie.sam, :yes, "01 10:30")
    tab = open_sheet(lena, selkie)
    expect headline(tab) == "Kestrel is confirmed."
    expect alongside(tab).contains("Mon 1 Mar, 16:00")
  })
}

test "a call back that's due at once is mailed, even if it replaces one that has been" {
  play(() => {
    team = crew()
    for (saved, made, call_back) in [
      ("01 11:30", "01 10:00", "01 11:00"),
      ("01 12:00", "01 10:00", "01 11:00"),
      ("01 13:30", "01 12:10", "01 13:00"),
    ] {
      wait_until(saved)
      report = Report { outcome: :maybe, call_back: march(call_back), made_at: march(made) }
      team.pilot_a.send(logging(team.pilot_a, team.selkie.id, team.selkie.sam, report))
      live_through([saved])
    }

    expect team.mail() == [
      "01 11:30 Call Sam back now (final option): leada pilota",
      "01 13:30 Call Sam back now (final option): leada pilota",
    ]
  })
}

test "a confirmation doesn't settle the call back of a call that was made after it" {
  play(() => {
    lena = lead()
    selkie = morag_and_sam(lena)
    confirm_boat(lena, selkie.id, selkie.sam)
    wait_until("01 10:00")
    report = Report { outcome: :yes, call_back: march("01 09:30"), made_at: march("01 09:15") }
    lena.send(logging(lena, selkie.id, selkie.sam, report))
    expect open_sheet(lena, selkie).texts(css(".call-back")) == ["Call back now: due 30 min ago"]
  })
}
