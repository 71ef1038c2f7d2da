// A row goes by the call that was made last, whichever was typed in last.
import test_tabs { BrowserTab, css, in_row }
import server/scenarios
import ../share/skipper { Report }
import ./inbox { Crew, crew, live_through }
import ./logbook
import ./main { play }
import ./sheets
import ./team {
  Pair, alongside, closing_as, confirm_boat, contact, edit_skipper, headline, list_skipper,
  log_call, log_late, logging, march, open_sheet, releasing, removing, reopening, wait_until,
}

with scenarios, test_tabs

fn log_at(day_and_time: Str, team: Crew, id: Str, report: Report) {
  wait_until(day_and_time)
  team.pilot_a.send(logging(team.pilot_a, team.selkie.id, id, report))
}

// Logs a call that has to be in the log as overtaken, and change nothing on the sheet.
fn log_overtaken(day_and_time: Str, team: Crew, id: Str, report: Report) {
  as_it_was = team.pilot_a.send(Server.sheets.one(team.selkie.id))
  log_at(day_and_time, team, id, report)
  expect team.pilot_a.send(Server.sheets.one(team.selkie.id)) == as_it_was
  expect team.pilot_a.send(Server.logbook.entries(team.selkie.id))[0].event
      is :overtaken_call(_, logged)
    and logged == report
}

fn sheet_for(team: Crew) -> BrowserTab { open_sheet(team.lead_a, team.selkie) }

// ## Old answers

test "an old yes doesn't replace a newer maybe, and isn't mailed" {
  play(() => {
    team = crew()
    sam = team.selkie.sam
    log_at("01 10:30", team, sam, Report { outcome: :maybe })
    log_overtaken("01 11:00", team, sam, Report { outcome: :yes, made_at: march("01 10:00") })
    live_through(["01 11:00", "01 11:30"])
    tab = sheet_for(team)
    expect tab.texts(in_row("Sam", css(".answer"))) == ["Maybe"]
    expect tab.texts(css(".log .what"))[0].contains("It was overtaken")
    expect team.mail().is_empty()
  })
}

test "an old refusal doesn't rule out a skipper who has since said yes" {
  play(() => {
    team = crew()
    Pair { id, morag, sam } = team.selkie
    log_call(team.pilot_a, id, morag, :refused)
    log_at("01 10:30", team, sam, Report { outcome: :yes })
    live_through(["01 10:30"])
    log_overtaken("01 10:50", team, sam, Report { outcome: :refused, made_at: march("01 09:30") })
    live_through(["01 11:00"])
    expect headline(sheet_for(team)) == "Sam has said yes."
    expect team.mail() == [
      "01 10:30 Sam's yes is waiting for a lead (final option): leada pilota",
      "01 11:00 Sam's yes is waiting for a lead (final option): admin leadb",
    ]
  })
}

test "a yes from before a reopening doesn't pass for one that has since been taken back" {
  play(() => {
    team = crew()
    Pair { id, sam, .. } = team.selkie
    wait_until("01 10:00")
    team.lead_a.send(closing_as(team.lead_a, id, :called_off))
    wait_until("01 11:00")
    team.lead_a.send(reopening(team.lead_a, id))
    log_at("01 11:30", team, sam, Report { outcome: :yes })
    live_through(["01 11:30"])
    log_at("01 11:45", team, sam, Report { outcome: :maybe })
    log_overtaken("01 13:00", team, sam, Report { outcome: :yes, made_at: march("01 09:30") })
    live_through(["01 13:00"])
    expect sheet_for(team).texts(in_row("Sam", css(".answer"))) == ["Maybe"]
    expect team.mail() == ["01 11:30 Sam's yes is waiting for a lead (final option): leada pilota"]
  })
}

test "an answer overtakes older ones after its skipper is taken off, and listed in other letters" {
  play(() => {
    team = crew()
    Pair { id, sam, .. } = team.selkie
    log_at("01 10:30", team, sam, Report { outcome: :maybe })
    team.pilot_a.send(removing(team.pilot_a, id, sam))
    again = list_skipper(team.pilot_a, id, contact("SAM", "«Kestrel»", 1, 4))
    log_overtaken("01 11:00", team, again, Report { outcome: :yes, made_at: march("01 10:00") })
    expect sheet_for(team).texts(in_row("SAM", css(".answer"))) == ["Not called"]

    log_late(team.pilot_a, id, again, :yes, "01 10:45")
    expect headline(sheet_for(team)) == "SAM has said yes."
  })
}

// ## Unanswered calls

test "an old unanswered call leaves a newer call's note and call back" {
  play(() => {
    team = crew()
    morag = team.selkie.morag
    maybe = Report { outcome: :maybe, note: "Needs crew.", call_back: march("01 12:00") }
    log_at("01 10:30", team, morag, maybe)
    unanswered = Report { outcome: each(:no_answer, :left_message), made_at: march("01 09:15") }
    log_overtaken("01 11:00", team, morag, unanswered)
    expect sheet_for(team).texts(css(".last-call, .call-back"))
      == ["PilotA, 30 min ago: Maybe. Needs crew.", "Call back Mon 1 Mar, 12:00"]
    live_through(["01 12:00"])
    expect team.mail() == ["01 12:00 Call Morag back now: leada pilota"]
  })
}

test "an answer that's older only than an unanswered call counts, and the row keeps that call" {
  play(() => {
    team = crew()
    sam = team.selkie.sam
    log_at("01 10:30", team, sam, Report { outcome: :no_answer, call_back: march("01 12:00") })
    log_at("01 11:00", team, sam, Report { outcome: :maybe, made_at: march("01 10:00") })
    tab = sheet_for(team)
    expect tab.texts(in_row("Sam", css(".answer, .last-call, .call-back")))
      == ["Maybe", "PilotA, 30 min ago: No answer.", "Call back Mon 1 Mar, 12:00"]
    expect tab.texts(css(".log .what"))[0]
      == "PilotA called Sam of Kestrel, who said maybe. The call was made Mon 1 Mar, 10:00."
    live_through(["01 12:00"])
    expect team.mail() == ["01 12:00 Call Sam back now (final option): leada pilota"]
  })
}

test "an old unanswered call is overtaken by the row's call, though the row has been renamed" {
  play(() => {
    team = crew()
    Pair { id, sam, .. } = team.selkie
    log_at("01 10:30", team, sam, Report { outcome: :no_answer, call_back: march("01 12:00") })
    edit_skipper(team.pilot_a, id, sam, typed => { typed.profile.name = "Samuel" })
    log_overtaken("01 11:00", team, sam, Report { outcome: :no_answer, made_at: march("01 10:00") })
  })
}

// ## Calls from before a confirmation

fn confirm_morag(team: Crew) {
  wait_until("01 10:30")
  confirm_boat(team.lead_a, team.selkie.id, team.selkie.morag)
}

fn expect_all_well(team: Crew) {
  tab = sheet_for(team)
  expect headline(tab) == "Petrel is confirmed."
  expect alongside(tab).starts_with("Alongside by Tue 2 Mar, 08:30")
  expect team.mail().all(mail => not mail.contains("gone back"))
}

test "a maybe from before the confirmation is overtaken" {
  play(() => {
    team = crew()
    confirm_morag(team)
    maybe = Report { outcome: :maybe, made_at: march("01 10:00") }
    log_overtaken("01 23:30", team, team.selkie.morag, maybe)
    live_through(["01 23:30"])
    expect_all_well(team)
  })
}

test "a refusal from before the confirmation counts, until an answer from before it lifts that" {
  play(() => {
    team = crew()
    Pair { id, morag, .. } = team.selkie
    confirm_morag(team)
    log_at("01 11:00", team, morag, Report { outcome: :refused, made_at: march("01 10:00") })
    live_through(["01 11:00"])
    expect headline(sheet_for(team)) == "Morag has gone back on their yes."
    expect team.mail() == ["01 11:00 Morag has gone back on their yes: leada pilota"]

    log_late(team.pilot_a, id, morag, :yes, "01 10:15")
    expect headline(sheet_for(team)) == "Petrel is confirmed."
  })
}

test "once a maybe has lifted that refusal, a yes from before the confirmation is overtaken" {
  play(() => {
    team = crew()
    Pair { id, morag, .. } = team.selkie
    confirm_morag(team)
    log_at("01 11:00", team, morag, Report { outcome: :refused, made_at: march("01 10:00") })
    log_late(team.pilot_a, id, morag, :maybe, "01 10:10")
    log_late(team.pilot_a, id, morag, :yes, "01 10:20")
    tab = sheet_for(team)
    expect tab.texts(css(".log .what"))[..3].map(it => it.contains("It was overtaken"))
      == [true, false, false]
    expect tab.texts(css(".booked .answer")) == ["Confirmed", "Maybe"]
    expect headline(tab) == "Morag has gone back on their yes."
    expect tab.has_text(css(".verdict"), "Their cutoff is Mon 1 Mar, 23:00.")

    log_at("01 11:30", team, morag, Report { outcome: :yes })
    tab.reload()
    expect headline(tab) == "Petrel is confirmed."
    expect alongside(tab).starts_with("Alongside by Tue 2 Mar, 09:30")
  })
}

test "a refusal from before the confirmation is overtaken by a later yes, even an overtaken one" {
  play(() => {
    team = crew()
    morag = team.selkie.morag
    if each(true, false) {
      log_at("01 10:15", team, morag, Report { outcome: :yes })
      confirm_morag(team)
    } else {
      confirm_morag(team)
      log_overtaken("01 10:45", team, morag, Report { outcome: :yes, made_at: march("01 10:15") })
    }

    log_overtaken("01 11:00", team, morag, Report { outcome: :refused, made_at: march("01 10:00") })
    live_through(["01 11:00"])
    expect_all_well(team)
  })
}

test "a call back that a confirmation settled doesn't come back at a release" {
  play(() => {
    team = crew()
    maybe = Report { outcome: :maybe, call_back: march("01 11:00") }
    log_at("01 09:10", team, team.selkie.morag, maybe)
    confirm_morag(team)
    wait_until("01 12:00")
    team.lead_a.send(releasing(team.lead_a, team.selkie.id, false))
    live_through(["01 12:00"])
    expect sheet_for(team).count(css(".call-back")) == 0
    expect team.mail() == ["01 12:00 Morag's yes is waiting for a lead: leada pilota"]
  })
}
