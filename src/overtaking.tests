// A row goes by the call that was made last, whichever was typed in last.
import sim
import tasks
import test_tabs { BrowserTab, css, in_row }
import server/saved_state { Tx }
import server/scenarios { move_clock }
import ../share/answers { Answer }
import ../share/events { Event }
import ../share/outlook
import ../share/sheet { Sheet }
import ./direct { empty_sheet, lead_at, sheet_in }
import ./inbox { Crew, crew, live_through }
import ./logbook
import ./main { play }
import ./sheets
import ./skippers
import ./state { State }
import ./team {
  Pair, alongside, closing_as, confirm_boat, contact, edit_skipper, headline, lead, list_skipper,
  log_call, log_late, logging, march, morag_and_sam, open_sheet, pilot, releasing, removing,
  reopening, skipper_on, wait_until,
}

with scenarios, test_tabs

fn log_at(day_and_time: Str, team: Crew, id: Str, report: Report) {
  wait_until(day_and_time)
  team.pilot_a.send(logging(team.pilot_a, team.selkie.id, id, report))
}

// Logs a call that has to be in the log as overtaken, and change nothing on the sheet.
fn log_overtaken(day_and_time: Str, team: Crew, id: Str, report: Report) {
  as_it_was = team.pilot_a.send(Server.sheets.one(team.selkie.id))
  log_at(day_and_time, team, id, report)
  expect team.pilot_a.send(Server.sheets.one(team.selkie.id)) == as_it_was
  expect team.pilot_a.send(Server.logbook.entries(team.selkie.id))[0].event
      is :overtaken_call(_, logged)
    and logged == report
}

fn sheet_for(team: Crew) -> BrowserTab { open_sheet(team.lead_a, team.selkie) }

// ## Old answers

test "an old yes doesn't replace a newer maybe, and isn't mailed" {
  play(() => {
    team = crew()
    sam = team.selkie.sam
    log_at("01 10:30", team, sam, Report { outcome: :maybe })
    log_overtaken("01 11:00", team, sam, Report { outcome: :yes, made_at: march("01 10:00") })
    live_through(["01 11:00", "01 11:30"])
    tab = sheet_for(team)
    expect tab.texts(in_row("Sam", css(".answer"))) == ["Maybe"]
    expect tab.texts(css(".log .what"))[0].contains("It was overtaken")
    expect team.mail().is_empty()
  })
}

test "an old refusal doesn't rule out a skipper who has since said yes" {
  play(() => {
    team = crew()
    Pair { id, morag, sam } = team.selkie
    log_call(team.pilot_a, id, morag, :refused)
    log_at("01 10:30", team, sam, Report { outcome: :yes })
    live_through(["01 10:30"])
    log_overtaken("01 10:50", team, sam, Report { outcome: :refused, made_at: march("01 09:30") })
    live_through(["01 11:00"])
    expect headline(sheet_for(team)) == "Sam has said yes."
    expect team.mail() == [
      "01 10:30 Sam's yes is waiting for a lead (final option): leada pilota",
      "01 11:00 Sam's yes is waiting for a lead (final option): admin leadb",
    ]
  })
}

test "a yes from before a reopening doesn't pass for one that has since been taken back" {
  play(() => {
    team = crew()
    Pair { id, sam, .. } = team.selkie
    wait_until("01 10:00")
    team.lead_a.send(closing_as(team.lead_a, id, :called_off))
    wait_until("01 11:00")
    team.lead_a.send(reopening(team.lead_a, id))
    log_at("01 11:30", team, sam, Report { outcome: :yes })
    live_through(["01 11:30"])
    log_at("01 11:45", team, sam, Report { outcome: :maybe })
    log_overtaken("01 13:00", team, sam, Report { outcome: :yes, made_at: march("01 09:30") })
    live_through(["01 13:00"])
    expect sheet_for(team).texts(in_row("Sam", css(".answer"))) == ["Maybe"]
    expect team.mail() == ["01 11:30 Sam's yes is waiting for a lead (final option): leada pilota"]
  })
}

test "an answer overtakes older ones after its skipper is taken off, and listed in other letters" {
  play(() => {
    team = crew()
    Pair { id, sam, .. } = team.selkie
    log_at("01 10:30", team, sam, Report { outcome: :maybe })
    team.pilot_a.send(removing(team.pilot_a, id, sam))
    again = list_skipper(team.pilot_a, id, contact("SAM", "«Kestrel»", 1, 4))
    log_overtaken("01 11:00", team, again, Report { outcome: :yes, made_at: march("01 10:00") })
    expect sheet_for(team).texts(in_row("SAM", css(".answer"))) == ["Not called"]

    log_late(team.pilot_a, id, again, :yes, "01 10:45")
    expect headline(sheet_for(team)) == "SAM has said yes."
  })
}

test "a maybe or a yes from before a refusal is logged, and the refusal stands" {
  play(() => {
    (lena, piet) = (lead(), pilot())
    Pair { id, morag, .. } = morag_and_sam(lena)
    wait_until("01 10:30")
    if each(false, true) {
      log_call(piet, id, morag, :refused)
    } else {
      confirm_boat(lena, id, morag)
      lena.send(releasing(lena, id, true))
    }

    // Neither of these hides when she refused.
    wait_until("01 11:00")
    log_late(piet, id, morag, :refused, "01 09:30")
    log_call(piet, id, morag, :no_answer)

    as_it_was = skipper_on(lena, id, morag)
    report = Report { outcome: each(:maybe, :yes), note: "Keen.", made_at: march("01 10:00") }
    piet.send(logging(piet, id, morag, report))
    expect skipper_on(lena, id, morag) == as_it_was
    expect lena.send(Server.logbook.entries(id))[0].event
      == :overtaken_call(as_it_was.profile, report)
    expect confirm_boat(lena, id, morag) fails _

    log_late(piet, id, morag, :yes, "01 10:45")
    confirm_boat(lena, id, morag)
  })
}

test "all isn't well after a yes from before the confirmed skipper went back on it" {
  play(() => {
    (lena, piet) = (lead(), pilot())
    selkie = morag_and_sam(lena)
    confirm_boat(lena, selkie.id, selkie.sam)
    wait_until("01 10:00")
    log_call(piet, selkie.id, selkie.sam, each(:maybe, :refused))
    wait_until("01 11:00")
    log_late(piet, selkie.id, selkie.sam, :yes, "01 09:30")
    tab = open_sheet(lena, selkie)
    expect headline(tab) == "Sam has gone back on their yes."
    tab.click("Log call to Sam")
    expect tab.has_text(css(".hint"), "is logged, but doesn't change it.")
    expect tab.texts(css(".log .what"))[0]
      == "Piet called Sam of Kestrel, who said yes. The call was made Mon 1 Mar, 09:30. It was overtaken, so it changed nothing."
  })
}

test "a call with no time lifts a refusal, even if the server's clock has been set back" {
  play(() => {
    lena = lead()
    Pair { id, morag, .. } = morag_and_sam(lena)
    wait_until("01 12:00")
    log_call(lena, id, morag, :refused)
    move_clock(-2h)
    log_call(lena, id, morag, :yes)
    expect skipper_on(lena, id, morag).answer is :yes
  })
}

test "if a refusal and an older yes are sent at once, both are logged and the refusal stands" (
  _order: sim.Seed,
) {
  play(() => {
    simulate(only: [], () => {
      (lena, piet) = (lead(), pilot())
      Pair { id, morag, .. } = morag_and_sam(lena)
      attempts = [
        logging(piet, id, morag, Report { outcome: :yes, made_at: march("01 08:00") }),
        logging(lena, id, morag, Report { outcome: :refused, made_at: march("01 08:30") }),
      ]

      statuses = tasks.map_index(2, i => [copy piet, copy lena][i].post_call(attempts[i]).status())
      expect statuses == [200, 200]
      expect skipper_on(lena, id, morag).answer is :refused
      expect lena.send(Server.logbook.entries(id)).size == 5
    })
  })
}

// ## Unanswered calls

test "an old unanswered call leaves a newer call's note and call back" {
  play(() => {
    team = crew()
    morag = team.selkie.morag
    maybe = Report { outcome: :maybe, note: "Needs crew.", call_back: march("01 12:00") }
    log_at("01 10:30", team, morag, maybe)
    unanswered = Report { outcome: each(:no_answer, :left_message), made_at: march("01 09:15") }
    log_overtaken("01 11:00", team, morag, unanswered)
    expect sheet_for(team).texts(css(".last-call, .call-back"))
      == ["PilotA, 30 min ago: Maybe. Needs crew.", "Call back Mon 1 Mar, 12:00"]
    live_through(["01 12:00"])
    expect team.mail() == ["01 12:00 Call Morag back now: leada pilota"]
  })
}

test "an answer that's older only than an unanswered call counts, and the row keeps that call" {
  play(() => {
    team = crew()
    sam = team.selkie.sam
    log_at("01 10:30", team, sam, Report { outcome: :no_answer, call_back: march("01 12:00") })
    log_at("01 11:00", team, sam, Report { outcome: :maybe, made_at: march("01 10:00") })
    tab = sheet_for(team)
    expect tab.texts(in_row("Sam", css(".answer, .last-call, .call-back")))
      == ["Maybe", "PilotA, 30 min ago: No answer.", "Call back Mon 1 Mar, 12:00"]
    expect tab.texts(css(".log .what"))[0]
      == "PilotA called Sam of Kestrel, who said maybe. The call was made Mon 1 Mar, 10:00."
    live_through(["01 12:00"])
    expect team.mail() == ["01 12:00 Call Sam back now (final option): leada pilota"]
  })
}

test "an old unanswered call is overtaken by the row's call, though the row has been renamed" {
  play(() => {
    team = crew()
    Pair { id, sam, .. } = team.selkie
    log_at("01 10:30", team, sam, Report { outcome: :no_answer, call_back: march("01 12:00") })
    edit_skipper(team.pilot_a, id, sam, typed => { typed.profile.name = "Samuel" })
    log_overtaken("01 11:00", team, sam, Report { outcome: :no_answer, made_at: march("01 10:00") })
  })
}

// ## Calls from before a confirmation

fn confirm_morag(team: Crew) {
  wait_until("01 10:30")
  confirm_boat(team.lead_a, team.selkie.id, team.selkie.morag)
}

fn expect_all_well(team: Crew) {
  tab = sheet_for(team)
  expect headline(tab) == "Petrel is confirmed."
  expect alongside(tab).starts_with("Alongside by Tue 2 Mar, 08:30")
  expect team.mail().all(mail => not mail.contains("gone back"))
}

test "a maybe from before the confirmation is overtaken" {
  play(() => {
    team = crew()
    confirm_morag(team)
    maybe = Report { outcome: :maybe, made_at: march("01 10:00") }
    log_overtaken("01 23:30", team, team.selkie.morag, maybe)
    live_through(["01 23:30"])
    expect_all_well(team)
  })
}

test "a refusal from before the confirmation counts, until an answer from before it lifts that" {
  play(() => {
    team = crew()
    Pair { id, morag, .. } = team.selkie
    confirm_morag(team)
    log_at("01 11:00", team, morag, Report { outcome: :refused, made_at: march("01 10:00") })
    live_through(["01 11:00"])
    expect headline(sheet_for(team)) == "Morag has gone back on their yes."
    expect team.mail() == ["01 11:00 Morag has gone back on their yes: leada pilota"]

    log_late(team.pilot_a, id, morag, :yes, "01 10:15")
    expect headline(sheet_for(team)) == "Petrel is confirmed."
  })
}

test "once a maybe has lifted that refusal, a yes from before the confirmation is overtaken" {
  play(() => {
    team = crew()
    Pair { id, morag, .. } = team.selkie
    confirm_morag(team)
    log_at("01 11:00", team, morag, Report { outcome: :refused, made_at: march("01 10:00") })
    log_late(team.pilot_a, id, morag, :maybe, "01 10:10")
    log_late(team.pilot_a, id, morag, :yes, "01 10:20")
    tab = sheet_for(team)
    expect tab.texts(css(".log .what"))[..3].map(it => it.contains("It was overtaken"))
      == [true, false, false]
    expect tab.texts(css(".booked .answer")) == ["Confirmed", "Maybe"]
    expect headline(tab) == "Morag has gone back on their yes."
    expect tab.has_text(css(".verdict"), "Their cutoff is Mon 1 Mar, 23:00.")

    log_at("01 11:30", team, morag, Report { outcome: :yes })
    tab.reload()
    expect headline(tab) == "Petrel is confirmed."
    expect alongside(tab).starts_with("Alongside by Tue 2 Mar, 09:30")
  })
}

test "a refusal from before the confirmation is overtaken by a later yes, even an overtaken one" {
  play(() => {
    team = crew()
    morag = team.selkie.morag
    if each(true, false) {
      log_at("01 10:15", team, morag, Report { outcome: :yes })
      confirm_morag(team)
    } else {
      confirm_morag(team)
      log_overtaken("01 10:45", team, morag, Report { outcome: :yes, made_at: march("01 10:15") })
    }

    log_overtaken("01 11:00", team, morag, Report { outcome: :refused, made_at: march("01 10:00") })
    live_through(["01 11:00"])
    expect_all_well(team)
  })
}

test "a call back that a confirmation settled doesn't come back at a release" {
  play(() => {
    team = crew()
    maybe = Report { outcome: :maybe, call_back: march("01 11:00") }
    log_at("01 09:10", team, team.selkie.morag, maybe)
    confirm_morag(team)
    wait_until("01 12:00")
    team.lead_a.send(releasing(team.lead_a, team.selkie.id, false))
    live_through(["01 12:00"])
    expect sheet_for(team).count(css(".call-back")) == 0
    expect team.mail() == ["01 12:00 Morag's yes is waiting for a lead: leada pilota"]
  })
}

// ## Any order of calls
// This types calls in up to hours late, and compares the sheet with what was said.

type Step = call(said: Outcome, late_by: Duration) | reopen | confirm | release | rule_out

// An hour passes before each step, so these fall just before the last one, or the one before it.
fn steps() -> List<Step> {
  var all: List<Step> = [:reopen, :confirm, :release, :rule_out]
  for said in [Outcome.yes, :maybe, :refused, :no_answer] {
    for late_by in [0s, 1h + 1m, 2h + 2m] { all.push(:call(said, late_by)) }
  }

  all
}

// This is written from NOTES.md. It remembers everything, and each call by when it was made.
data Model {
  answer: Answer = :not_called,
  is_booked: Bool = false,
  calls: List<Moment> = [],
  answers: List<(Moment, Outcome)> = [],  // These include a release that counts as a refusal.
  confirmations: List<Moment> = [],
  shown_call: Moment? = none,
  last_yes: Moment? = none,
  reopened_at: Moment? = none,
}

// Returns whether the call counts.
fn Model.hear(edit self, said: Outcome, at: Moment) -> Bool {
  is_answer = said is :maybe | :yes | :refused
  later_word = if is_answer { @answers.any(it => it.0 > at) } else { @calls.any(it => it > at) }
  outlasts_confirmation = said is :refused or (is_answer and @answer is :refused)
  @calls.push(at)
  if is_answer { @answers.push((at, said)) }
  if later_word or (@confirmations.any(it => it > at) and not outlasts_confirmation) {
    return false
  }

  @answer = @answer.after(said)
  @shown_call = max(at, @shown_call else at)
  if said is :yes { @last_yes = max(at, @last_yes else at) }
  true
}

fn last_event(db: State) -> Event? { db.log.all().values().last()?.event }

// Returns false if the step isn't offered on this sheet.
fn take_step(edit db: State, edit tx: Tx, edit model: Model, sheet: Sheet, step: Step) -> Bool {
  (id, sam) = (sheet.id, sheet.skippers[0])
  match step {
    :call(outcome, late_by) => {
      made_at: Moment? = if late_by == 0s { none } else { tx.now - late_by }
      report = Report { outcome, made_at, call_back: march("01 20:00") }
      direct.call(edit db, edit tx, sheet, sam, report)
      if model.hear(outcome, tx.now - late_by) {
        expect last_event(db) == :called(sam.profile, report)
      } else {
        expect last_event(db) == :overtaken_call(sam.profile, report) and sheet_in(db, id) == sheet
      }
    }
    :reopen => {
      direct.close_and_reopen(edit db, edit tx, sheet)
      model.reopened_at = tx.now
    }
    :confirm => {
      if model.is_booked or model.answer is :refused { return false }
      direct.confirm(edit db, edit tx, sheet, sam)
      model.answer = :yes
      model.last_yes = tx.now
      model.confirmations.push(tx.now)
      model.is_booked = true
    }
    :release | :rule_out => {
      if sheet.booking is none { return false }
      direct.release(edit db, edit tx, sheet, step is :rule_out)
      model.is_booked = false
      if step is :rule_out {
        model.answer = :refused
        model.answers.push((tx.now, :refused))
      }
    }
  }

  true
}

fn try_orders(db: State, id: Str, now: Moment, model: Model, taken: List<Step>) {
  sheet = sheet_in(db, id)
  (sam, is_all_well) = (sheet.skippers[0], outlook.of(sheet, now) is :covered(_))
  is_willing =
    model.answer is :yes and model.last_yes is some(yes) and yes >= (model.reopened_at else yes)
  expect (taken, sam.answer, sam.is_willing()) == (taken, model.answer, is_willing)
  expect (taken, is_all_well) == (taken, model.is_booked and is_willing)

  expect (taken, sam.last_call.map(it => it.report.made_at else it.at)) == (taken, model.shown_call)
  is_promised = model.shown_call is some(made) and model.confirmations.all(it => it < made)
  expect (taken, sheet.call_back(sam, now) is not none)
    == (taken, is_promised and (model.is_booked or model.answer is not :refused))

  // Whatever the model says, what Sam really said last is his answer, and all is only well on a
  // yes.
  everything_said = model.answers + model.confirmations.map(at => (at, Outcome.yes))
  if everything_said.max_by(it => it.0) is some((at, said)) {
    if not model.confirmations.has(at) {
      expect (taken, sam.answer) == (taken, Answer.not_called.after(said))
    }

    if is_all_well {
      expect (taken, said is :yes and at >= (model.reopened_at else at)) == (taken, true)
    }
  }

  if taken.size == 5 { return }
  for step in steps() {
    var after = copy db, tx = lead_at(now + 1h), next = copy model
    if not take_step(edit after, edit tx, edit next, sheet, step) { continue }
    try_orders(after, id, tx.now, next, taken + [step])
  }
}

test "in whatever order calls are typed in, a row goes by the one that was made last" {
  set_time_limit(120s)
  var (db, tx, id) = empty_sheet()
  var model = Model {}
  _ = skippers.add(edit db, edit tx, id, contact("Sam", "Kestrel", 1, 8))

  first = steps()[each(0..16)]
  var next = lead_at(tx.now + 1h)
  if take_step(edit db, edit next, edit model, sheet_in(db, id), first) {
    try_orders(db, id, next.now, model, [first])
  }
}
