// While the confirmed skipper's yes is needed again, the sheet shows the last moment to get it.
import test_tabs { css, in_row }
import server/scenarios { wait }
import ../share/skipper { Report }
import ./inbox { Crew, crew, live_through }
import ./main { play }
import ./team {
  Pair, alongside, closing_as, reopening, open_form, confirm_boat, headline, log_call, logging,
  march, open_sheet, wait_until,
}

with scenarios, test_tabs

// Morag is the only hope, and is to be called back seven hours after her cutoff.
fn crew_after_maybe() -> Crew {
  team = crew()
  Pair { id, morag, sam } = team.selkie
  confirm_boat(team.lead_a, id, morag)
  log_call(team.pilot_a, id, sam, :refused)
  wait_until("01 10:00")
  report = Report { outcome: :maybe, call_back: march("02 06:00") }
  team.pilot_a.send(logging(team.pilot_a, id, morag, report))
  live_through(["01 10:00"])
  team
}

const late_call_back = "Call back Tue 2 Mar, 06:00 is after their cutoff"

test "after the confirmed skipper's maybe, their cutoff is shown and mailed, until it has passed" {
  play(() => {
    team = crew_after_maybe()
    tab = open_sheet(team.pilot_a, team.selkie)
    expect tab.texts(css(".outlook .next"))
      == ["Morag's cutoff in 12 h 58 min Mon 1 Mar, 23:00 Confirmed by LeadA"]
    expect alongside(tab) == "Cutoff Mon 1 Mar, 23:00 in 12 h 58 min"
    expect tab.texts(css(".call-back")) == [late_call_back]
    expect not tab.screen().contains("to spare")
    tab.close()

    live_through(["01 21:00", "01 23:00"])
    expect team.mail() == [
      "01 10:00 Morag has gone back on their yes: leada pilota",
      "01 21:00 Morag's cutoff is near: leada pilota",
    ]
    expect team.mail_to("pilota")[1].body.contains("Mon 1 Mar, 23:00 UTC")

    later = open_sheet(team.pilot_a, team.selkie)
    expect later.has_text(css(".verdict"), "Their cutoff has passed.")
    expect alongside(later) == "Cutoff passed Mon 1 Mar, 23:00 1 min ago"
    expect later.texts(css(".call-back")) == [late_call_back]
  })
}

test "a yes before that cutoff brings back the time to spare" {
  play(() => {
    team = crew_after_maybe()
    wait_until("01 22:00")
    log_call(team.pilot_a, team.selkie.id, team.selkie.morag, :yes)
    tab = open_sheet(team.pilot_a, team.selkie)
    expect headline(tab) == "Petrel is confirmed."
    expect alongside(tab) == "Alongside by Tue 2 Mar, 20:00 59 min to spare"
    expect tab.texts(css(".alerts b")).is_empty()
  })
}

test "a closed sheet keeps that cutoff, with no countdown, call back or mail" {
  play(() => {
    team = crew()
    Pair { id, morag, .. } = team.selkie
    confirm_boat(team.lead_a, id, morag)
    wait_until("01 10:00")
    report = Report { outcome: :maybe, call_back: march("01 12:00") }
    team.pilot_a.send(logging(team.pilot_a, id, morag, report))
    live_through(["01 10:00"])
    wait_until("01 11:00")
    team.lead_a.send(closing_as(team.lead_a, id, :called_off))
    live_through(["01 12:00", "01 21:00", "01 23:30"])
    tab = open_sheet(team.pilot_a, team.selkie)
    expect tab.texts(css(".booked .answer")) == ["Confirmed", "Maybe"]
    expect alongside(tab) == "Cutoff Mon 1 Mar, 23:00"
    expect tab.count(css(".call-back")) == 0
    expect team.mail() == ["01 10:00 Morag has gone back on their yes: leada pilota"]
  })
}

// ## Every reason, at every stage

type Reason = maybe | refusal | reopening

// Morag is confirmed at 09:00, and her yes is needed again at once.
fn crew_without_yes(reason: Reason) -> Crew {
  team = crew()
  (lena, Pair { id, morag, .. }) = (team.lead_a, team.selkie)
  confirm_boat(lena, id, morag)
  match reason {
    :maybe => log_call(lena, id, morag, :maybe)
    :refusal => log_call(lena, id, morag, :refused)
    :reopening => {
      lena.send(closing_as(lena, id, :called_off))
      lena.send(reopening(lena, id))
    }
  }

  team
}

test "whyever the yes is needed again, each screen has the cutoff, and none has time to spare" {
  set_time_limit(120s)
  play(() => {
    (reason, time) = (each(Reason.all), each("01 20:59", "01 22:59", "01 23:01", "02 21:01"))
    team = crew_without_yes(reason)
    wait_until(time)
    (cutoff, has_passed) = ("Mon 1 Mar, 23:00", march(time) > march("01 23:00"))
    tab = open_sheet(team.lead_a, team.selkie)
    for (screen, part) in [
      (team.observer.open_tab("/"), ".outlook"),
      (copy tab, ".outlook"),
      (copy tab, ".booked"),
    ] {
      shown = screen.texts(css(part)).join("")
      expect shown.contains(cutoff) and shown.lower_ascii().contains("cutoff passed") == has_passed
      expect not screen.screen().contains("to spare")
    }

    expect tab.texts(css(".alerts b")).has("Morag's cutoff is near")
      == (time == "01 22:59" and reason is not :refusal)

    tab.click("Log call to Morag")
    expect tab.has_text(css(".brief"), if has_passed { "Their cutoff passed" } else { cutoff })
    tab.click("Cancel")
    open_form(tab, "Morag")
    expect not tab.screen().contains("to spare")
  })
}

const in_time =
  "Their notice runs from their next yes. Their cutoff is Mon 1 Mar, 23:00, in 59 min."

const too_late = "Their notice runs from their next yes. Their cutoff passed 1 h ago."
const reopened = "This recovery has been reopened, so ask them again."

// Expects Morag's badges, and the call form's advice an hour before her cutoff and an hour after.
fn expect_advice(team: Crew, badges: List<Text>, before: Str, after: Str, is_red_after: Bool) {
  for (time, advice, is_red) in [("01 22:00", before, false), ("02 00:00", after, is_red_after)] {
    wait_until(time)
    wait(1s)
    tab = open_sheet(team.pilot_a, team.selkie)
    expect tab.texts(in_row("Morag", css(".answer"))) == badges
    tab.click("Log call to Morag")
    expect tab.texts(css(".brief")) == ["+44 7700 900123. {advice}"]
    expect (tab.count(css(".brief.danger")) == 1) == is_red
    tab.close()
  }
}

test "the row and the call form say why the yes is needed again, even if it's for two reasons" {
  play(() => {
    (reason, then_maybe, badges): (Reason, Bool, List<Text>) = each(
      (:maybe, false, ["Confirmed", "Maybe"]),
      (:refusal, false, ["Confirmed", "Refused"]),
      (:reopening, false, ["Confirmed", "Ask again"]),
      (:reopening, true, ["Confirmed", "Maybe", "Ask again"]),
    )

    team = crew_without_yes(reason)
    if then_maybe {
      log_call(team.pilot_a, team.selkie.id, team.selkie.morag, :maybe)
    }

    why: Text = if reason is :reopening { "{reopened} " } else { "" }
    expect_advice(team, badges, "{why}{in_time}", "{why}{too_late}", true)
  })
}

test "they say none of that of a skipper who is going, or isn't confirmed" {
  play(() => {
    team = crew()
    if each(true, false) {
      confirm_boat(team.lead_a, team.selkie.id, team.selkie.morag)
      going = "Their boat is confirmed. If you log a maybe or a refusal, the sheet warns everyone."
      expect_advice(team, ["Confirmed"], going, going, false)
    } else {
      expect_advice(
        team,
        ["Not called"],
        "A lead has to confirm their yes by Mon 1 Mar, 23:00, in 59 min.",
        "Their cutoff passed 1 h ago, so a yes can't be confirmed unless the deadline or their hours change.",
        true,
      )
    }
  })
}

test "a call back is flagged just if it's after that cutoff, and is still mailed when it's due" {
  play(() => {
    team = crew_without_yes(each(Reason.all))
    (time, is_after) = each(("01 23:00", false), ("01 23:01", true))
    wait_until("01 10:00")
    report = Report { outcome: :no_answer, call_back: march(time) }
    team.pilot_a.send(logging(team.pilot_a, team.selkie.id, team.selkie.morag, report))
    for is_due in [false, true] {
      if is_due { live_through([time]) }
      tab = open_sheet(team.pilot_a, team.selkie)
      shown = tab.texts(css(".call-back")).join("")
      expect (shown.contains("after their cutoff"), shown.contains("now")) == (is_after, is_due)
      tab.close()
    }

    expect team.mail().has("{time} Call Morag back now: leada pilota")
  })
}

test "moving the deadline says if it would leave no time to get that yes" {
  play(() => {
    team = crew_without_yes(each(:maybe, :reopening))
    wait_until("01 20:00")
    tab = open_sheet(team.lead_a, team.selkie)
    tab.click("Move deadline")
    tab.type("New deadline", "2027-03-02T17:00")
    expect tab.texts(css(".effects li"))
      == ["Every cutoff moves 4 h earlier.", "Morag would be out of time."]
  })
}
