// While the confirmed skipper's yes is needed again, the sheet shows the last moment to get it.
import test_tabs { css }
import server/scenarios
import ../share/skipper { Report }
import ./inbox { Crew, crew, live_through }
import ./main { play }
import ./team {
  Pair, alongside, confirm_boat, headline, log_call, logging, march, open_sheet, wait_until,
}

with scenarios, test_tabs

// Morag is the only hope, and is to be called back seven hours after her cutoff.
fn crew_after_maybe() -> Crew {
  team = crew()
  Pair { id, morag, sam } = team.selkie
  confirm_boat(team.lead_a, id, morag)
  log_call(team.pilot_a, id, sam, :refused)
  wait_until("01 10:00")
  report = Report { outcome: :maybe, call_back: march("02 06:00") }
  team.pilot_a.send(logging(team.pilot_a, id, morag, report))
  live_through(["01 10:00"])
  team
}

const late_call_back = "Call back Tue 2 Mar, 06:00 is after their cutoff"

test "after the confirmed skipper's maybe, their cutoff is shown and mailed, until it has passed" {
  play(() => {
    team = crew_after_maybe()
    tab = open_sheet(team.pilot_a, team.selkie)
    expect tab.texts(css(".outlook .next"))
      == ["Morag's cutoff in 12 h 58 min Mon 1 Mar, 23:00 Confirmed by LeadA"]
    expect alongside(tab) == "Cutoff Mon 1 Mar, 23:00 in 12 h 58 min"
    expect tab.texts(css(".call-back")) == [late_call_back]
    expect not tab.screen().contains("to spare")
    tab.close()

    live_through(["01 21:00", "01 23:00"])
    expect team.mail() == [
      "01 10:00 Morag has gone back on their yes: leada pilota",
      "01 21:00 Morag's cutoff is near: leada pilota",
    ]
    expect team.mail_to("pilota")[1].body.contains("Mon 1 Mar, 23:00 UTC")

    later = open_sheet(team.pilot_a, team.selkie)
    expect later.has_text(css(".verdict"), "Their cutoff has passed.")
    expect alongside(later) == "Cutoff passed Mon 1 Mar, 23:00 1 min ago"
    expect later.texts(css(".call-back")) == [late_call_back]
  })
}

test "a yes before that cutoff brings back the time to spare" {
  play(() => {
    team = crew_after_maybe()
    wait_until("01 22:00")
    log_call(team.pilot_a, team.selkie.id, team.selkie.morag, :yes)
    tab = open_sheet(team.pilot_a, team.selkie)
    expect headline(tab) == "Petrel is confirmed."
    expect alongside(tab) == "Alongside by Tue 2 Mar, 20:00 59 min to spare"
    expect tab.texts(css(".alerts b")).is_empty()
  })
}
