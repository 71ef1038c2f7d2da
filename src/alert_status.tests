import test_tabs { BrowserTab, css }
import server/scenarios { wait }
import ./alert_mail { answer_mail_to }
import ./inbox { crew, live_through }
import ./main { play }
import ./team { confirm_boat, log_call, open_sheet, wait_until }

with scenarios, test_tabs

fn alerts_on(tab: BrowserTab) -> List<Text> { tab.texts(css(".alerts b, .alerts small")) }

test "an open sheet shows who has been mailed each standing alert, and when" {
  play(() => {
    team = crew()
    wait_until("01 10:00")
    tab = open_sheet(team.observer, team.selkie)
    expect alerts_on(tab).is_empty()
    log_call(team.pilot_a, team.selkie.id, team.selkie.morag, :yes)
    live_through(["01 10:00"])
    (morags_yes, first) =
      ("Morag's yes is waiting for a lead", "Mailed Mon 1 Mar, 10:00: LeadA, PilotA")
    expect alerts_on(tab) == [morags_yes, first]

    answer_mail_to("admin", :status(550))
    log_call(team.pilot_a, team.selkie.id, team.selkie.sam, :yes)
    live_through(["01 10:01", "01 10:29"])
    wait(20s)
    expect alerts_on(tab) == [
      morags_yes,
      first,
      "Mailed Mon 1 Mar, 10:30: LeadB",
      "Not mailed yet: Admin",
      "Sam's yes is waiting for a lead",
      "Mailed Mon 1 Mar, 10:01: LeadA, PilotA",
    ]

    confirm_boat(team.lead_a, team.selkie.id, team.selkie.morag)
    wait(2s)
    expect alerts_on(tab).is_empty()
  })
}
