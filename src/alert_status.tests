import test_tabs { BrowserTab, css }
import server/scenarios { mail_relay_address, set_peer, start, wait }
import ./alert_mail { answer_mail_to }
import ./inbox { crew, live_through }
import ./main { play }
import ./people
import ./team { confirm_boat, headline, march, open_selkie, log_call, open_sheet, wait_until }

with scenarios, test_tabs

fn alerts_on(tab: BrowserTab) -> List<Text> { tab.texts(css(".alerts b, .alerts small")) }

test "an open sheet shows who has been mailed each standing alert, and when" {
  play(() => {
    team = crew()
    wait_until("01 10:00")
    tab = open_sheet(team.observer, team.selkie)
    expect alerts_on(tab).is_empty()
    log_call(team.pilot_a, team.selkie.id, team.selkie.morag, :yes)
    live_through(["01 10:00"])
    (morags_yes, first) =
      ("Morag's yes is waiting for a lead", "Mailed Mon 1 Mar, 10:00: LeadA, PilotA")
    expect alerts_on(tab) == [morags_yes, first]

    answer_mail_to("admin", :status(550))
    log_call(team.pilot_a, team.selkie.id, team.selkie.sam, :yes)
    live_through(["01 10:01", "01 10:29"])
    wait(20s)
    expect alerts_on(tab) == [
      morags_yes,
      first,
      "Mailed Mon 1 Mar, 10:30: LeadB",
      "Not mailed yet: Admin",
      "Sam's yes is waiting for a lead",
      "Mailed Mon 1 Mar, 10:01: LeadA, PilotA",
    ]

    confirm_boat(team.lead_a, team.selkie.id, team.selkie.morag)
    wait(2s)
    expect alerts_on(tab).is_empty()
  })
}

fn warning_on(tab: BrowserTab) -> Text { tab.texts(css(".mail-warning")).join("") }

test "the first screen and each open sheet say so while mail has been failing for five minutes" {
  play(() => {
    team = crew()
    other_id = open_selkie(team.lead_a, march("09 09:00"))
    set_peer("smtp", :down)
    live_through(["01 21:00"])
    tabs = ["/", "/recoveries/{team.selkie.id}", "/recoveries/{other_id}"].map(
      it => team.lead_b.open_tab(it)
    )
    wait_until("01 21:05")
    expect tabs.all(tab => warning_on(tab) == "")
    wait(30s)
    expect tabs.all(
      tab => warning_on(tab).starts_with("Alert mail is failing. Mail to LeadA, PilotA has")
    )

    team.admin.send(Server.people.set_role(team.pilot_a_id, :observer))
    wait(65s)
    expect tabs.all(tab => warning_on(tab).starts_with("Alert mail is failing. Mail to LeadA has"))
    set_peer("smtp", :ok)
    wait(65s)
    expect tabs.all(tab => warning_on(tab) == "")
    expect (team.mail_to("leada").size, team.mail_to("pilota").size) == (1, 0)
  })
}

test "while mail isn't set up the page says so, all else works, and what stands is mailed later" {
  play(() => {
    team = crew()
    start([each("SMTP=", "MAIL_FROM=", "SITE_URL=")])
    live_through(["01 22:00"])
    (home, sheet) = (team.observer.open_tab("/"), open_sheet(team.lead_a, team.selkie))
    expect [home, sheet].all(tab => warning_on(tab).starts_with("Alerts can't be sent."))
    expect alerts_on(sheet) == ["Morag's cutoff is near", "Nobody has been mailed yet."]
    sheet.click("Confirm Morag")
    sheet.click("Confirm this boat")
    expect headline(sheet) == "Petrel is confirmed."
    log_call(team.pilot_a, team.selkie.id, team.selkie.morag, :maybe)

    wait_until("01 22:10")
    start([
      "SMTP={mail_relay_address("smtp")}",
      "MAIL_FROM=app@example.com",
      "SITE_URL=https://app.example/",
    ])
    wait(1m)
    expect team.mail() == [
      "01 22:10 Morag has gone back on their yes: leada pilota",
      "01 22:10 Morag's cutoff is near: leada pilota",
    ]
    expect team.mail_to("leada")[0].body.contains("https://app.example/recoveries/{team.selkie.id}")
    sheet.reload()
    expect warning_on(sheet) == ""
  })
}
