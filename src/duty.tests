import test_tabs { BrowserTab, css }
import server/scenarios { becomes_true, kill, start }
import ./account { signed_in }
import ./logbook
import ./main { play }
import ./people { invited }
import ./roles { Role }
import ./sheets
import ./team { closing_as, lead, morag_and_sam, observer, open_sheet, pilot }

with scenarios, test_tabs

const nobody = "Nobody is on duty. Alerts go to every lead and admin."

fn roster_on(tab: BrowserTab) -> Text { tab.texts(css(".duty p")).join("") }

test "people go on and off duty, which the first screen and each open sheet show" {
  play(() => {
    (lena, piet) = (lead(), pilot())
    selkie = morag_and_sam(lena)
    as_it_was =
      (lena.send(Server.sheets.one(selkie.id)), lena.send(Server.logbook.entries(selkie.id)))
    (home, sheet) = (piet.open_tab("/"), open_sheet(lena, selkie))
    expect (roster_on(home), roster_on(sheet)) == (nobody, nobody)

    home.click("Go on duty")
    sheet.click("Go on duty")
    expect becomes_true(5s, () => roster_on(home) == "On duty: Piet, Lena")
    home.click("Go off duty")
    kill()
    start([])
    sheet.reload()
    expect roster_on(sheet) == "On duty: Lena"
    expect as_it_was
      == (lena.send(Server.sheets.one(selkie.id)), lena.send(Server.logbook.entries(selkie.id)))

    lena.send(closing_as(lena, selkie.id, :recovered))
    sheet.reload()
    expect roster_on(sheet) == ""
  })
}

test "an observer sees who is on duty, and can't go on" {
  play(() => {
    olga = observer()
    pilot().send(Server.duty.set(true))
    expect olga.send(Server.duty.set(true)) fails e and e.kind is :forbidden
    tab = olga.open_tab("/")
    expect roster_on(tab) == "On duty: Piet"
    expect not tab.is_visible("Go on duty")
  })
}

test "someone who's disabled or made an observer goes off duty, and stays off" {
  play(() => {
    (admin, (lena, id)) = (signed_in("admin"), invited("Lena", :lead))
    lena.send(Server.duty.set(true))
    admin.send(Server.people.set_role(id, :pilot))
    admin.send(Server.people.set_disabled(id, false))
    expect admin.send(Server.duty.roster()).names == ["Lena"]

    if each(false, true) {
      for is_disabled in [true, false] {
        admin.send(Server.people.set_disabled(id, is_disabled))
        expect admin.send(Server.duty.roster()).names.is_empty()
      }
    } else {
      for role in [Role.observer, Role.lead] {
        admin.send(Server.people.set_role(id, role))
        expect admin.send(Server.duty.roster()).names.is_empty()
      }
    }
  })
}
