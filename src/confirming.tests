// Which changes stop a confirmation that a lead makes from a sheet they've had open.
import test_tabs { css }
import server/scenarios { wait }
import ./main { play }
import ./team {
  edit_skipper, headline, lead, log_call, morag_and_sam, open_sheet, pilot, wait_until,
}

with scenarios, test_tabs

test "a yes doesn't stop the lead's first confirmation, before the dialog opens or after" {
  play(() => {
    (lena, piet) = (lead(), pilot())
    selkie = morag_and_sam(lena)
    tab = open_sheet(lena, selkie)
    is_asking_first = each(false, true)
    if is_asking_first { tab.click("Confirm Morag") }
    log_call(piet, selkie.id, selkie.morag, :yes)
    wait(5m)
    if not is_asking_first {
      tab.click("Confirm Morag")
      expect tab.has_text(css("dialog"), "They've said yes.")
    }

    tab.click("Confirm this boat")
    expect headline(tab) == "Petrel is confirmed."
  })
}

test "a maybe stops it, and so does a yes that comes with longer travel" {
  play(() => {
    (lena, piet) = (lead(), pilot())
    selkie = morag_and_sam(lena)
    tab = open_sheet(lena, selkie)
    is_yes = each(false, true)
    log_call(piet, selkie.id, selkie.morag, if is_yes { :yes } else { :maybe })
    if is_yes {
      edit_skipper(piet, selkie.id, selkie.morag, typed => { typed.profile.needs.travel = 11 })
    }

    wait(5m)
    for boats_confirmed in [0, 1] {
      tab.click("Confirm Morag")
      tab.click("Confirm this boat")
      expect tab.count(css(".booked")) == boats_confirmed
    }
  })
}

test "a yes doesn't get a confirmation past the cutoff" {
  play(() => {
    (lena, piet) = (lead(), pilot())
    selkie = morag_and_sam(lena)
    wait_until("01 22:58")
    tab = open_sheet(lena, selkie)
    tab.click("Confirm Morag")
    log_call(piet, selkie.id, selkie.morag, :yes)
    wait_until("01 23:01")
    tab.click("Confirm this boat")
    expect tab.has_text(css("body"), "It's too late to confirm Morag.")
    expect tab.count(css(".booked")) == 0
  })
}
