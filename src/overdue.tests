// A confirmed boat whose time alongside has passed.
import test_tabs { css }
import server/scenarios { becomes_true }
import ./main { play }
import ./team {
  alongside, closing_as, confirm_boat, contact, headline, lead, list_skipper, march, morag_and_sam,
  open_form, open_selkie, open_sheet, wait_until,
}

with scenarios, test_tabs

test "a sheet that's left open warns of an overdue boat, until its hours are corrected or it's closed" {
  set_time_limit(120s)
  play(() => {
    lena = lead()
    selkie = morag_and_sam(lena)
    confirm_boat(lena, selkie.id, selkie.morag)
    _ = list_skipper(lena, open_selkie(lena, march("02 20:00")), contact("Una", "Tern", 1, 1))
    wait_until("02 06:59")
    (tab, first_screen) = (open_sheet(lena, selkie), lena.open_tab("/"))
    expect headline(tab) == "Petrel is confirmed."
    expect first_screen.texts(css(".verdict b")) == ["No boat yet.", "Petrel is confirmed."]

    wait_until("02 07:01")
    expect tab.texts(css(".is-alarm .verdict")) == [
      "Petrel is overdue. Ring Morag. Then close the recovery, correct their hours or release the boat.",
    ]
    expect alongside(tab) == "Alongside by Tue 2 Mar, 07:00 overdue"
    expect first_screen.texts(css(".verdict b")) == ["Petrel is overdue.", "No boat yet."]
    first_screen.close()

    wait_until("02 08:00")
    open_form(tab, "Morag")
    expect tab.texts(css(".preview.danger"))
      == ["Casting off Mon 1 Mar, 21:00. Alongside by Tue 2 Mar, 07:00, overdue."]
    tab.type("Hours of travel", "13")
    expect tab.count(css(".preview.danger")) == 0
    tab.click("Save")
    expect headline(tab) == "Petrel is confirmed."
    expect alongside(tab) == "Alongside by Tue 2 Mar, 10:00 10 h 59 min to spare"

    wait_until("02 10:30")
    expect headline(tab) == "Petrel is overdue."
    lena.send(closing_as(lena, selkie.id, :recovered))
    expect becomes_true(5s, () => tab.texts(css(".ending h2")) == ["Recovered"])
    expect tab.count(css(".verdict, .booked .danger")) == 0
  })
}
