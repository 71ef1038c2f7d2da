// A boat that was stood down stays confirmed, but doesn't count until its skipper says yes again.
import test_tabs { css }
import server/scenarios { TestClient, kill, start }
import ./main { play }
import ./team {
  Pair, alongside, closing_as, confirm_boat, contact, headline, lead, list_skipper, log_call, march,
  morag_and_sam, open_selkie, open_sheet, pilot, releasing, reopening, set_deadline, wait_until,
}

with scenarios, test_tabs

const ask_again = "Morag has to be asked again."

// Morag is confirmed at 09:00, and the recovery is called off at 10:00.
fn reopened_at(day_and_time: Str, by: TestClient) -> Pair {
  selkie = morag_and_sam(by)
  confirm_boat(by, selkie.id, selkie.morag)
  wait_until("01 10:00")
  by.send(closing_as(by, selkie.id, :called_off))
  wait_until(day_and_time)
  by.send(reopening(by, selkie.id))
  selkie
}

test "after a reopening the skipper has to be asked again, and their notice runs from that yes" {
  play(() => {
    (lena, piet) = (lead(), pilot())
    selkie = reopened_at("01 15:00", lena)
    tab = open_sheet(lena, selkie)
    expect headline(tab) == ask_again
    expect tab.texts(css(".booked .answer")) == ["Confirmed", "Ask again"]
    expect alongside(tab) == "Alongside by Tue 2 Mar, 07:00 before it was stood down"
    expect confirm_boat(lena, selkie.id, selkie.sam) fails e
      and e.message.starts_with("A boat has already been confirmed")

    log_call(piet, selkie.id, selkie.morag, :no_answer)
    log_call(piet, selkie.id, selkie.sam, :yes)
    tab.reload()
    expect headline(tab) == ask_again
    tab.click("Log call to Morag")
    expect tab.has_text(css(".brief"), "Their notice runs from their next yes.")
    tab.click("Cancel")

    for time in ["01 16:00", "01 17:00"] {
      wait_until(time)
      log_call(piet, selkie.id, selkie.morag, :yes)
      tab.reload()
      expect headline(tab) == "Petrel is confirmed."
      expect tab.texts(css(".booked .answer")) == ["Confirmed"]
      expect alongside(tab) == "Alongside by Tue 2 Mar, 14:00 6 h 59 min to spare"
    }
  })
}

test "a yes after a reopening can come too late, even after a restart" {
  play(() => {
    lena = lead()
    selkie = reopened_at("01 15:00", lena)
    wait_until("01 23:30")
    log_call(lena, selkie.id, selkie.morag, :yes)
    if each(false, true) {
      kill()
      start([])
    }

    tab = open_sheet(lena, selkie)
    expect headline(tab) == "Petrel would arrive too late."
    expect alongside(tab) == "Alongside by Tue 2 Mar, 21:30 30 min too late"
  })
}

test "a boat from ten days ago is trouble on the first screen, until another is confirmed" {
  play(() => {
    lena = lead()
    selkie = reopened_at("11 10:00", lena)
    tab = open_sheet(lena, selkie)
    expect headline(tab) == "The deadline has passed."
    set_deadline(lena, selkie.id, march("13 10:00"))
    _ = list_skipper(lena, open_selkie(lena, march("12 10:00")), contact("Una", "Tern", 1, 1))
    tab.visit("/")
    expect tab.texts(css(".is-alarm .verdict")) == [
      "{ask_again} This recovery has been closed and reopened. Log their yes, or have a lead release Petrel.",
    ]
    expect tab.texts(css(".verdict b")) == [ask_again, "No boat yet."]

    lena.send(releasing(lena, selkie.id, each(false, true)))
    confirm_boat(lena, selkie.id, selkie.sam)
    tab.reload()
    expect tab.texts(css(".verdict b")) == ["No boat yet.", "Kestrel is confirmed."]
  })
}
