import test_tabs { css }
import server/scenarios { becomes_true, kill, move_clock, start, wait }
import ./main { play }
import ./team {
  confirm_boat, contact, edit_skipper, lead, list_skipper, log_call, observer, open_selkie, pilot,
  releasing,
}

with scenarios

test "the next shift sees the latest handover note, and the log keeps them all" with test_tabs {
  play(() => {
    lena = lead()
    (id, other) = (open_selkie(lena), open_selkie(lena))
    lena.send(Server.logbook.hand_over(id, "Harbor office opens at eight."))
    lena.send(Server.logbook.hand_over(other, "This is about another glider."))
    wait(20m)
    tab = pilot().open_tab("/recoveries/{id}")
    expect tab.texts(css("blockquote")) == ["Harbor office opens at eight. Lena, 20 min ago"]

    tab.type("Handover note", "Swell is building.")
    tab.click("Leave note")
    expect tab.texts(css("blockquote p")) == ["Swell is building."]
    expect tab.texts(css(".log li")) == [
      "Piet left a handover note. Swell is building. Mon 1 Mar, 09:20",
      "Lena left a handover note. Harbor office opens at eight. Mon 1 Mar, 09:00",
      "Lena opened the recovery, with a deadline of Tue 2 Mar, 21:00. Mon 1 Mar, 09:00",
    ]
  })
}

test "an observer follows the log, but can't write in it" with test_tabs {
  play(() => {
    (lena, olga) = (lead(), observer())
    id = open_selkie(lena)
    tab = olga.open_tab("/recoveries/{id}")
    for number in 1..=9 { lena.send(Server.logbook.hand_over(id, "Note {number}")) }
    expect becomes_true(5s, () => tab.texts(css("blockquote p")) == ["Note 9"])
    expect tab.count(css(".log li")) == 8
    tab.click("Show all 10 entries")
    expect tab.count(css(".log li")) == 10

    expect not tab.is_visible("Leave note")
    expect olga.send(Server.logbook.hand_over(id, "Hello")) fails e and e.kind is :forbidden
  })
}

test "the log says which boat a call was about, what was edited, and if a release was a refusal"
    with test_tabs {
  play(() => {
    lena = lead()
    id = open_selkie(lena)
    petrel = list_skipper(lena, id, contact("Morag", "Petrel", 6, 2))
    tern = list_skipper(lena, id, contact("Morag", "Tern", 6, 2))
    log_call(lena, id, tern, :refused)
    log_call(lena, id, petrel, :yes)
    edit_skipper(lena, id, petrel, typed => { typed.profile.port = "Mallaig" })
    edit_skipper(lena, id, petrel, typed => { typed.phone = "555 0142" })
    confirm_boat(lena, id, petrel)
    lena.send(releasing(lena, id, true))
    expect lena.open_tab("/recoveries/{id}").texts(css(".log .what"))[..6] == [
      "Lena released Morag of Petrel, and counted it as a refusal.",
      "Lena confirmed Morag of Petrel.",
      "Lena changed the phone number for Morag of Petrel.",
      "Lena edited Morag of Petrel, now based in Mallaig.",
      "Lena called Morag of Petrel, who said yes.",
      "Lena called Morag of Tern, who refused.",
    ]
  })
}

test "the log keeps its order if the server's clock is set back, even across a restart" {
  play(() => {
    lena = lead()
    id = open_selkie(lena)
    wait(3h)
    lena.send(Server.logbook.hand_over(id, "First"))
    move_clock(-2h)
    if each(false, true) {
      kill()
      start([])
    }

    lena.send(Server.logbook.hand_over(id, "Second"))
    newest = lena.send(Server.logbook.entries(id))
    expect newest[0].event == :handover("Second") and newest[1].event == :handover("First")
    expect newest[0].at < newest[1].at
  })
}
