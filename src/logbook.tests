import test_tabs { css }
import server/scenarios { becomes_true, kill, move_clock, start, wait }
import ./main { play }
import ./team { lead, observer, open_selkie, pilot }

with scenarios

test "the next shift sees the latest handover note, and the log keeps them all" with test_tabs {
  play(() => {
    lena = lead()
    (id, other) = (open_selkie(lena), open_selkie(lena))
    lena.send(Server.logbook.hand_over(id, "Harbor office opens at eight."))
    lena.send(Server.logbook.hand_over(other, "This is about another glider."))
    wait(20m)
    tab = pilot().open_tab("/recoveries/{id}")
    expect tab.texts(css("blockquote")) == ["Harbor office opens at eight. Lena, 20 min ago"]

    tab.type("Handover note", "Swell is building.")
    tab.click("Leave note")
    expect tab.texts(css("blockquote p")) == ["Swell is building."]
    expect tab.texts(css(".log li")) == [
      "Piet left a handover note. Swell is building. Mon 1 Mar, 09:20",
      "Lena left a handover note. Harbor office opens at eight. Mon 1 Mar, 09:00",
      "Lena opened the recovery, with a deadline of Tue 2 Mar, 21:00. Mon 1 Mar, 09:00",
    ]
  })
}

test "an observer follows the log, but can't write in it" with test_tabs {
  play(() => {
    (lena, olga) = (lead(), observer())
    id = open_selkie(lena)
    tab = olga.open_tab("/recoveries/{id}")
    for number in 1..=9 { lena.send(Server.logbook.hand_over(id, "Note {number}")) }
    expect becomes_true(5s, () => tab.texts(css("blockquote p")) == ["Note 9"])
    expect tab.count(css(".log li")) == 8
    tab.click("Show all 10 entries")
    expect tab.count(css(".log li")) == 10

    expect not tab.is_visible("Leave note")
    expect olga.send(Server.logbook.hand_over(id, "Hello")) fails e and e.kind is :forbidden
  })
}

test "the log keeps its order if the server's clock is set back, even across a restart" {
  play(() => {
    lena = lead()
    id = open_selkie(lena)
    wait(3h)
    lena.send(Server.logbook.hand_over(id, "First"))
    move_clock(-2h)
    if each(false, true) {
      kill()
      start([])
    }

    lena.send(Server.logbook.hand_over(id, "Second"))
    newest = lena.send(Server.logbook.entries(id))
    expect newest[0].event == :handover("Second") and newest[1].event == :handover("First")
    expect newest[0].at < newest[1].at
  })
}
