import test_tabs { css, open_blank_tab }
import server/scenarios { anonymous, becomes_true, kill, move_clock, start, wait }
import ./account { sign_in_by_form }
import ./main { play }
import ./team { lead, march, observer, open_selkie, pilot }
import ./sheets

with scenarios

test "a lead opens a recovery, which the whole team sees" with test_tabs {
  play(() => {
    (tab, watching) = (lead().open_tab("/"), observer().open_tab("/"))
    tab.click("Open a recovery")
    tab.type("Glider", "Selkie")
    tab.type("Last known position", "57.2N 9.8W")
    tab.type("Deadline", "2027-03-02T21:00")
    expect tab.has_text(css(".hint"), "That's in 35 h 59 min.")
    tab.click("Open recovery")
    expect tab.texts(css("hgroup")) == ["Selkie 57.2N 9.8W"]

    expect becomes_true(5s, () => watching.is_visible("Selkie"))
    expect not watching.is_visible("Open a recovery")
    watching.click("Selkie")
    expect watching.texts(css(".deadline")) == ["Deadline in 35 h 59 min Tue 2 Mar, 21:00"]
  })
}

test "a deadline is typed and shown in the device's zone, with UTC beside it" with test_tabs {
  play(() => {
    (lena, tab) = (lead(), open_blank_tab())
    tab.set_time_zone("Pacific/Auckland")
    tab.visit("/")
    sign_in_by_form(tab, "lena", "a-password")
    tab.click("Open a recovery")
    tab.type("Glider", "Selkie")
    tab.type("Deadline", "2027-03-03T10:00")
    tab.click("Open recovery")
    expect lena.send(Server.sheets.all())[0].deadline == march("02 21:00")
    expect tab.texts(css(".deadline dd"))
      == ["in 35 h 59 min", "Wed 3 Mar, 10:00", "Tue 2 Mar, 21:00 UTC"]
  })
}

test "the countdown runs by the server's clock, even if the device's is slow" with test_tabs {
  play(() => {
    lena = lead()
    id = open_selkie(lena)
    move_clock(2h)
    tab = lena.open_tab("/recoveries/{id}")
    expect tab.is_visible("in 33 h 59 min")
    wait(5m)
    expect tab.is_visible("in 33 h 54 min")
  })
}

test "only a lead can open a recovery" {
  play(() => {
    expect open_selkie(pilot()) fails e and e.message == "Only a team lead can do that."
    expect open_selkie(observer()) fails e and e.kind is :forbidden
    expect open_selkie(anonymous()) fails e and e.kind is :signed_out
  })
}

test "a deadline that has passed, or is over a year away, is refused" with test_tabs {
  play(() => {
    tab = lead().open_tab("/")
    tab.click("Open a recovery")
    tab.type("Glider", "Selkie")
    tab.type("Deadline", "2027-03-01T08:59")
    tab.click("Open recovery")
    expect tab.texts(css(".field-error")) == ["That time has already passed."]
    tab.type("Deadline", "2028-03-02T21:00")
    tab.click("Open recovery")
    expect tab.texts(css(".field-error")) == ["That's over a year away. Check the date."]
  })
}

test "a recovery is opened once, even if it's sent again after the server is killed" {
  play(() => {
    lena = lead()
    same_call = lena.with_header("idempotency-key", "k1")
    id = open_selkie(same_call)
    kill()
    start([])
    expect open_selkie(same_call) == id
    expect lena.send(Server.sheets.all()).size == 1
  })
}
