import test_tabs { css }
import server/scenarios { anonymous, kill, start }
import ./main { play }
import ./team { lead, march, observer, open_selkie, pilot }

with scenarios

test "a lead opens a recovery, which the whole team sees" with test_tabs {
  play(() => {
    tab = lead().open_tab("/")
    tab.type("Glider", "Selkie")
    tab.type("Deadline", "2027-03-02T21:00")
    tab.click("Open recovery")
    expect observer().open_tab("/").texts(css("main li")) == ["Selkie, by Mar 2, 2027, 9:00 PM"]
  })
}

test "only a lead can open a recovery" {
  play(() => {
    expect open_selkie(pilot()) fails e and e.message == "Only a team lead can do that."
    expect open_selkie(observer()) fails e and e.kind is :forbidden
    expect open_selkie(anonymous()) fails e and e.kind is :signed_out
  })
}

test "a deadline that has passed, or is over a year away, is refused" {
  play(() => {
    (lena, details) = (lead(), Details { glider: "Selkie" })
    expect lena.send(Server.recoveries.open(details, march("01 08:59"))) fails e
      and e.message == "That time has already passed."
    expect lena.send(Server.recoveries.open(details, march("02 09:00") + 24h * 365)) fails e
      and e.message == "That's over a year away. Check the date."
  })
}

test "a recovery is opened once, even if it's sent again after the server is killed" {
  play(() => {
    lena = lead()
    same_call = lena.with_header("idempotency-key", "k1")
    id = open_selkie(same_call)
    kill()
    start([])
    expect open_selkie(same_call) == id
    expect lena.send(Server.recoveries.list()).size == 1
  })
}
